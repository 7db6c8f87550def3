import loosepages { BatchStep, Options }

import ./shelf { Shelf, key_under, keys_under, nearly_sparse_pair, page_for, siblings }

test "siblings merge once they'd fill three quarters of a page, and aren't fetched before" {
  var shelf = siblings()
  keys = keys_under("0", 3)
  for key in keys[..2] {
    expect shelf.remove(key).discards == [] and shelf.fetched.size == 1
  }

  changes = shelf.remove(keys[2])
  expect shelf.fetched.size == 2 and changes.writes.size == 1 and changes.discards.size == 1
  expect shelf.map.pages_for(key_under("0")) == shelf.map.pages_for(key_under("1"))
}

test "a value that shrinks can merge its page" {
  var shelf = Shelf.new(Options { page_size: page_for(4) })
  shelf.put(key_under("0"), "ok")
  shelf.put(key_under("1"), "x".repeat(50))
  expect shelf.map.page_count() == 2
  shelf.put(key_under("1"), "ok")
  expect shelf.map.page_count() == 1
}

test "an emptied page is discarded without its sibling being fetched or written" {
  var shelf = siblings()
  keys = keys_under("1", 2)
  shelf.remove(keys[0])
  changes = shelf.remove(keys[1])
  expect changes.writes == [] and changes.discards == shelf.fetched and shelf.fetched.size == 1
  expect shelf.map.pages_for(keys[0]) == []

  // The sibling only takes over the range once a change has checked it.
  shelf.put(key_under("0"), "no")
  expect shelf.map.pages_for(keys[0]) == shelf.map.pages_for(key_under("0"))
}

test "pages that are left between emptied ranges still merge as they shrink" {
  var shelf = Shelf.new(Options { page_size: page_for(4) })
  groups = ["00", "01", "10", "11"].map(bits => keys_under(bits, 4))
  for key in groups.flat_map(group => group) { shelf.put(key, "ok") }
  for key in groups[1] + groups[3] { shelf.remove(key) }
  expect shelf.map.page_count() == 2
  for key in groups[0][1..] + groups[2][1..] { shelf.remove(key) }
  expect shelf.map.page_count() == 1
}

test "the directory only halves when a change adds or gives up a page" {
  var shelf = Shelf.new(Options { page_size: page_for(1), max_slots_per_page: 2 })
  keys = ["1", "01", "001", "0001", "00001", "000001", "000000"].map(bits => key_under(bits))
  fillers = ["10", "11"].flat_map(bits => keys_under(bits, 20))
  shelf.batch((keys + fillers).map(key => BatchStep.put(key.bytes, "ok")))
  shelf.batch((keys[..6] + fillers).map(key => BatchStep.remove(key.bytes)))
  expect shelf.map.page_count() == 1 and shelf.map.depth() == 6

  // This takes over every range, so no bucket uses any of the bits.
  shelf.put(keys[6], "no")
  expect shelf.map.pages_for(keys[0]).size == 1 and shelf.map.depth() == 6
  shelf.put(keys[0], "ok")
  expect shelf.map.depth() == 3
}

test "a page that gets a new sibling by merging can merge again" {
  var shelf = Shelf.new(Options { page_size: page_for(4) })
  for bits in ["1", "01"] { shelf.put(key_under(bits), "ok") }
  shelf.put(key_under("00"), "x".repeat(50))
  expect shelf.map.page_count() == 3
  shelf.remove(key_under("00"))
  expect shelf.map.page_count() == 1
}

test "putting and removing one key doesn't resize the directory each time" {
  var shelf = Shelf.new(Options { page_size: page_for(1) })
  for bits in ["0110", "0111"] { shelf.put(key_under(bits), "ok") }
  shelf.remove(key_under("0111"))
  expect shelf.map.depth() == 4
}

test "a map gives back its pages and its directory as it empties" {
  var shelf = Shelf.new(Options { page_size: page_for(10) })
  keys = keys_under("", 3000)
  for key in keys { shelf.put(key, "ok") }
  expect shelf.map.page_count() > 300 and shelf.map.depth() >= 10

  for key in keys[30..] { shelf.remove(key) }
  expect shelf.map.page_count() <= 10 and shelf.map.depth() <= 8

  for key in keys[..30] { expect shelf.remove(key).previous == "ok".bytes }
  expect shelf.pages.is_empty() and shelf.map.depth() == 0
}

test "an emptied range gets its own page again, and puts that shrink nothing merge nothing" {
  var shelf = nearly_sparse_pair()
  (low, high) = (shelf.map.pages_for("a"), shelf.map.pages_for("e"))
  expect shelf.map.page_count() == 2

  changes = shelf.remove("e")
  expect shelf.fetched == high and changes.discards == high and changes.writes == []
  expect shelf.put("e", "").writes.map(write => write.id) == high and shelf.fetched == []
  shelf.put("a", "")
  expect shelf.fetched == low and shelf.map.page_count() == 2 and shelf.map.depth() == 1
}
