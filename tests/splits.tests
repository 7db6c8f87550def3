import loosepages { BatchStep, Options }

import ./shelf { Shelf, key_under, keys_under, page_for }

test "a full page splits, and the directory doubles only if that page uses all its bits" {
  var shelf = Shelf.new(Options { page_size: page_for(2) })
  steps = [("000", 1, 0), ("100", 1, 0), ("010", 2, 1), ("110", 2, 1), ("001", 3, 2), ("101", 4, 2)]
  for (bits, page_count, depth) in steps {
    page_count_before = shelf.map.page_count()
    changes = shelf.put(key_under(bits), "ok")
    expect shelf.map.page_count() == page_count and shelf.map.depth() == depth
    expect shelf.fetched.size == min(page_count_before, 1)
    expect changes.writes.size == shelf.fetched.size + page_count - page_count_before
  }
}

test "a split goes as deep as it has to, and doesn't write a page whose entries all stay" {
  var shelf = Shelf.new(Options { page_size: page_for(1) })
  shelf.put(key_under("0110"), "ok")
  expect shelf.put(key_under("0111"), "ok").writes.size == 1
  expect shelf.map.depth() == 4 and shelf.map.page_count() == 2
  expect shelf.get(key_under("1")) is none and shelf.fetched == []
}

test "a value that grows can split its page" {
  var shelf = Shelf.new(Options { page_size: page_for(2) })
  for bits in ["0", "1"] { shelf.put(key_under(bits), "ok") }
  expect shelf.put(key_under("0"), "no").writes.size == 1
  expect shelf.put(key_under("0"), "yes").writes.size == 2
}

test "inseparable keys spill without growing the directory, and other keys split away" {
  var shelf = Shelf.new(Options { page_size: page_for(2), max_depth: 3 })
  keys = keys_under("101", 5)
  for key in keys { expect shelf.put(key, "ok").writes.size == 1 }
  chain = shelf.map.pages_for(keys[0])
  expect chain.size == 3 and shelf.map.depth() == 0
  for at, key in keys {
    expect shelf.get(key) == "ok".bytes and shelf.fetched == chain[..=at / 2]
  }

  shelf.put(key_under("11"), "ok")
  expect shelf.map.depth() == 2 and shelf.map.pages_for(keys[0]).size == 3
  expect shelf.get(key_under("11")) == "ok".bytes and shelf.fetched.size == 1
}

test "keys that spilled in a small map are separated once the directory can afford it" {
  var shelf = Shelf.new(Options { page_size: page_for(1) })
  (first, second) = (key_under("000000"), key_under("000001"))
  for key in [first, second] { shelf.put(key, "ok") }
  expect shelf.map.depth() == 0

  for bits in ["10", "11"] { shelf.put(key_under(bits), "ok") }
  shelf.put(first, "no")
  expect shelf.map.depth() == 6 and shelf.map.pages_for(second).size == 1
}

test "each lookup among thousands of small entries needs one page" {
  var shelf = Shelf.new(Options { page_size: 512 })
  for number in 0..3000 { shelf.put("key {number}", "x".repeat(number % 30)) }
  for number in 0..3000 {
    expect shelf.get("key {number}") == "x".repeat(number % 30).bytes and shelf.fetched.size == 1
    expect shelf.get("other {number}") is none and shelf.fetched.size == 1
  }
}

test "the directory stays small even if each entry fills a page" {
  var shelf = Shelf.new(Options { page_size: page_for(1) })
  keys = keys_under("", 2000)
  for key in keys { shelf.put(key, "ok") }
  expect 1 << shelf.map.depth() <= 16 * 2000

  var fetches = 0
  for key in keys {
    expect shelf.get(key) == "ok".bytes
    fetches += shelf.fetched.size
  }

  expect fetches < 2200
}

test "a value that's replaced in an overflow page stays there, though an earlier page has room" {
  var shelf = Shelf.new(Options { page_size: page_for(3), max_depth: 0 })
  keys = keys_under("", 6)
  for key in keys { shelf.put(key, "ok") }
  shelf.remove(keys[0])
  chain = shelf.map.pages_for(keys[5])
  expect chain.size == 2
  expect shelf.put(keys[5], "no").writes.map(write => write.id) == [chain[1]]
}

test "keys don't spill if the directory already has the bit that separates them" {
  var shelf = Shelf.new(Options { page_size: page_for(1) })
  for bits in ["10", "11", "00000", "00001"] { shelf.put(key_under(bits), "ok") }
  for bits in ["10", "11", "00001"] { shelf.remove(key_under(bits)) }

  // With one page, it couldn't afford to double to this depth.
  expect shelf.map.depth() == 5 and shelf.map.page_count() == 1
  shelf.put(key_under("00001"), "ok")
  expect shelf.map.pages_for(key_under("00001")).size == 1
}

test "a put affords a larger directory by the pages that it finds, and a batch by those it leaves" {
  var singly = Shelf.new(Options { page_size: 33, max_slots_per_page: 1 })
  singly.put("a", "")
  var batched = copy singly

  singly.put("e", "")
  expect singly.map.depth() == 0 and singly.map.pages_for("a").size == 2
  expect singly.map.pages_for("a") == singly.map.pages_for("e")

  batched.batch([BatchStep.put("e", "")])
  expect batched.map.depth() == 1 and batched.map.page_count() == 2
  expect batched.map.pages_for("a").size == 1 and batched.map.pages_for("e").size == 1
}
