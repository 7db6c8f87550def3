// Changing many keys at once.

import loosepages {
  BatchChanges, BatchStep, ConditionUnmet, Options, PagedMap, Refused, StepTooLarge,
}

import ./shelf { Shelf, Unavailable, hash_of, key_under, keys_under, page_for, siblings }

fn put(key: [u8], value: [u8]) -> BatchStep { BatchStep.put(key, value) }

fn remove(key: [u8]) -> BatchStep { BatchStep.remove(key) }

test "a batch does its steps in order, and writes their page once" {
  var shelf = Shelf.new(Options {})
  changes = shelf.batch([put("a", "1"), put("b", "2"), put("a", "3"), remove("b"), remove("c")])
  expect changes.previous == [none, none, "1".bytes, "2".bytes, none]
  expect shelf.fetched == [] and changes.writes.size == 1 and changes.discards == []
  expect shelf.map.size == 1

  expect shelf.get_many(["a", "c", "a"]) == ["3".bytes, none, "3".bytes] and shelf.fetched.size == 1
  expect shelf.map.pages_for_many(["a", "c", "a"]) == [changes.writes[0].id]
}

test "a batch that removes all that it put, or has no steps, touches no page" {
  var shelf = Shelf.new(Options {})
  keys = keys_under("", 1000)
  puts = keys.map(key => put(key, "x".repeat(100)))
  changes = shelf.batch(puts + keys.map(key => remove(key)))
  expect shelf.fetched == [] and changes.writes == [] and changes.discards == []
  expect shelf.map == Shelf.new(Options {}).map
  expect shelf.batch([]) == BatchChanges {} and shelf.fetched == []

  shelf.batch(puts)
  before = copy shelf.map
  expect shelf.batch([]) == BatchChanges {} and shelf.fetched == [] and shelf.map == before
}

test "a batch fails at the first condition that isn't met, after its earlier steps" {
  var shelf = Shelf.new(Options {})
  shelf.batch([put("a", "1"), put("e", "")])
  before = copy shelf.map
  steps = [
    BatchStep.put("b", "2", :if_absent),
    BatchStep.put("a", "5", :if_value("1")),
    BatchStep.remove("a", :if_value("1")),
    BatchStep.put("e", "7", :if_absent),
  ]

  expect shelf.batch(steps) fails ConditionUnmet(unmet)
    and unmet == ConditionUnmet { position: 2, found: "5" }
  expect shelf.batch(steps[..2] + steps[3..]) fails ConditionUnmet(empty)
    and empty == ConditionUnmet { position: 2, found: "" }
  expect shelf.batch([BatchStep.remove("b", :if_value(""))]) fails ConditionUnmet {
    position: 0,
    found: none,
  }

  expect shelf.map == before

  expect shelf.batch(steps[..2]).previous == [none, "1".bytes]
  expect shelf.get_many(["a", "b", "e"]) == ["5".bytes, "2".bytes, "".bytes]
}

test "the first entry that's too large fails a batch before any fetch" {
  var shelf = Shelf.new(Options { page_size: 64 })
  shelf.put("z", "1")
  before = copy shelf.map
  steps = [
    BatchStep.remove("z", :if_absent),
    put("a", "x".repeat(31)),
    put("b", "x".repeat(32)),
    put("c", "x".repeat(39)),
    remove("b"),
  ]

  expect shelf.batch(steps) fails StepTooLarge { position: 2, size: 33, limit: 32 }
  expect shelf.fetched == [] and shelf.map == before
  expect shelf.pages_for_batch(steps) fails StepTooLarge { position: 2, size: 33, limit: 32 }

  // A removal has no entry, so its key may have any size.
  expect shelf.batch([remove("x".repeat(99))]).previous == [none]
}

test "a chain whose entries end as they began is left alone, even if it could now be split" {
  var shelf = Shelf.new(Options { page_size: page_for(1) })
  (first, second) = (key_under("000000"), key_under("000001"))
  for key in [first, second, key_under("10"), key_under("11")] { shelf.put(key, "ok") }
  before = copy shelf.map
  changes = shelf.batch([put(first, "no"), remove(second), put(second, "ok"), put(first, "ok")])
  expect changes.writes == [] and changes.discards == [] and shelf.map == before

  shelf.batch([put(first, "no")])
  expect shelf.map.pages_for(second).size == 1
}

test "a batch doesn't write the pages of a chain that it doesn't change" {
  var shelf = Shelf.new(Options { page_size: page_for(2), max_depth: 0 })
  keys = keys_under("", 6)
  for key in keys { shelf.put(key, "ok") }
  chain = shelf.map.pages_for(keys[0])
  expect shelf.batch([put(keys[5], "no")]).writes.map(write => write.id) == [chain[2]]
}

fn number(n: Int) -> List<u8> { copy u64(n).le_bytes()[..] }

// A map whose keys are the numbers below 10,000, each of which is its own value.
fn numbers() -> Shelf {
  var shelf = Shelf.new(Options {})
  for n in 0..10_000 { shelf.put(number(n), number(n)) }
  shelf
}

fn has_just(map: PagedMap, shelf: Shelf, wanted: [Int]) -> Bool {
  keys = wanted.map(n => number(n))
  map.size == keys.size and map.get_many(keys, id => shelf.pages[id]) == keys.map(key => some(key))
}

test "a batch fails whole at any bad fetch, and otherwise spares the last save" {
  set_time_limit(120s)
  var shelf = numbers()
  saved = shelf.save()
  var before = copy shelf
  steps = List.filled_by(5000, n => remove(number(n)))
    + List.filled_by(5000, n => put(number(10_000 + n), number(10_000 + n)))

  changes = shelf.batch(steps)
  expect has_just(shelf.map, shelf, List.filled_by(10_000, n => 5000 + n))
  expect changes.discards == [] and changes.writes.all(write => not before.pages.has(write.id))
  expect has_just(PagedMap.restore(saved), shelf, List.filled_by(10_000, n => n))

  expect shelf.fetched.sorted() == before.map.page_ids()
  for bad in shelf.fetched {
    var damaged = copy before.pages[bad]
    damaged[2000] ^= 1
    expect before.map.batch(steps, id => if id == bad {
      fail Unavailable {}
    } else {
      before.pages[id]
    }) fails Unavailable {}

    expect before.map.batch(steps, id => if id == bad {
      damaged
    } else {
      before.pages[id]
    }) fails Refused(refused) and refused == Refused { id: bad, reason: :damaged }

    expect before.map == PagedMap.restore(saved)
  }
}

test "a batch that removes all but a few entries leaves one page" {
  var shelf = numbers()
  shelf.batch(List.filled_by(9990, n => remove(number(10 + n))))
  expect shelf.map.page_count() == 1 and shelf.pages.size == 1
  expect has_just(shelf.map, shelf, List.filled_by(10, n => n))
}

test "a batch only fetches a sibling if it ends up merging with it" {
  var shelf = siblings()
  keys = keys_under("0", 3)
  removals = keys.map(key => remove(key))
  expect shelf.batch(removals + [put(keys[0], "ok")]).discards == [] and shelf.fetched.size == 1

  changes = shelf.batch(removals)
  expect shelf.fetched.size == 2 and changes.writes.size == 1 and changes.discards.size == 1
}

test "asking about a batch names the sibling that it merges with, and doesn't fetch that" {
  var shelf = siblings()
  removals = keys_under("0", 3).map(key => remove(key))
  own = shelf.map.pages_for(key_under("0"))
  expect shelf.pages_for_batch(removals[..2]) == own
  expect shelf.pages_for_batch(removals) == shelf.map.page_ids() and shelf.fetched == own
  expect shelf.map.pages_for_many(removals.map(step => step.key)) == own

  shelf.pages[own[0]][30] ^= 1
  expect shelf.pages_for_batch(removals) fails Refused { reason: :damaged, .. }
}

test "asking about a batch that merges nothing names only its key's page, and changes nothing" {
  set_time_limit(120s)
  var shelf = Shelf.new(Options {})
  for n in 0..10_000 { shelf.put(number(n), "x".repeat(100)) }
  before = shelf.save()
  named = shelf.pages_for_batch([put(number(7), "y".repeat(100))])
  expect named == shelf.map.pages_for(number(7)) and named.size == 1
  expect shelf.pages_for_batch([]) == [] and shelf.fetched == []

  expect shelf.save() == before
}

test "siblings merge by what a batch leaves in both" {
  var shelf = siblings()
  (low, high) = (keys_under("0", 3), keys_under("1", 3))
  shelf.batch(low.map(key => remove(key)) + [put(high[2], "ok")])
  expect shelf.map.page_count() == 2

  // The sibling is fetched for its own key, and isn't fetched again for the merge.
  shelf.batch([put(low[0], "ok"), remove(high[0])])
  shelf.batch([remove(low[0]), put(high[1], "ok")])
  expect shelf.map.page_count() == 1 and shelf.fetched.size == 2
}

test "a page that a batch empties is discarded without its sibling being fetched or written" {
  var shelf = siblings()
  changes = shelf.batch(keys_under("1", 2).map(key => remove(key)))
  expect changes.writes == [] and changes.discards == shelf.fetched and shelf.fetched.size == 1
  expect shelf.map.pages_for(key_under("1")) == []
}

test "a page that a batch changes takes over all the ranges that it empties beside it" {
  var shelf = Shelf.new(Options { page_size: page_for(1) })
  (kept, others) = (key_under("00"), ["01", "10", "11"].map(bits => key_under(bits)))
  for key in [kept] + others { shelf.put(key, "ok") }
  shelf.batch([put(kept, "no")] + others.map(key => remove(key)))
  expect others.all(key => shelf.map.pages_for(key) == shelf.map.pages_for(kept))
}

test "a large batch in an empty map writes each page once, spills no key, and isn't written again" {
  var shelf = Shelf.new(Options {})
  steps = List.filled_by(5000, n => put("user:{n}", "x".repeat(20 + n % 181)))
  keys = steps.map(step => step.key)
  changes = shelf.batch(steps)
  expect shelf.fetched == [] and changes.discards == []
  expect changes.writes.map(write => write.id).sorted() == shelf.map.page_ids()
  expect keys.all(key => shelf.map.pages_for(key).size == 1)

  expect shelf.get_many(keys) == steps.map(step => step.value)
  expect shelf.fetched.sorted() == shelf.map.page_ids()

  expect shelf.batch(steps) == BatchChanges { previous: steps.map(step => step.value) }
  expect shelf.fetched.sorted() == shelf.map.page_ids()
}

test "a batch doubles the directory as far as the pages that it leaves can afford" {
  // With two entries in a page, splitting adds pages, and those can pay for another doubling.
  max_slots_per_page = each(u32(1), 2, 16)
  var shelf = Shelf.new(Options { page_size: page_for(each(1, 2)), max_slots_per_page })
  keys = keys_under("", each(3, 40, 900))
  shelf.batch(keys.map(key => put(key, "ok")))
  affordable = u64(shelf.map.page_count() * max_slots_per_page).bit_width() - 1
  expect shelf.map.depth() <= affordable
  for chain, group in keys.group_by(key => shelf.map.pages_for(key)) {
    prefixes = group.map(key => Int(hash_of(key)) >> (32 - affordable))
    expect chain.size == 1 or Set.of(prefixes).size == 1
  }
}

test "pages that a batch gives up don't pay for a larger directory" {
  var shelf = Shelf.new(Options { page_size: page_for(1) })
  others = ["00", "01", "10", "11"].map(bits => key_under(bits))
  shelf.batch(others.map(key => put(key, "ok")))
  close = [key_under("000000"), key_under("000001")]
  shelf.batch(others.map(key => remove(key)) + close.map(key => put(key, "ok")))
  expect shelf.map.depth() == 2 and shelf.map.pages_for(close[0]).size == 2
}
