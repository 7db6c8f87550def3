// Emptying a map in one call.

import loosepages {
  BatchStep, Changes, Cleared, ConditionUnmet, Options, PageId, PagedMap, TooLarge,
}

import ./shelf { Shelf, keys_under }

fn written(changes: Changes) -> List<PageId> { changes.writes.map(write => write.id) }

fn shelf_of(keys: [Text]) -> Shelf {
  var shelf = Shelf.new(Options {})
  for key in keys { shelf.put(key, "x".repeat(100)) }
  shelf
}

test "an emptied map has no entries, pages, bits or room" {
  var shelf = Shelf.new(Options {})
  for (key, value) in [("a", "1"), ("b", "2"), ("c", "3")] { shelf.put(key, value) }
  expect shelf.clear() == Cleared { removed: 3, discards: [0] }

  map = shelf.map
  expect (map.size, map.page_count(), map.depth(), map.id_limit()) == (0, 0, 0, 0)
  expect map.page_ids() == [] and map.pages_for("a") == [] and map.pages_for_many(["a", "b"]) == []
  expect shelf.get("a") is none and shelf.fetched == []
  expect shelf.get_many(["a", "b", "c"]) == [none, none, none] and shelf.fetched == []
  expect shelf.remove("a") == Changes {} and shelf.fetched == []
}

test "emptying discards the pages in use, and the next put writes page 0" {
  keys = keys_under("", 10_000)
  var shelf = shelf_of(keys)
  in_use = shelf.pages.keys().sorted()
  expect shelf.clear() == Cleared { removed: 10_000, discards: in_use } and shelf.map.depth() == 0

  changes = shelf.put(keys[5000], "y")
  expect changes.previous is none and shelf.fetched == [] and written(changes) == [0]
  expect shelf.map.id_limit() == 1
}

test "a new map can be emptied twice" {
  var shelf = Shelf.new(Options {})
  for _ in 0..2 { expect shelf.clear() == Cleared { removed: 0, discards: [] } }
  expect shelf.map == Shelf.new(Options {}).map
}

test "emptying a map that has no entries gets the room back" {
  keys = keys_under("", 10_000)
  var shelf = shelf_of(keys)
  shelf.batch(keys.map(key => BatchStep.remove(key.bytes)))
  expect shelf.map.id_limit() > 0
  expect shelf.clear() == Cleared { removed: 0, discards: [] } and shelf.map.id_limit() == 0
  expect written(shelf.put("a", "1")) == [0]
}

test "a map with lost and damaged pages can be emptied, and keeps its options" {
  options = Options { page_size: 64, max_depth: 0 }
  var shelf = Shelf.new(options)
  for key in ["a", "b", "c", "d", "e"] { shelf.put(key, "x".repeat(31)) }
  expect shelf.map.pages_for("a").size == 5
  shelf.pages[1] = []
  shelf.pages[3][40] ^= 1
  expect shelf.clear() == Cleared { removed: 5, discards: [0, 1, 2, 3, 4] }

  expect shelf.map.options == options
  expect shelf.put("a", "x".repeat(32)) fails TooLarge { size: 33, limit: 32 }
  for key in ["a", "b"] { shelf.put(key, "x".repeat(31)) }
  expect shelf.map.pages_for("a").sorted() == [0, 1]
}

test "an emptied map takes batches, and can be saved and restored" {
  var shelf = Shelf.new(Options {})
  shelf.put("a", "1")
  shelf.clear()
  expect shelf.batch([BatchStep.put("a", "2", :if_value("1"))]) fails ConditionUnmet(unmet)
    and unmet == ConditionUnmet { position: 0, found: none }

  shelf.batch([BatchStep.put("a", "2", :if_absent)])
  shelf.map = PagedMap.restore(shelf.save())
  expect shelf.map.size == 1 and shelf.get("a") == "2".bytes
}

test "an emptied map keeps its secret, so the same puts fill the same pages" {
  keys = keys_under("", 1000)
  var shelf = shelf_of(keys)
  chains = keys.map(key => shelf.map.pages_for(key))
  shelf.clear()
  for key in keys { shelf.put(key, "x".repeat(100)) }
  expect keys.map(key => shelf.map.pages_for(key)) == chains
}
