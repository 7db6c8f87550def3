// Looking up many keys at once.

import loosepages { Depth, Options, PageId }

import ./shelf { Shelf, keys_under, page_for }

test "keys that share a page are looked up with one fetch" {
  var shelf = Shelf.new(Options {})
  expect shelf.get_many(["a"]) == [none] and shelf.map.pages_for_many(["a"]) == []
  shelf.put("a", "3")
  shelf.put("e", "")
  expect shelf.get_many(["a", "c", "a", "e"]) == ["3".bytes, none, "3".bytes, "".bytes]
  expect shelf.fetched == [0] and shelf.map.pages_for_many(["a", "c", "a"]) == [0]
  expect shelf.get_many([]) == [] and shelf.fetched == [] and shelf.map.pages_for_many([]) == []
}

test "a chain is only followed until all its keys are found" {
  var shelf = Shelf.new(Options { page_size: page_for(2), max_depth: 0 })
  keys = keys_under("", 7).map(key => copy key.bytes)
  for key in keys[..6] { shelf.put(key, "ok") }
  chain = shelf.map.pages_for(keys[0])
  expect shelf.get_many([keys[3], keys[0], keys[3]]).all(value => value == "ok".bytes)
  expect shelf.fetched == chain[..2]
  expect shelf.get_many([keys[6], keys[0]]) == [none, "ok".bytes] and shelf.fetched == chain
  expect shelf.map.pages_for_many([keys[0]]) == chain.sorted()
}

test "many keys get the values and the fetches that they would singly" (
  max_depth: Depth,
  entries: List<(u8, u8)>,
  wanted: List<u8>,
) {
  var shelf = Shelf.new(Options { page_size: 80, max_depth: max_depth % 6 })
  for (key, byte) in entries { shelf.put([key % 32], List.filled(byte % 48, byte)) }
  keys: List<List<u8>> = wanted.map(key => [key % 40])
  var values = List<List<u8>?>(), needed = Set<PageId>()
  for key in keys {
    values.push(shelf.get(key))
    needed.extend(shelf.fetched)
  }

  expect shelf.get_many(keys) == values and Set.of(shelf.fetched) == needed
  expect shelf.map.pages_for_many(keys)
    == Set.of(keys.flat_map(key => shelf.map.pages_for(key))).keys().sorted()
}
