import loosepages { Changes, ConditionUnmet, Options, PagedMap, StepTooLarge, TooLarge, Unreadable }
import siphash

import ./shelf { Shelf }

test "an entry is put, replaced and removed" {
  var shelf = Shelf { map: PagedMap.new(Random.bytes(16)) }
  expect shelf.get("gull") is none and shelf.fetched == []

  expect shelf.put("gull", "gray").previous is none
  expect shelf.get("gull") == "gray".bytes and shelf.fetched == shelf.map.pages_for("gull")

  replaced = shelf.put("gull", "white")
  expect replaced.previous == "gray".bytes and replaced.discards == []
  expect replaced.writes.map(write => write.id) == [0]
  expect shelf.get("gull") == "white".bytes and shelf.map.size == 1

  expect shelf.remove("tern") == Changes {}
  expect shelf.remove("gull") == Changes { previous: "white".bytes, discards: [0] }
  expect shelf.get("gull") is none and shelf.map.size == 0
}

test "an empty key with an empty value fits the smallest page" {
  var shelf = Shelf.new(Options { page_size: 32 })
  shelf.put("", "")
  expect shelf.get("") == "".bytes
}

test "an entry may fill a page, but not exceed it" {
  page_size = each(64, 4096, 70_000)
  var shelf = Shelf.new(Options { page_size })
  limit = page_size - 32
  value = "x".repeat(limit - 1)
  shelf.put("k", value)
  expect shelf.put("k", value + "x") fails TooLarge(error)
    and error == TooLarge { size: limit + 1, limit }
  expect shelf.get("k") == value.bytes and shelf.map.max_entry_size() == limit
}

test "a key that's too large for a page can be looked up and removed, but not put" {
  var shelf = Shelf.new(Options { page_size: 64 })
  shelf.put("a", "1")
  (before, key) = (copy shelf.map, "k".repeat(99))
  expect shelf.get(key) is none and shelf.fetched == [0]
  expect shelf.remove(key) == Changes {} and shelf.fetched == [0]
  expect shelf.put(key, "") fails TooLarge { size: 99, limit: 32 }
  expect shelf.fetched == [] and shelf.map == before
}

test "each failure says what went wrong" {
  expect "{TooLarge { size: 99, limit: 32 }}"
    == "the entry has 99 bytes, but page_size only allows 32"
  expect "{StepTooLarge { position: 2, size: 33, limit: 32 }}"
    == "the entry of step 2 has 33 bytes, but page_size only allows 32"
  expect "{ConditionUnmet { position: 1, found: none }}" == "the condition of step 1 isn't met"
  expect "{Unreadable {}}" == "these bytes are damaged, or aren't a saved map"
}

test "a walk through the pages visits each entry once" {
  var shelf = Shelf.new(Options { page_size: 100 })
  entries =
    List.filled_by(100, number => (copy "key {number}".bytes, copy "{number * number}".bytes))
  for (key, value) in entries { shelf.put(key, value) }

  ids = shelf.map.page_ids()
  expect ids == shelf.pages.keys().sorted()
  expect ids.flat_map(id => shelf.map.entries_in(id, shelf.pages[id])).sorted() == entries.sorted()
}

test "every byte of the secret keys the hash, before and after a restore" {
  var secret = List.filled_by(16, at => u8(at))
  secret[each(0..16)] ^= 0x80
  var key = [u8(0); 16]
  key.copy_from(secret)
  var shelf = Shelf { map: PagedMap.new(secret) }
  saved = shelf.save()
  if each(false, true) { shelf.map = PagedMap.restore(saved) }

  // The first slot follows the header, and begins with the hash.
  expect shelf.put("gull", "gray").writes[0].bytes.load_le32(20)
    == u32(siphash.siphash13(key, 0, "gull") >> 32)
}
