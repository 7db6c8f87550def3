import crc
import loosepages { Options, PagedMap, Refused }

import ./shelf { Shelf }

test "each operation refuses an outdated page, and then works with the current one" {
  var shelf = Shelf.new(Options {})
  shelf.put("gull", "gray")
  outdated = shelf.pages[0]

  // Even the same entries make a new page.
  shelf.put("gull", each("white", "gray"))
  expect shelf.map.get("gull", _ => outdated) fails Refused { id: 0, reason: :outdated }
  expect shelf.map.put("tern", "", _ => outdated) fails Refused { id: 0, reason: :outdated }
  expect shelf.map.remove("gull", _ => outdated) fails Refused { id: 0, reason: :outdated }
  expect shelf.map.entries_in(0, outdated) fails Refused { id: 0, reason: :outdated }
  expect shelf.map.size == 1 and shelf.get("gull") is not none and shelf.get("tern") is none
}

test "a page that a copy of the map wrote is refused, though its id and version match" {
  var ours = Shelf.new(Options {})
  ours.put("gull", "gray")
  var theirs = copy ours
  ours.put("gull", "white")
  theirs.put("gull", "black")
  expect ours.map.get("gull", id => theirs.pages[id]) fails Refused { id: 0, reason: :foreign }
}

// A value that ends in its own CRC-32C, as the records of many formats do.
fn checksummed(text: Str) -> List<u8> { concat([text, crc.crc32c(0, text).le_bytes()]) }

test "a page from before a crash is refused, even if its value has its own CRC" {
  var shelf = Shelf.new(Options {})
  saved = shelf.save()
  lost = shelf.put("gull", checksummed("gray")).writes[0].bytes
  shelf.map = PagedMap.restore(saved)
  shelf.put("gull", checksummed("blue"))
  expect shelf.map.get("gull", _ => lost) fails Refused { id: 0, reason: :foreign }
}

test "a page that was only partly overwritten is refused, even if its value has its own CRC" {
  var shelf = Shelf.new(Options {})
  outdated = shelf.put("gull", checksummed("gray")).writes[0].bytes
  current = shelf.put("gull", checksummed("blue")).writes[0].bytes
  torn = current[..512] + outdated[512..]
  expect shelf.map.get("gull", _ => torn) fails Refused { id: 0, reason: :foreign }
}
