import loosepages { Options, Refused }

import ./shelf { Shelf }

test "each operation refuses an outdated page, and then works with the current one" {
  var shelf = Shelf.new(Options {})
  shelf.put("gull", "gray")
  outdated = shelf.pages[0]

  // Even the same entries make a new page.
  shelf.put("gull", each("white", "gray"))
  expect shelf.map.get("gull", _ => outdated) fails Refused { id: 0, reason: :outdated }
  expect shelf.map.put("tern", "", _ => outdated) fails Refused { id: 0, reason: :outdated }
  expect shelf.map.remove("gull", _ => outdated) fails Refused { id: 0, reason: :outdated }
  expect shelf.map.entries_in(0, outdated) fails Refused { id: 0, reason: :outdated }
  expect shelf.map.size == 1 and shelf.get("gull") is not none and shelf.get("tern") is none
}

test "a page that a copy of the map wrote is refused, though its id and version match" {
  var ours = Shelf.new(Options {})
  ours.put("gull", "gray")
  var theirs = copy ours
  ours.put("gull", "white")
  theirs.put("gull", "black")
  expect ours.map.get("gull", id => theirs.pages[id]) fails Refused { id: 0, reason: :foreign }
}
