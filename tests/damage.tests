// A damaged page blocks its own keys, and doesn't take over others.

import loosepages { BatchStep, Options, PageId, Refused }

import ./shelf { Shelf, keys_under }

// Returns the shelf's keys that are in this page's chain, and the others.
fn divide(shelf: Shelf, keys: [Text], id: PageId) -> (List<Text>, List<Text>) {
  (
    keys.filter(key => shelf.map.pages_for(key).has(id)),
    keys.filter(key => not shelf.map.pages_for(key).has(id)),
  )
}

test "a batch that removes the keys of all the other pages doesn't hand them to a damaged one" {
  set_time_limit(120s)
  var shelf = Shelf.new(Options {})
  (keys, value) = (keys_under("", 10_000), "x".repeat(100))
  for key in keys { shelf.put(key, value) }
  bad = shelf.map.pages_for(keys[0])[0]
  (blocked, others) = divide(shelf, keys, bad)
  shelf.pages[bad][2000] ^= 1

  shelf.batch(others.map(key => BatchStep.remove(key.bytes)))
  expect not shelf.fetched.has(bad)
  for key in others { expect shelf.get(key) is none }
  for key in others { shelf.put(key, value) }
  for key in blocked { expect shelf.get(key) fails Refused { reason: :damaged, .. } }

  shelf.pages[bad][2000] ^= 1
  expect shelf.map.size == 10_000 and keys.all(key => shelf.get(key) == value.bytes)
}

test "nor do single removals, which only fetch from their own chains" {
  var shelf = Shelf.new(Options { page_size: 64 })
  (keys, value) = (keys_under("", 100), "x".repeat(26))
  for key in keys { shelf.put(key, value) }
  lone = try keys.first_where(key => shelf.map.pages_for(key).size == 1)
  bad = shelf.map.pages_for(lone)[0]
  others = divide(shelf, keys, bad).1
  shelf.pages[bad][40] ^= 1

  for key in others {
    chain = shelf.map.pages_for(key)
    expect shelf.remove(key).previous == value.bytes and shelf.fetched == chain
  }

  for key in others { shelf.put(key, value) }
  expect others.size == 99 and shelf.map.size == 100
}
