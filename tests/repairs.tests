// Putting the value that a key already has, which writes its page again.

import loosepages { BatchStep, Options, PagedMap }

import ./releases { earlier_save, sample }
import ./shelf { Shelf }

test "putting the same value writes its page again, and a batch of that put doesn't" {
  var shelf = Shelf.new(Options {})
  shelf.put("gull", "gray")
  expect shelf.put("gull", "gray").writes.map(write => write.id) == [0]
  expect shelf.batch([BatchStep.put("gull", "gray")]).writes == []
}

test "putting their values again separates the keys that spilled during a reload" {
  set_time_limit(120s)
  var shelf = Shelf { map: PagedMap.new(Random.bytes(16)) }
  shelf.batch(
    List.filled_by(
      20_000,
      n => BatchStep.put("user:{n}".bytes, List.filled(20 + n % 181, u8(n % 256))),
    )
  )

  entries = shelf.map.page_ids().flat_map(id => shelf.map.entries_in(id, shelf.pages[id]))
  shelf.clear()
  for (key, value) in entries { shelf.put(key, value) }
  expect entries.any(((key, _)) => shelf.map.pages_for(key).size > 1)

  for (key, value) in entries {
    if shelf.map.pages_for(key).size > 1 { shelf.put(key, value) }
  }

  expect shelf.map.size == 20_000
  for (key, value) in entries {
    expect shelf.map.pages_for(key).size == 1 and shelf.get(key) == value
  }
}

test "putting one entry of each page again gives an earlier release's save this one's checks" {
  var shelf = sample().0, current = sample().0
  shelf.map = PagedMap.restore(earlier_save())
  expect save_after_repair(edit shelf) == save_after_repair(edit current)
}

fn save_after_repair(edit shelf: Shelf) -> List<u8> {
  entries = shelf.map.page_ids().map(id => shelf.map.entries_in(id, shelf.pages[id])[0])
  for (key, value) in entries { shelf.put(key, value) }
  shelf.save()
}
