// Saving and restoring, and the pages that are kept for a save.

import loosepages { BatchStep, Cleared, Options, PageId, PagedMap, Unreadable }

import ./shelf { Shelf, Unavailable }

test "a saved page moves when it first changes, and is discarded by the next save" {
  var shelf = Shelf.new(Options {})
  shelf.put("gull", "gray")
  shelf.save()
  for color in ["white", "black"] {
    changes = shelf.put("gull", color)
    expect changes.writes.map(write => write.id) == [1] and changes.discards == []
  }

  shelf.map = PagedMap.restore(shelf.save())
  expect shelf.pages.keys() == [1] and shelf.get("gull") == "black".bytes
}

test "run after run uses the same ids" {
  var shelf = Shelf.new(Options {})
  for run in 0..10 {
    expect shelf.put("run", "{run}").writes[0].id < 2
    shelf.map = PagedMap.restore(shelf.save())
    expect shelf.map.id_limit() == min(run + 1, 2)
  }
}

test "each failed save keeps its pages, until one succeeds" {
  var shelf = Shelf.new(Options {})
  shelf.put("a", "0")
  shelf.save()
  for id in PageId(1)..=3 {
    changes = shelf.put("a", "{id}")
    expect changes.writes.map(write => write.id) == [id] and changes.discards == []
    expect shelf.map.save(_ => fail Unavailable {}) fails Unavailable {}
  }

  expect shelf.map.save(_ => {}).sorted() == [0, 1, 2]
  expect shelf.map.page_count() == 1 and shelf.map.id_limit() == 4
}

// Each of these entries fills a page, and they share one chain.
const one_chain = Options { page_size: 33, max_depth: 0 }

// Returns the ids that the puts wrote, in order.
fn put_all(edit shelf: Shelf, keys: [u8]) -> List<PageId> {
  keys.flat_map(key => shelf.put([key], "").writes.map(write => write.id))
}

test "emptying keeps the last save's pages, until a save and another emptying free their room" {
  var shelf = Shelf.new(one_chain)
  expect put_all(edit shelf, "abc") == [0, 1, 2]
  saved = shelf.save()
  expect put_all(edit shelf, "de") == [3, 4]
  expect shelf.clear() == Cleared { removed: 5, discards: [3, 4] } and shelf.map.id_limit() == 3
  expect put_all(edit shelf, "f") == [3]
  expect shelf.clear() == Cleared { removed: 1, discards: [3] } and shelf.map.id_limit() == 3
  expect PagedMap.restore(saved)
    .get_many(["a", "b", "c"], id => shelf.pages[id])
    .all(value => value is not none)

  shelf.map = PagedMap.restore(shelf.save())
  expect shelf.pages.is_empty() and shelf.map.size == 0
  expect shelf.clear() == Cleared { removed: 0, discards: [] } and shelf.map.id_limit() == 0
}

test "after emptying, new pages count up from the bottom around the last save's" {
  var shelf = Shelf.new(one_chain)
  _ = put_all(edit shelf, "abcdef")
  for key in ["a", "d", "b", "f"] { shelf.remove(key) }
  shelf.save()
  expect shelf.clear().discards == [] and shelf.map.id_limit() == 5
  expect put_all(edit shelf, "uvwxy") == [0, 1, 3, 5, 6]
}

test "once an emptied map is saved, the ids that it kept are used again lowest first" {
  var shelf = Shelf.new(one_chain)
  _ = put_all(edit shelf, "abcd")
  shelf.save()
  shelf.remove("c")
  shelf.clear()
  saved = shelf.save()
  if each(false, true) { shelf.map = PagedMap.restore(saved) }
  expect put_all(edit shelf, "vwxyz") == [0, 1, 2, 3, 4]
}

test "a saved map that's cut short or damaged isn't restored" {
  var shelf = Shelf.new(Options { page_size: 40 })
  for key in ["gull", "tern"] { shelf.put(key, "") }
  saved = shelf.save()
  for at in 0..saved.size {
    var damaged = copy saved
    damaged[at] ^= 1
    expect PagedMap.restore(damaged) fails Unreadable {}
    expect PagedMap.restore(saved[..at]) fails Unreadable {}
  }

  // This is the right checksum for no bytes at all.
  expect PagedMap.restore([0, 0, 0, 0]) fails Unreadable {}
}

type Step =
  | put(u8, u8)
  | remove(u8)
  | batch(List<(u8, u8?)>)
  | clear
  | save
  | fail_to_save(was_stored: Bool)
  | crash

test "a crash goes back to the last save that was stored" (steps: List<Step>) {
  var shelf = Shelf.new(Options { page_size: 64, max_depth: 2 }), model = Map<u8, List<u8>>()
  var stored = (shelf.save(), model)
  for step in steps {
    match step {
      :put(key, byte) => {
        model[key % 12] = List.filled(byte % 32, byte)
        shelf.put([key % 12], model[key % 12])
      }
      :remove(key) => expect shelf.remove([key % 12]).previous == model.swap_remove(key % 12)
      :batch(edits) => {
        steps_in_batch = edits.map(((key, byte)) => BatchStep {
          key: [key % 12],
          value: byte.map(b => List.filled(b % 32, b)),
        })

        shelf.batch(steps_in_batch)
        for BatchStep { key, value, .. } in steps_in_batch {
          if value is some(bytes) { model[key[0]] = bytes } else { _ = model.swap_remove(key[0]) }
        }
      }
      :clear => {
        expect shelf.clear().removed == model.size
        model.clear()
      }
      :save => {
        stored = (shelf.save(), model)
        expect shelf.pages.keys().sorted() == shelf.map.page_ids()
      }
      :fail_to_save(was_stored) => {
        _ = shelf.map.save(bytes => {
          if was_stored { stored = (copy bytes, model) }
          fail Unavailable {}
        }) catch _ {}
      }
      :crash => {
        (shelf.map, model) = (PagedMap.restore(stored.0), stored.1)
        in_use = shelf.map.page_ids()
        shelf.pages.retain((id, _) => in_use.has(id))
      }
    }

    restored = PagedMap.restore(stored.0)
    expect restored.size == stored.1.size
    expect shelf.pages.all((id, _) => id < shelf.map.id_limit())
    for key in u8(0)..12 {
      expect shelf.get([key]) == model.get(key)
      expect restored.get([key], id => shelf.pages[id]) == stored.1.get(key)
    }
  }
}
