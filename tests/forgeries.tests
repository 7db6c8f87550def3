// Saves that have been changed, and then given the right checksum.

import loosepages { BatchStep, Options, PagedMap, Refused, Unreadable, restored_with }

import ./releases { prefixes, sample }
import ./shelf { Shelf, forged, key_under, secret }

test "a save with any one byte changed is refused, or gives no wrong answer from a page" {
  set_time_limit(120s)
  (shelf, saved) = sample()
  keys = prefixes.map(bits => key_under(bits))
  secret_at = try saved.find_bytes(secret)
  for at in 0..saved.size - 4 {
    for byte in 0..256 {
      map = PagedMap.restore(
        forged(saved, (edit body) => body[at] = u8(byte))
      ) catch Unreadable {} {
        continue
      }

      expect map.page_ids() == shelf.map.page_ids() and map.page_count() == 6 and map.size == 6
      for key in keys {
        chain = map.pages_for(key)
        expect secret_at <= at < secret_at + 16 or chain == shelf.map.pages_for(key)

        // Under another secret, the key may fall in the bucket that has no page to check.
        value = shelf.map.get(key, id => shelf.pages[id])
        found = map.get(key, id => shelf.pages[id]) catch Refused { .. } { continue }
        expect found == if chain.is_empty() { none } else { value }
      }
    }
  }
}

test "a save with another secret refuses the pages, and doesn't add a key to them twice" {
  var shelf = Shelf.new(Options {})
  shelf.put("gull", "gray")
  saved = shelf.save()
  secret_at = try saved.find_bytes(secret)
  shelf.map = PagedMap.restore(forged(saved, (edit body) => body[secret_at] = 8))
  expect shelf.get("gull") fails Refused { id: 0, reason: :foreign }
  expect shelf.put("gull", "white") fails Refused { id: 0, reason: :foreign }
  expect shelf.remove("gull") fails Refused { id: 0, reason: :foreign }
}

test "a save whose size or depth contradicts its pages or its options isn't restored" {
  var shelf = Shelf.new(Options { page_size: 64 })
  for key in 0..4 { shelf.put([u8(key)], "x".repeat(20)) }
  shelf.save()
  (map, options) = (shelf.map, shelf.map.options)
  expect restored_with(map, 4, options) == map and map.depth() > 0

  expect restored_with(map, 3, options) is none
  expect restored_with(map, 9, options) is none
  expect restored_with(map, 4, Options { page_size: 52 }) is none
  expect restored_with(map, 4, Options { page_size: 64, max_depth: 0 }) is none
}

test "a save whose size is too small makes a removal fail, and not panic" {
  var shelf = Shelf.new(Options {})
  for key in ["gull", "tern"] { shelf.put(key, "") }
  shelf.save()
  shelf.map = try restored_with(shelf.map, size: 1, options: Options {})
  shelf.remove("gull")
  expect shelf.remove("tern") fails Refused { reason: :foreign, .. }
}

test "a save whose size is too small makes a batch fail, and not panic" {
  var shelf = Shelf.new(Options {})
  for key in ["gull", "tern"] { shelf.put(key, "") }
  shelf.save()
  shelf.map = try restored_with(shelf.map, size: 1, options: Options {})
  before = copy shelf.map
  steps = [BatchStep.remove("gull"), BatchStep.remove("tern")]
  expect shelf.batch(steps) fails Refused { id: 0, reason: :foreign }
  expect shelf.pages_for_batch(steps) fails Refused { id: 0, reason: :foreign }
  expect shelf.map == before
}
