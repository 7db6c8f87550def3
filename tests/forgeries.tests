// Saves that have been changed, and then given the right checksum.

import loosepages { Options, PagedMap, Refused, Unreadable }

import ./releases { prefixes, sample }
import ./shelf { Shelf, forged, key_under, secret }

test "a save with any one byte changed is refused, or gives no wrong answer from a page" {
  set_time_limit(120s)
  (shelf, saved) = sample()
  keys = prefixes.map(bits => key_under(bits))
  secret_at = try saved.find_bytes(secret)
  for at in 0..saved.size - 4 {
    for byte in 0..256 {
      map = PagedMap.restore(
        forged(saved, (edit body) => body[at] = u8(byte))
      ) catch Unreadable {} {
        continue
      }

      expect map.page_ids() == shelf.map.page_ids() and map.page_count() == 6 and map.size == 6
      for key in keys {
        chain = map.pages_for(key)
        expect secret_at <= at < secret_at + 16 or chain == shelf.map.pages_for(key)

        // Under another secret, the key may fall in the bucket that has no page to check.
        value = shelf.map.get(key, id => shelf.pages[id])
        found = map.get(key, id => shelf.pages[id]) catch Refused { .. } { continue }
        expect found == if chain.is_empty() { none } else { value }
      }
    }
  }
}

test "a save with another secret refuses the pages, and doesn't add a key to them twice" {
  var shelf = Shelf.new(Options {})
  shelf.put("gull", "gray")
  saved = shelf.save()
  secret_at = try saved.find_bytes(secret)
  shelf.map = PagedMap.restore(forged(saved, (edit body) => body[secret_at] = 8))
  expect shelf.get("gull") fails Refused { id: 0, reason: :foreign }
  expect shelf.put("gull", "white") fails Refused { id: 0, reason: :foreign }
  expect shelf.remove("gull") fails Refused { id: 0, reason: :foreign }
}
