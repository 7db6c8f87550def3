// Saves that have been changed, and then given the right checksum.

import codec
import loosepages { Options, PagedMap, Refused, Unreadable }

import ./shelf { Shelf, forged, key_under, page_for, secret }

const prefixes: List<Text> = ["000", "001", "100", "1100", "1101", "111"]

// A map with an empty bucket, an overflow page, a free id and a held one, and its save.
fn sample() -> (Shelf, List<u8>) {
  var shelf = Shelf.new(Options { page_size: page_for(1), max_depth: 3 })
  for bits in prefixes { shelf.put(key_under(bits), "ok") }
  shelf.save()
  for bits in ["000", "01"] { shelf.put(key_under(bits), "no") }
  shelf.remove(key_under("01"))
  saved = shelf.save()
  (shelf, saved)
}

// If this fails, the layout has changed. Keep these bytes for the next test.
test "a save has the bytes that it has had since it gained keyed digests" {
  (shelf, saved) = sample()
  expect codec.hex(saved)
    == "8519248d832f96eef8fcfa839f602ea5d8f40304a8029f601a6c0306030102e002e00202020203030305839730"
      + "c04265e903101828500707070707070707070707070707070786a302674a6877b6925e990fa00808410768e083"
      + "c804c60d5ed1148487abf9ace7bbe6e81bc83a6dffe01f312f3513ce0a0dff02e083c804c60d5ed1148487abf9"
      + "ace7bbe6e81bd87efe33e01fa60a8acbc15731ed03e083c804c60d5ed1148487abf9ace7bbe6e81bc8c126a6e0"
      + "1fe5cc2128ecc4aa1c040483c804c60d5ed1148487abf9ace7bbe6e81b89659288e01f19a2b46f7556070805e0"
      + "83c804c60d5ed1148487abf9ace7bbe6e81baf68d011e01f864054c5b350ee9b06e083c804c60d5ed1148487ab"
      + "f9ace7bbe6e81b8617eda3e01f4b5cca8abc52386d07e0e006410006b32ba23d"
  expect PagedMap.restore(saved) == shelf.map
}

const save_without_digests =
  "8519248d832f96eef8fcfa839f602ea5d8f40304a8029f601a6c0306030102e002e00202020203030305839730"
    + "c04265e903101828500707070707070707070707070707070786a302674a6877b6925e990fa00808410768e083"
    + "c804c60d5ed1148287abe6e81bc83a6dff02e083c804c60d5ed1148287abe6e81bd87efe3303e083c804c60d5e"
    + "d1148287abe6e81bc8c126a6040483c804c60d5ed1148287abe6e81b8965928805e083c804c60d5ed1148287ab"
    + "e6e81baf68d01106e083c804c60d5ed1148287abe6e81b8617eda307e0e0064100063126f9b1"

const save_with_unkeyed_digests =
  "8519248d832f96eef8fcfa839f602ea5d8f40304a8029f601a6c0306030102e002e00202020203030305839730"
    + "c04265e903101828500707070707070707070707070707070786a302674a6877b6925e990fa00808410768e083"
    + "c804c60d5ed1148387abf9ace6e81bc83a6dff1faf096097ea3862a302e083c804c60d5ed1148387abf9ace6e8"
    + "1bd87efe331f455020b9b997f5ec03e083c804c60d5ed1148387abf9ace6e81bc8c126a61f008d5fb5f524fa83"
    + "040483c804c60d5ed1148387abf9ace6e81b896592881f7048ccc4c850381505e083c804c60d5ed1148387abf9"
    + "ace6e81baf68d0111f43f699dd09e715a706e083c804c60d5ed1148387abf9ace6e81b8617eda31fc72bf09954"
    + "c996ff07e0e006410006e6e2ea3f"

// If this fails, users' saves can no longer be read.
test "a save from an earlier release is restored, and its pages can be read and changed" {
  var shelf = sample().0
  saved = try codec.from_hex(each(save_without_digests, save_with_unkeyed_digests))
  map = PagedMap.restore(saved)
  expect map.size == 6 and map.page_ids() == shelf.map.page_ids()
  expect prefixes.all(
    bits => map.pages_for(key_under(bits)) == shelf.map.pages_for(key_under(bits))
  )
  shelf.map = map
  for bits in prefixes {
    key = key_under(bits)
    expect shelf.put(key, "so").previous == (if bits == "000" { "no" } else { "ok" }).bytes

    // Until the last round, this save has pages both with and without keyed digests.
    later = shelf.save()
    expect PagedMap.restore(later) == shelf.map and shelf.get(key) == "so".bytes
  }
}

test "putting one entry of each page again gives an earlier release's save this one's checks" {
  var shelf = sample().0, current = sample().0
  shelf.map =
    PagedMap.restore(try codec.from_hex(each(save_without_digests, save_with_unkeyed_digests)))
  expect save_after_repair(edit shelf) == save_after_repair(edit current)
}

fn save_after_repair(edit shelf: Shelf) -> List<u8> {
  entries = shelf.map.page_ids().map(id => shelf.map.entries_in(id, shelf.pages[id])[0])
  for (key, value) in entries { shelf.put(key, value) }
  shelf.save()
}

test "a save with any one byte changed is refused, or gives no wrong answer from a page" {
  set_time_limit(120s)
  (shelf, saved) = sample()
  keys = prefixes.map(bits => key_under(bits))
  secret_at = try saved.find_bytes(secret)
  for at in 0..saved.size - 4 {
    for byte in 0..256 {
      map = PagedMap.restore(
        forged(saved, (edit body) => body[at] = u8(byte))
      ) catch Unreadable {} {
        continue
      }

      expect map.page_ids() == shelf.map.page_ids() and map.page_count() == 6 and map.size == 6
      for key in keys {
        chain = map.pages_for(key)
        expect secret_at <= at < secret_at + 16 or chain == shelf.map.pages_for(key)

        // Under another secret, the key may fall in the bucket that has no page to check.
        value = shelf.map.get(key, id => shelf.pages[id])
        found = map.get(key, id => shelf.pages[id]) catch Refused { .. } { continue }
        expect found == if chain.is_empty() { none } else { value }
      }
    }
  }
}

test "a save with another secret refuses the pages, and doesn't add a key to them twice" {
  var shelf = Shelf.new(Options {})
  shelf.put("gull", "gray")
  saved = shelf.save()
  secret_at = try saved.find_bytes(secret)
  shelf.map = PagedMap.restore(forged(saved, (edit body) => body[secret_at] = 8))
  expect shelf.get("gull") fails Refused { id: 0, reason: :foreign }
  expect shelf.put("gull", "white") fails Refused { id: 0, reason: :foreign }
  expect shelf.remove("gull") fails Refused { id: 0, reason: :foreign }
}
