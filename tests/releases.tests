// The bytes of pages and saves, in this release and in earlier ones.

import codec
import loosepages { Options, PagedMap }

import ./shelf { Shelf, key_under, page_for }

pub const prefixes: List<Text> = ["000", "001", "100", "1100", "1101", "111"]

// A map with an empty bucket, an overflow page, a free id and a held one, and its save.
pub fn sample() -> (Shelf, List<u8>) {
  var shelf = Shelf.new(Options { page_size: page_for(1), max_depth: 3 })
  for bits in prefixes { shelf.put(key_under(bits), "ok") }
  shelf.save()
  for bits in ["000", "01"] { shelf.put(key_under(bits), "no") }
  shelf.remove(key_under("01"))
  saved = shelf.save()
  (shelf, saved)
}

// If this fails, the hash or the layout has changed, and users' pages can no longer be read.
test "a page has the bytes that it had in the first release" {
  var shelf = Shelf.new(Options { page_size: 40 })
  expect codec.hex(shelf.put("gull", "gray").writes[0].bytes)
    == "87071e3a000000000100000000000000010000001d237df5200000002400000067756c6c67726179"
}

// If this fails, the layout has changed. Keep these bytes for the next test.
test "a save has the bytes that it has had since it gained keyed digests" {
  (shelf, saved) = sample()
  expect codec.hex(saved)
    == "8519248d832f96eef8fcfa839f602ea5d8f40304a8029f601a6c0306030102e002e00202020203030305839730"
      + "c04265e903101828500707070707070707070707070707070786a302674a6877b6925e990fa00808410768e083"
      + "c804c60d5ed1148487abf9ace7bbe6e81bc83a6dffe01f312f3513ce0a0dff02e083c804c60d5ed1148487abf9"
      + "ace7bbe6e81bd87efe33e01fa60a8acbc15731ed03e083c804c60d5ed1148487abf9ace7bbe6e81bc8c126a6e0"
      + "1fe5cc2128ecc4aa1c040483c804c60d5ed1148487abf9ace7bbe6e81b89659288e01f19a2b46f7556070805e0"
      + "83c804c60d5ed1148487abf9ace7bbe6e81baf68d011e01f864054c5b350ee9b06e083c804c60d5ed1148487ab"
      + "f9ace7bbe6e81b8617eda3e01f4b5cca8abc52386d07e0e006410006b32ba23d"
  expect PagedMap.restore(saved) == shelf.map
}

const save_without_digests =
  "8519248d832f96eef8fcfa839f602ea5d8f40304a8029f601a6c0306030102e002e00202020203030305839730"
    + "c04265e903101828500707070707070707070707070707070786a302674a6877b6925e990fa00808410768e083"
    + "c804c60d5ed1148287abe6e81bc83a6dff02e083c804c60d5ed1148287abe6e81bd87efe3303e083c804c60d5e"
    + "d1148287abe6e81bc8c126a6040483c804c60d5ed1148287abe6e81b8965928805e083c804c60d5ed1148287ab"
    + "e6e81baf68d01106e083c804c60d5ed1148287abe6e81b8617eda307e0e0064100063126f9b1"

const save_with_unkeyed_digests =
  "8519248d832f96eef8fcfa839f602ea5d8f40304a8029f601a6c0306030102e002e00202020203030305839730"
    + "c04265e903101828500707070707070707070707070707070786a302674a6877b6925e990fa00808410768e083"
    + "c804c60d5ed1148387abf9ace6e81bc83a6dff1faf096097ea3862a302e083c804c60d5ed1148387abf9ace6e8"
    + "1bd87efe331f455020b9b997f5ec03e083c804c60d5ed1148387abf9ace6e81bc8c126a61f008d5fb5f524fa83"
    + "040483c804c60d5ed1148387abf9ace6e81b896592881f7048ccc4c850381505e083c804c60d5ed1148387abf9"
    + "ace6e81baf68d0111f43f699dd09e715a706e083c804c60d5ed1148387abf9ace6e81b8617eda31fc72bf09954"
    + "c996ff07e0e006410006e6e2ea3f"

// Each earlier release's save of the sample in turn.
pub fn earlier_save() -> List<u8> {
  codec.from_hex(each(save_without_digests, save_with_unkeyed_digests)) else never
}

// If this fails, users' saves can no longer be read.
test "a save from an earlier release is restored, and its pages can be read and changed" {
  var shelf = sample().0
  saved = earlier_save()
  map = PagedMap.restore(saved)
  expect map.size == 6 and map.page_ids() == shelf.map.page_ids()
  expect prefixes.all(
    bits => map.pages_for(key_under(bits)) == shelf.map.pages_for(key_under(bits))
  )
  shelf.map = map
  for bits in prefixes {
    key = key_under(bits)
    expect shelf.put(key, "so").previous == (if bits == "000" { "no" } else { "ok" }).bytes

    // Until the last round, this save has pages both with and without keyed digests.
    later = shelf.save()
    expect PagedMap.restore(later) == shelf.map and shelf.get(key) == "so".bytes
  }
}
