// A store that loses writes, or parts of them, can hand back any mixture of the pages that it was
// given under an id. The map may only accept the last of those pages, whatever the values are.

import crc
import loosepages { Options, PageId, PagedMap, Refused }
import xxh

import ./shelf { Shelf }

// A value may have a checksum of its own, which mustn't cancel out the page's.
type Trailer = nothing | xor | negated_sum | crc32 | crc32c | crc64 | xxh64

fn value_of(byte: u8, trailer: Trailer) -> List<u8> {
  match trailer {
    :nothing => [byte]
    :xor => [byte, byte]
    :negated_sum => [byte, 0 -% byte]
    :crc32 => concat([[byte], crc.crc32(0, [byte]).le_bytes()])
    :crc32c => concat([[byte], crc.crc32c(0, [byte]).le_bytes()])
    :crc64 => concat([[byte], crc.crc64(0, [byte]).le_bytes()])
    :xxh64 => concat([[byte], xxh.xxh64([byte]).le_bytes()])
  }
}

fn check_mixtures(map: PagedMap, id: PageId, current: [u8], earlier: [u8]) {
  for cut in 0..current.size {
    for mixture in [current[..cut] + earlier[cut..], earlier[..cut] + current[cut..]] {
      if mixture == current {
        expect map.entries_in(id, mixture) succeeds
      } else {
        expect map.entries_in(id, mixture) fails Refused { .. }
      }
    }
  }
}

type Step = put(u8, u8) | remove(u8) | save | crash

// The test takes time in proportion to the square of this.
type Steps = List<Step> where it.size <= 32

test "only the page that was last written under an id is accepted" (steps: Steps) {
  trailer = each(Trailer.all)
  var shelf = Shelf.new(Options { page_size: 64 })
  var written = Map<PageId, List<List<u8>>>()
  var saved = shelf.save()
  for step in steps {
    match step {
      :put(key, byte) => for write in shelf.put([key % 4], value_of(byte, trailer)).writes {
        written.get_or_insert(write.id, []).push(write.bytes)
      }
      :remove(key) => for write in shelf.remove([key % 4]).writes {
        written.get_or_insert(write.id, []).push(write.bytes)
      }
      :save => saved = shelf.save()
      :crash => shelf.map = PagedMap.restore(saved)
    }

    for id in shelf.map.page_ids() {
      for earlier in written[id] { check_mixtures(shelf.map, id, shelf.pages[id], earlier) }
    }
  }
}
