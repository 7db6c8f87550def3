import ./tests/shelf { secret }

data Sample { hash: u32, key: List<u8>, value: List<u8> }
type Step = add(Sample) | remove(u8)

fn Sample.entry(self) -> Entry { Entry { hash: @hash, key: @key, value: @value } }

test "a page behaves like a list of entries" (steps: List<Step>) {
  var page = Page.new(200), model = List<Sample>()
  for step in steps {
    match step {
      :add(sample) => if sample.entry().footprint() <= page.room() {
        page.add(sample.entry())
        model.push(sample)
      }
      :remove(pick) => if not model.is_empty() {
        page.remove_at(Int(pick) % model.size)
        model.remove(Int(pick) % model.size)
      }
    }

    expect page.count == model.size and page.bytes.size == 200
    expect page.used() == model.sum(sample => 12 + sample.key.size + sample.value.size)
    expect page.bytes[slot_offset(page.count)..page.data_start].all(byte => byte == 0)
    for index, sample in model { expect page.entry_at(index) == sample.entry() }
  }
}

test "keys with the same hash are told apart" {
  var page = Page.new(100)
  page.add(Entry { hash: 7, key: "ab", value: "c" })
  page.add(Entry { hash: 7, key: "a", value: "bc" })
  expect page.find(7, "ab") == 0 and page.find(7, "a") == 1
  expect page.find(7, "abc") is none
}

test "an entry can fill a page to its last byte" {
  var page = Page.new(36)
  page.add(Entry { hash: 1, key: "k", value: "val" })
  expect page.room() == 0 and page.entry_at(0).value == "val".bytes
}

fn sealed(value: Str, id: PageId, version: u64) -> (List<u8>, Stamp) {
  var page = Page.new(64)
  page.add(Entry { hash: 9, key: "key", value })
  page.seal(id, version, secret)
}

test "a sealed page opens with its entries, and needs writing only once it's changed" {
  (bytes, stamp) = sealed("new", 3, 8)
  var page = Page.open(bytes, 64, 3, stamp, secret)
  expect page.count == 1 and page.entry_at(0) == Entry { hash: 9, key: "key", value: "new" }
  expect page.stored_as == 3 and page.room() == 26

  if each(true, false) {
    page.remove_at(0)
  } else {
    page.add(Entry { hash: 1, key: "", value: "" })
  }

  expect page.stored_as is none
}

test "any other page is refused, with the reason" {
  (bytes, stamp) = sealed("new", 3, 8)
  expect Page.open(sealed("new", 3, 7).0, 64, 3, stamp, secret) fails Refused {
    id: 3,
    reason: :outdated,
  }

  expect Page.open(sealed("new", 4, 8).0, 64, 3, stamp, secret) fails Refused {
    id: 3,
    reason: :other_page,
  }

  expect Page.open(sealed("new", 3, 9).0, 64, 3, stamp, secret) fails Refused {
    id: 3,
    reason: :foreign,
  }

  expect Page.open(sealed("odd", 3, 8).0, 64, 3, stamp, secret) fails Refused {
    id: 3,
    reason: :foreign,
  }

  expect Page.open(bytes[..each(0, 63)], 64, 3, stamp, secret) fails Refused {
    id: 3,
    reason: :wrong_size,
  }

  expect "{Refused { id: 3, reason: :outdated }}" == "page 3 was refused, since it's outdated"
}

test "a page with any one bit flipped is refused" {
  (bytes, stamp) = sealed("new", 3, 8)
  for bit in 0..64 * 8 {
    var damaged = copy bytes
    damaged[bit / 8] ^= u8(1) << (bit % 8)
    expect Page.open(damaged, 64, 3, stamp, secret) fails Refused { id: 3, reason: :damaged }
  }
}

test "a page with an impossible slot is refused, even if its checksum is right" {
  var bytes = sealed("new", 3, 8).0
  bytes.store_le32(each(count_offset, 24, 28), each(u32(4), 31, 65, 0xffff_ffff))
  checksum = checksum_of(bytes)
  bytes.store_le32(0, checksum)
  expect Page.open(bytes, 64, 3, Stamp { version: 8, checksum }, secret) fails Refused {
    id: 3,
    reason: :damaged,
  }
}

test "a page that an earlier release wrote is still held to its XXH64" {
  (bytes, stamp) = sealed("new", 3, 8)
  earlier = Stamp { version: 8, checksum: stamp.checksum, unkeyed_digest: xxh.xxh64(bytes) }
  expect Page.open(bytes, 64, 3, earlier, secret) succeeds
  expect Page.open(bytes, 64, 3, Stamp { ..earlier, unkeyed_digest: 0 }, secret) fails Refused {
    id: 3,
    reason: :foreign,
  }
}
