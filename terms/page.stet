// What a page's bytes mean. The claims about pages are written in terms of these definitions.

part of page

// An entry, as a claim sees it.
pub spec data Item { hash: u32, key: List<u8>, value: List<u8> }

pub spec fn Entry.item(self) -> Item { Item { hash: @hash, key: @key, value: @value } }

pub spec fn Item.has_key(self, hash: u32, key: [u8]) -> Bool { @hash == hash and @key == key }

// Whether an entry has this key and this value, or if that's none, whether no entry has the key.
pub spec fn is_value_in(items: [Item], hash: u32, key: [u8], value: List<u8>?) -> Bool {
  if value is some(found) {
    items.has(Item { hash, key, value: found })
  } else {
    every item in items { not item.has_key(hash, key) }
  }
}

pub spec fn total_footprint(items: [Item]) -> Int {
  items.sum(item => slot_size + item.key.size + item.value.size)
}

pub spec fn Page.items(self) -> [Item] {
  claim result.size == @count

  first_items(@bytes, @count)
}

// The entries in a page that the caller keeps.
pub spec fn items_in(bytes: [u8]) -> [Item] {
  opaque
  first_items(bytes, word_at(bytes, count_offset))
}

// The pages that the caller keeps.
pub type Store = Map<PageId, List<u8>>

pub spec fn bytes_at(store: Store, id: PageId) -> [u8] { store.get(id) else [] }

// If the page doesn't need writing, then the store has its entries.
pub spec fn Page.is_from(self, store: Store) -> Bool {
  if @stored_as is some(id) { items_in(bytes_at(store, id)) == @items() } else { true }
}

spec fn first_items(bytes: [u8], count: Int) -> [Item] {
  opaque

  claim result.size == max(count, 0)
  claim every index in 0..count { result[index] == item_at(bytes, index) }

  range_list(0, count).map(index => item_at(bytes, index))
}

spec fn item_at(bytes: [u8], index: Int) -> Item {
  Item {
    hash: hash_in_slot(bytes, index),
    key: part_of(bytes, key_of(bytes, index), value_of(bytes, index)),
    value: part_of(bytes, value_of(bytes, index), end_of(bytes, index)),
  }
}

spec fn word_at(bytes: [u8], at: Int) -> u32 {
  if 0 <= at <= bytes.size - 4 { bytes[at..at + 4].load_le32(0) } else { 0 }
}

spec fn part_of(bytes: [u8], start: Int, end: Int) -> [u8] {
  if 0 <= start <= end <= bytes.size { bytes[start..end] } else { [] }
}

spec fn hash_in_slot(bytes: [u8], index: Int) -> u32 {
  word_at(bytes, header_size + index * slot_size)
}

// Where an entry's key starts, where its value starts, and where it ends.
spec fn key_of(bytes: [u8], index: Int) -> Int {
  word_at(bytes, header_size + index * slot_size + 4)
}

spec fn value_of(bytes: [u8], index: Int) -> Int {
  word_at(bytes, header_size + index * slot_size + 8)
}

spec fn end_of(bytes: [u8], index: Int) -> Int {
  if index == 0 { bytes.size } else { key_of(bytes, index - 1) }
}

spec fn is_laid_out(bytes: [u8], count: Int) -> Bool {
  header_size + count * slot_size <= end_of(bytes, count) <= bytes.size
    and every index in 0..count {
      end_of(bytes, count)
        <= key_of(bytes, index)
        <= value_of(bytes, index)
        <= end_of(bytes, index)
        <= bytes.size
    }
}

pub spec fn version_of(bytes: [u8]) -> Int? {
  if bytes.size >= header_size { Int(bytes[..header_size].load_le64(version_offset)) } else { none }
}

// Whether these bytes are a whole page, with this id and this stamp.
pub spec fn is_sealed(bytes: [u8], id: PageId, stamp: Stamp, secret: Secret) -> Bool {
  opaque
  version_of(bytes) == Int(stamp.version)
    and word_at(bytes, 0) == stamp.checksum
    and stamp.checksum == crc.crc32c_of(0, bytes[id_offset..])
    and (stamp.unkeyed_digest is none or stamp.unkeyed_digest == xxh.xxh64_spec(bytes, 0))
    and (stamp.keyed_digest is none
      or stamp.keyed_digest == siphash.siphash_spec(secret[..], bytes, 2, 4))
    and word_at(bytes, id_offset) == id
    and is_laid_out(bytes, word_at(bytes, count_offset))
}

// Whether a slot is one that the earlier bytes had, with its entry moved up by `gap`.
spec fn has_slot(bytes: [u8], index: Int, earlier: [u8], was: Int, gap: Int) -> Bool {
  hash_in_slot(bytes, index) == hash_in_slot(earlier, was)
    and key_of(bytes, index) == key_of(earlier, was) + gap
    and value_of(bytes, index) == value_of(earlier, was) + gap
}
