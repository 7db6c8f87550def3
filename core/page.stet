// One page of entries, which is searched and edited in the bytes that the caller keeps.
//
//     header | slot 0 | slot 1 | … zeros … | key 1 | value 1 | key 0 | value 0
//
// A slot is three little-endian u32s: the key's hash, where the key starts, and where its value
// starts. The value ends where the key of the slot before it starts.

part sealing

import ./prefix { Prefix }

pub const header_size = 20
pub const slot_size = 12

// The smallest page holds one empty entry, and the largest has offsets that just fit in a slot.
pub type PageSize = Int where header_size + slot_size <= it <= 0xffff_ffff

pub data Entry { hash: u32, key: [u8], value: [u8] }

// How much of a page's capacity the entry takes.
pub fn Entry.footprint(self) -> Int { slot_size + @key.size + @value.size }

pub type Page {
  bytes: List<u8>,
  pub readonly count: Size,
  data_start: Size,
  // The id under which the caller has this very page. It's none once the page needs writing.
  pub readonly stored_as: PageId? = none,
} where slot_offset(count) <= data_start <= bytes.size <= 0xffff_ffff

fn slot_offset(index: Size) -> Int { header_size + index * slot_size }

pub fn Page.new(size: PageSize) -> Page {
  Page { bytes: List.filled(size, u8(0)), count: 0, data_start: size }
}

pub fn Page.size(self) -> Size { @bytes.size }

// The total footprint of the entries.
pub fn Page.used(self) -> Int { @bytes.size - header_size - @room() }

pub fn Page.room(self) -> Int { @data_start - slot_offset(@count) }

pub fn Page.hash_at(self, index: Size) -> u32 { @bytes.load_le32(slot_offset(index)) }

fn Page.key_start(self, index: Size) -> Int { @bytes.load_le32(slot_offset(index) + 4) }

fn Page.value_start(self, index: Size) -> Int { @bytes.load_le32(slot_offset(index) + 8) }

fn Page.value_end(self, index: Size) -> Int {
  if index == 0 { @bytes.size } else { @key_start(index - 1) }
}

pub fn Page.entry_at(self, index: Size) -> Entry {
  require index < @count

  Entry {
    hash: @hash_at(index),
    key: @bytes[@key_start(index)..@value_start(index)],
    value: @bytes[@value_start(index)..@value_end(index)],
  }
}

// Returns the index of the entry that has this key.
pub fn Page.find(self, hash: u32, key: [u8]) -> Size? {
  for index in 0..@count {
    if @hash_at(index) == hash and @entry_at(index).key == key { return index }
  }

  none
}

pub fn Page.add(edit self, entry: Entry) {
  require entry.footprint() <= @room()
  claim @size() == old @size() and @room() == old @room() - entry.footprint()

  value_start = @data_start - entry.value.size
  key_start = value_start - entry.key.size
  @bytes[key_start..value_start].copy_from(entry.key)
  @bytes[value_start..@data_start].copy_from(entry.value)
  store_slot(edit @bytes, @count, entry.hash, key_start, value_start)
  @data_start = key_start
  @count += 1
  @stored_as = none
}

// Closes the gap that the entry leaves, so that a page's room is always in one piece.
pub fn Page.remove_at(edit self, index: Size) {
  require index < @count
  claim @size() == old @size()

  start = @key_start(index)
  gap = @value_end(index) - start
  @bytes.copy_items(@data_start, @data_start + gap, start - @data_start)
  for later in index + 1..@count {
    (key_start, value_start) = (@key_start(later) + gap, @value_start(later) + gap)
    store_slot(edit @bytes, later - 1, @hash_at(later), key_start, value_start)
  }

  // Nothing of a removed entry may be left in the page that's written next.
  @bytes[@data_start..@data_start + gap].fill(0)
  store_slot(edit @bytes, @count - 1, 0, 0, 0)
  @count -= 1
  @data_start += gap
  @stored_as = none
}

fn store_slot(edit bytes: [u8], index: Size, hash: u32, key_start: Int, value_start: Int) {
  bytes.store_le32(slot_offset(index), hash)
  bytes.store_le32(slot_offset(index) + 4, u32(key_start))
  bytes.store_le32(slot_offset(index) + 8, u32(value_start))
}

pub fn Page.add_all(edit self, other: Page) {
  require other.used() <= @room()
  claim @size() == old @size()

  for index in 0..other.count { @add(other.entry_at(index)) }
}

// Returns a page of the entries that the prefix covers, and a page of the rest. If they all go one
// way, that page is this one, and so it needn't be written again.
pub fn Page.split(take self, prefix: Prefix) -> (Page, Page) {
  claim result.0.size() == old @size() and result.1.size() == old @size()

  var inside = Page.new(@size()), outside = Page.new(@size())
  for index in 0..@count {
    entry = @entry_at(index)
    if prefix.covers(entry.hash) { inside.add(entry) } else { outside.add(entry) }
  }

  if outside.count == 0 { return (self, outside) }
  if inside.count == 0 { return (inside, self) }
  (inside, outside)
}
