// One page of entries, which is searched and edited in the bytes that the caller keeps.
//
//     header | slot 0 | slot 1 | … zeros … | key 1 | value 1 | key 0 | value 0
//
// A slot is three little-endian u32s: the key's hash, where the key starts, and where its value
// starts. The value ends where the key of the slot before it starts.

must only panic explicitly

part sealing, terms/page, proofs/page

import ./prefix { Prefix }

pub const header_size = 20
pub const slot_size = 12

// The smallest page holds one empty entry, and the largest has offsets that just fit in a slot.
pub type PageSize = Int where header_size + slot_size <= it <= 0xffff_ffff

pub data Entry { hash: u32, key: [u8], value: [u8] }

// How much of a page's capacity the entry takes.
pub fn Entry.footprint(self) -> Int { slot_size + @key.size + @value.size }

pub type Page {
  bytes: List<u8>,
  pub readonly count: Size,
  data_start: Size,
  // The id under which the caller has this very page. It's none once the page needs writing.
  pub readonly stored_as: PageId? = none,
} where slot_offset(count) <= data_start <= bytes.size <= 0xffff_ffff
  // The slots and the entries are inside the page, and don't overlap.
  claim is_laid_out(@bytes, @count) and @data_start == end_of(@bytes, @count)
  claim @bytes.size >= header_size + slot_size

fn slot_offset(index: Size) -> Int { header_size + index * slot_size }

pub fn Page.new(size: PageSize) -> Page {
  claim result.size() == size and result.items() == [] and result.stored_as is none
  claim result.used() == 0

  Page { bytes: List.filled(size, u8(0)), count: 0, data_start: size }
}

pub fn Page.size(self) -> Size { @bytes.size }

// The total footprint of the entries.
pub fn Page.used(self) -> Int {
  claim result == total_footprint(@items())

  proof footprints_add_up(@bytes, @count, @count)
  @bytes.size - header_size - @room()
}

pub fn Page.room(self) -> Int { @data_start - slot_offset(@count) }

pub fn Page.hash_at(self, index: Size) -> u32 {
  require index < @count
  claim result == @items()[index].hash

  @bytes.load_le32(slot_offset(index))
}

inline fn Page.key_start(self, index: Size) -> Int { @bytes.load_le32(slot_offset(index) + 4) }

inline fn Page.value_start(self, index: Size) -> Int { @bytes.load_le32(slot_offset(index) + 8) }

inline fn Page.value_end(self, index: Size) -> Int {
  if index == 0 { @bytes.size } else { @key_start(index - 1) }
}

pub fn Page.entry_at(self, index: Size) -> Entry {
  require index < @count
  claim result.item() == @items()[index]

  Entry {
    hash: @hash_at(index),
    key: @bytes[@key_start(index)..@value_start(index)],
    value: @bytes[@value_start(index)..@value_end(index)],
  }
}

// Returns the index of the entry that has this key.
pub fn Page.find(self, hash: u32, key: [u8]) -> Size? {
  claim if result is some(index) {
    index < @count and @items()[index].has_key(hash, key)
  } else {
    every item in @items() { not item.has_key(hash, key) }
  }

  for index in 0..@count {
    if @hash_at(index) == hash and @entry_at(index).key == key { return index }
  }

  none
}

pub fn Page.get(self, hash: u32, key: [u8]) -> List<u8>? {
  claim is_value_in(@items(), hash, key, result)

  @entry_at(try @find(hash, key)).value
}

pub fn Page.is_within(self, prefix: Prefix) -> Bool {
  claim result == every item in @items() { prefix.covers(item.hash) }

  for index in 0..@count {
    if not prefix.covers(@hash_at(index)) { return false }
  }

  true
}

pub fn Page.add(edit self, entry: Entry) {
  require entry.footprint() <= @room()
  claim @size() == old @size() and @room() == old @room() - entry.footprint()
  claim @items() == old @items() + [entry.item()] and @stored_as is none

  value_start = @data_start - entry.value.size
  key_start = value_start - entry.key.size
  @bytes[key_start..value_start].copy_from(entry.key)
  @bytes[value_start..@data_start].copy_from(entry.value)
  store_slot(edit @bytes, @count, entry.hash, key_start, value_start)
  proof entry_is_added(old @bytes, @bytes, @count)
  prove item_at(@bytes, @count) == entry.item()
  @data_start = key_start
  @count += 1
  @stored_as = none
}

// Closes the gap that the entry leaves, so that a page's room is always in one piece.
pub fn Page.remove_at(edit self, index: Size) {
  require index < @count
  claim @size() == old @size()
  claim @items() == (old @items()).without(index) and @stored_as is none

  start = @key_start(index)
  gap = @value_end(index) - start
  spec before = @bytes
  @bytes.copy_items(@data_start, @data_start + gap, start - @data_start)
  spec moved = @bytes
  for later in index + 1..@count {
    // The loop only rewrites slots, and leaves the entries where they've been moved to.
    invariant @bytes.size == before.size and @bytes[@data_start..] == moved[@data_start..]
    invariant every at in 0..@count {
      if index <= at < later - 1 {
        has_slot(@bytes, at, before, at + 1, gap)
      } else {
        has_slot(@bytes, at, before, at, 0)
      }
    }

    (hash, key_start, value_start) = load_slot(@bytes, later)
    store_slot(edit @bytes, later - 1, hash, key_start + gap, value_start + gap)
  }

  // Nothing of a removed entry may be left in the page that's written next.
  spec shifted = @bytes
  @bytes[@data_start..@data_start + gap].fill(0)
  prove every at in 0..@count { has_slot(@bytes, at, shifted, at, 0) }
  store_slot(edit @bytes, @count - 1, 0, 0, 0)
  proof gap_is_closed(before, @bytes, @count, index)
  @count -= 1
  @data_start += gap
  @stored_as = none
}

inline fn load_slot(bytes: [u8], index: Size) -> (u32, Int, Int) {
  at = slot_offset(index)
  (bytes.load_le32(at), bytes.load_le32(at + 4), bytes.load_le32(at + 8))
}

fn store_slot(edit bytes: [u8], index: Size, hash: u32, key_start: Int, value_start: Int) {
  require slot_offset(index) + slot_size <= bytes.size
  require 0 <= key_start <= value_start <= 0xffff_ffff
  claim hash_in_slot(bytes, index) == hash
  claim key_of(bytes, index) == key_start and value_of(bytes, index) == value_start
  claim every other: Size {
    other == index or has_slot(bytes, other, old bytes, other, 0)
  }

  claim bytes[slot_offset(index) + slot_size..] == (old bytes)[slot_offset(index) + slot_size..]

  bytes.store_le32(slot_offset(index), hash)
  bytes.store_le32(slot_offset(index) + 4, u32(key_start))
  bytes.store_le32(slot_offset(index) + 8, u32(value_start))
}

pub fn Page.add_all(edit self, other: Page) {
  require other.used() <= @room()
  claim @size() == old @size() and @items() == old @items() + other.items()
  claim other.count == 0 or @stored_as is none

  for index in 0..other.count {
    invariant @items() == old @items() + other.items()[..index] and @size() == old @size()
    invariant @room() >= total_footprint(other.items()[index..])

    @add(other.entry_at(index))
  }
}

// Returns a page of the entries that have other keys than these. If they all do, that page is this
// one, and so it needn't be written again.
pub fn Page.without(self, keys: Set<[u8]>) -> Page {
  claim result.size() == @size()
  claim result.items() == @items().filter(item => not keys.has(item.key))
  claim result.stored_as is none or result == self

  var rest = Page.new(@size())
  for index in 0..@count {
    invariant rest.items() == @items()[..index].filter(item => not keys.has(item.key))
    invariant rest.size() == @size() and rest.used() <= total_footprint(@items()[..index])

    entry = @entry_at(index)
    prove total_footprint(@items()[..index]) + entry.footprint() <= @used() by {
      prove @items() == @items()[..index] + [entry.item()] + @items()[index + 1..]
    }

    if not keys.has(entry.key) { rest.add(entry) }
  }

  if rest.count == @count { self } else { rest }
}

// Returns a page of the entries that the prefix covers, and a page of the rest. If they all go one
// way, that page is this one, and so it needn't be written again.
pub fn Page.split(take self, prefix: Prefix) -> (Page, Page) {
  claim result.0.size() == old @size() and result.1.size() == old @size()
  claim result.0.items() == (old @items()).filter(item => prefix.covers(item.hash))
  claim result.1.items() == (old @items()).filter(item => not prefix.covers(item.hash))
  claim result.0.stored_as is none or result.0 == old self
  claim result.1.stored_as is none or result.1 == old self
  claim result.0.stored_as is none or result.1.stored_as is none

  var inside = Page.new(@size()), outside = Page.new(@size())
  for index in 0..@count {
    invariant inside.items() == @items()[..index].filter(item => prefix.covers(item.hash))
    invariant outside.items() == @items()[..index].filter(item => not prefix.covers(item.hash))
    invariant inside.size() == @size() and outside.size() == @size()
    invariant inside.used() + outside.used() == total_footprint(@items()[..index])

    entry = @entry_at(index)
    prove total_footprint(@items()[..index]) + entry.footprint() <= @used() by {
      prove @items() == @items()[..index] + [entry.item()] + @items()[index + 1..]
    }

    if prefix.covers(entry.hash) { inside.add(entry) } else { outside.add(entry) }
  }

  if outside.count == 0 { return (self, outside) }
  if inside.count == 0 { return (inside, self) }
  (inside, outside)
}
