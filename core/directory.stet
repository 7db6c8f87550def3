// Maps the leading bits of a hash to the first page of a chain.
//
// The hashes are divided among buckets, each of which is named by its prefix. There's a slot for
// every value of the first `depth` bits, so a bucket with a shorter prefix has a run of equal
// slots.

import bytes { Bytes }

import ./page { PageId }
import ./prefix { Depth, Prefix, leading_bits }

// A bucket with no entries has no page. The depth is that of its prefix.
data Slot { first_page: PageId?, depth: u8 } where depth <= prefix.hash_bits

pub type Directory {
  pub readonly depth: Depth,
  slots: List<Slot>,
  // How many buckets use all the directory's bits. While there are none, it can be halved.
  deepest_count: Size,
} where slots.size == 1 << depth
  // Nothing but a split makes it larger.
  claim every pub method except [split] { @depth <= old @depth }

// A directory's fields as they're saved. Nothing is known about those that are read back.
pub type SavedDirectory { depth: Depth, slots: List<Slot>, deepest_count: Size }

pub SavedDirectory is Bytes

pub fn Directory.new() -> Directory {
  Directory { depth: 0, slots: [Slot { first_page: none, depth: 0 }], deepest_count: 1 }
}

pub fn Directory.saved(self) -> SavedDirectory {
  SavedDirectory { depth: @depth, slots: @slots, deepest_count: @deepest_count }
}

// Returns none if no directory could have had these fields.
pub fn Directory.restore(take saved: SavedDirectory) -> Directory? {
  SavedDirectory { depth, slots, deepest_count } = take saved
  if slots.size != 1 << depth or not has_whole_buckets(slots, depth) { return none }
  if deepest_count != slots.count(slot => slot.depth == depth) { return none }
  Directory { depth, slots, deepest_count }
}

// Whether each slot is repeated across all of its prefix.
fn has_whole_buckets(slots: [Slot], depth: Depth) -> Bool {
  require slots.size == 1 << depth

  var start = 0
  while start < prefix.hash_count {
    slot = slots[leading_bits(u32(start), depth)]
    bucket = Prefix.of_hash(u32(start), slot.depth)
    if slot.depth > depth or bucket.start() != start { return false }
    spare_bits = depth - bucket.depth
    run = slots[bucket.bits << spare_bits..(bucket.bits + 1) << spare_bits]
    if run.any(other => other != slot) { return false }
    start = bucket.end()
  }

  true
}

pub fn Directory.bucket_of(self, hash: u32) -> Prefix {
  Prefix.of_hash(hash, @slots[leading_bits(hash, @depth)].depth)
}

// The first page of the bucket that the hash is in.
pub fn Directory.page_for(self, hash: u32) -> PageId? {
  @slots[leading_bits(hash, @depth)].first_page
}

pub fn Directory.first_page(self, bucket: Prefix) -> PageId? { @slot_of(bucket).first_page }

// Returns the bucket that this one could merge with, unless that has been split further.
pub fn Directory.sibling_of(self, bucket: Prefix) -> Prefix? {
  if bucket.depth == 0 { return none }
  sibling = bucket.sibling()
  if @slot_of(sibling).depth == sibling.depth { sibling } else { none }
}

fn Directory.slot_of(self, bucket: Prefix) -> Slot {
  @slots[bucket.bits << (@depth - bucket.depth)]
}

// Makes this prefix a bucket, in place of any buckets inside it, and gives it a first page.
pub fn Directory.assign(edit self, bucket: Prefix, first_page: PageId?) {
  require bucket.depth <= @depth
  claim @depth == old @depth
  claim every hash: u32 {
    @page_for(hash) == if bucket.covers(hash) { first_page } else { (old self).page_for(hash) }
  }

  spare_bits = @depth - bucket.depth
  for index in bucket.bits << spare_bits..(bucket.bits + 1) << spare_bits {
    invariant every at, slot in @slots {
      slot.first_page
        == if bucket.bits << spare_bits <= at < index {
          first_page
        } else {
          (old @slots)[at].first_page
        }
    }

    if @slots[index].depth == @depth { @deepest_count -= 1 }
    if bucket.depth == @depth { @deepest_count += 1 }
    @slots[index] = Slot { first_page, depth: u8(bucket.depth) }
  }

  prove every hash: u32 {
    bucket.covers(hash)
      == (bucket.bits << spare_bits <= leading_bits(hash, @depth) < (bucket.bits + 1) << spare_bits)
  } by {
    prefix.covers_a_run(bucket, hash, @depth)
  }
}

// Replaces a bucket with its two halves, which have no pages yet.
pub fn Directory.split(edit self, bucket: Prefix) {
  require bucket.depth <= @depth, bucket.depth < prefix.hash_bits
  claim @depth == if bucket.depth == old @depth { old @depth + 1 } else { old @depth }
  claim every hash: u32 {
    bucket.covers(hash) or @page_for(hash) == (old self).page_for(hash)
  }

  if bucket.depth == @depth { @double() }
  (low, high) = bucket.halves()
  @assign(low, none)
  @assign(high, none)
}

// Merges a bucket with its sibling for as long as one of them is empty. That changes no page.
pub fn Directory.merge_empty(edit self, start: Prefix) {
  var bucket = start
  while @sibling_of(bucket) is some(sibling) {
    decreases bucket.depth

    (own, other) = (@first_page(bucket), @first_page(sibling))
    if own is not none and other is not none { return }
    bucket = bucket.parent()
    @assign(bucket, own else other)
  }
}

// Gives up the bits that no bucket uses, but stops at `depth`.
pub fn Directory.shrink_toward(edit self, depth: Size) {
  while @depth > depth and @deepest_count == 0 { @halve() }
}

fn Directory.double(edit self) {
  claim @depth == old @depth + 1
  claim every hash: u32 { @page_for(hash) == (old self).page_for(hash) }

  slots = List.filled_by(@slots.size * 2, index => @slots[index / 2])
  self = Directory { depth: @depth + 1, slots, deepest_count: 0 }
}

fn Directory.halve(edit self) {
  depth = @depth - 1
  slots = List.filled_by(@slots.size / 2, index => @slots[index * 2])
  self = Directory { depth, deepest_count: slots.count(slot => slot.depth == depth), slots }
}
