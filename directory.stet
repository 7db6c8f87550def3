// Maps the leading bits of a hash to the first page of a chain.
//
// The hashes are divided among buckets, each of which is named by its prefix. There's a slot for
// every value of the first `depth` bits, so a bucket with a shorter prefix has a run of slots. That
// can be millions long, so only its first slot, the head, is filled in. Then no change to a bucket
// takes time by the length of its run.

must only panic explicitly

part terms/directory, proofs/directory

import bytes { Bytes }

import ./page { PageId }
import ./prefix { Depth, Prefix, leading_bits }

// A bucket with no entries has no page. The depth is that of its prefix.
data Slot { first_page: PageId?, depth: u8 } where depth <= prefix.hash_bits

const empty_slot = Slot { first_page: none, depth: 0 }

pub type Directory {
  pub readonly depth: Depth,
  heads: List<Slot?>,
  // How many buckets use all the directory's bits. While there are none, it can be halved.
  deepest_count: Size,
} where heads.size == 1 << depth
  claim are_heads(@heads, @depth)
  claim @deepest_count == deepest_in(@heads, @depth)
  // Nothing but a split makes it larger.
  claim every pub method except [split] { @depth <= old @depth }

// A directory as it's saved, with each head repeated across its run. Nothing is known about one
// that's read back.
pub type SavedDirectory { depth: Depth, slots: List<Slot>, deepest_count: Size }

pub SavedDirectory is Bytes

pub fn Directory.new() -> Directory {
  claim result.depth == 0 and every hash: u32 { result.page_for(hash) is none }

  Directory { depth: 0, heads: [empty_slot], deepest_count: 1 }
}

pub fn Directory.saved(self) -> SavedDirectory {
  claim result.depth == @depth and result.deepest_count == @deepest_count
  claim result.slots == spread(@heads)

  var slots = List<Slot>(), slot = empty_slot
  for index, head in @heads {
    invariant slots == spread(@heads)[..index] and slot == (slots.last() else empty_slot)

    slot = head else slot
    slots.push(slot)
  }

  SavedDirectory { depth: @depth, slots, deepest_count: @deepest_count }
}

// Returns none if no directory could have had these fields.
pub fn Directory.restore(take saved: SavedDirectory) -> Directory? {
  claim every directory: Directory { (result == directory) == (directory.saved() == old saved) }

  SavedDirectory { depth, slots, deepest_count } = take saved
  if slots.size != 1 << depth or not has_whole_buckets(slots, depth) { return none }
  heads = List.filled_by(slots.size, index => head_at(slots, depth, index))
  proof heads_are_picked(heads, slots, depth)
  if deepest_count != count_deepest(heads, depth) { return none }
  Directory { depth, heads, deepest_count }
}

// The slot, if it's the first of its run.
fn head_at(slots: [Slot], depth: Depth, index: Size) -> Slot? {
  require index < slots.size

  slot = slots[index]
  if slot.depth <= depth and index % (1 << (depth - slot.depth)) == 0 { slot } else { none }
}

fn count_deepest(heads: [Slot?], depth: Depth) -> Size {
  claim result == deepest_in(heads, depth)

  heads.count(head => head is some(slot) and slot.depth == depth)
}

// Whether each slot is repeated across all of its prefix.
fn has_whole_buckets(slots: [Slot], depth: Depth) -> Bool {
  require slots.size == 1 << depth
  claim result == are_whole_buckets(slots, depth)

  var start = 0
  while start < prefix.hash_count {
    invariant every hash: u32 {
      if hash < start {
        is_whole(slots, depth, hash) and bucket_in(slots, depth, hash).end() <= start
      }
    }

    decreases prefix.hash_count - start

    slot = slots[leading_bits(u32(start), depth)]
    bucket = Prefix.of_hash(u32(start), slot.depth)
    proof starts_a_bucket(slots, depth, u32(start))
    if slot.depth > depth or bucket.start() != start { return false }
    (first, end) = bucket.run_at(depth)
    proof run_is_whole(slots, depth, u32(start))
    if slots[first..end].any(other => other != slot) { return false }
    start = bucket.end()
  }

  true
}

// Tries the start of each of the hash's prefixes, from the longest. The first head is its bucket's.
fn Directory.slot_for(self, hash: u32) -> Slot {
  claim result == slot_of(@heads, @depth, hash)

  for spare_bits in 0..@depth {
    // The prefix is still inside the bucket, so no other bucket's head can be found.
    invariant slot_of(@heads, @depth, hash).depth <= @depth - spare_bits

    proof nearest_head(@heads, @depth, hash, @depth - spare_bits)
    (first, _) = Prefix.of_hash(hash, @depth - spare_bits).run_at(@depth)
    if @heads[first] is some(slot) { return slot }
  }

  @heads[0] else never
}

pub fn Directory.bucket_of(self, hash: u32) -> Prefix {
  claim result.covers(hash) and result.depth <= @depth

  Prefix.of_hash(hash, @slot_for(hash).depth)
}

// The first page of the bucket that the hash is in.
pub fn Directory.page_for(self, hash: u32) -> PageId? { @slot_for(hash).first_page }

pub fn Directory.first_page(self, bucket: Prefix) -> PageId? {
  claim bucket.covers(u32(bucket.start())) and result == @page_for(u32(bucket.start()))

  @page_for(u32(bucket.start()))
}

// Returns the bucket that this one could merge with, unless that has been split further.
internal fn Directory.sibling_of(self, bucket: Prefix) -> Prefix? {
  proved require @is_aligned(bucket)
  claim if result is some(sibling) {
    bucket.depth > 0
      and sibling == bucket.sibling()
      and @is_bucket(sibling)
      and @is_aligned(bucket.parent())
  }

  if bucket.depth == 0 { return none }
  sibling = bucket.sibling()
  proof bucket_is_whole(self, u32(sibling.start()))
  if @bucket_of(u32(sibling.start())) == sibling { sibling } else { none }
}

// Makes this prefix a bucket, in place of any buckets inside it, and gives it a first page.
internal fn Directory.assign(edit self, bucket: Prefix, first_page: PageId?) {
  require bucket.depth <= @depth
  proved require @is_aligned(bucket)
  claim @depth == old @depth and @is_same_outside(bucket, old self)
  claim every hash: u32 {
    if bucket.covers(hash) { @bucket_of(hash) == bucket and @page_for(hash) == first_page }
  }

  // This steps from head to head, so it takes time by the buckets that it replaces.
  (first, end) = bucket.run_at(@depth)
  var index = first
  proof run_starts_with_head(@heads, @depth, bucket)
  while index < end {
    invariant first <= index <= end and (index == end or (old @heads)[index] is not none)
    invariant @heads.size == old @heads.size and every at, head in @heads {
      head == if first <= at < index { none } else { (old @heads)[at] }
    }

    decreases end - index

    proof next_head(old @heads, @depth, bucket, index)
    head = @heads[index] else never
    set_head(edit @heads, edit @deepest_count, @depth, index, none)
    index += 1 << (@depth - head.depth)
  }

  head = Slot { first_page, depth: u8(bucket.depth) }
  set_head(edit @heads, edit @deepest_count, @depth, first, head)
  proof run_is_assigned(old @heads, @heads, @depth, bucket, head)
}

// Keeps the count in step with the heads.
fn set_head(edit heads: [Slot?], edit deepest_count: Size, depth: Depth, index: Size, head: Slot?) {
  require index < heads.size
  proved require deepest_count == deepest_in(heads, depth)
  claim deepest_count == deepest_in(heads, depth) and heads == (old heads).with_item_at(index, head)

  if heads[index]?.depth == depth { deepest_count -= 1 }
  if head?.depth == depth { deepest_count += 1 }
  heads[index] = head
}

// Replaces a bucket with its two halves, which have no pages yet.
internal fn Directory.split(edit self, bucket: Prefix) {
  require bucket.depth <= @depth, bucket.depth < prefix.hash_bits
  proved require @is_bucket(bucket)
  claim @depth == if bucket.depth == old @depth { old @depth + 1 } else { old @depth }
  claim @is_same_outside(bucket, old self)
  claim @is_empty_bucket(bucket.halves().0) and @is_empty_bucket(bucket.halves().1)

  if bucket.depth == @depth { @double() }
  spec before = @heads
  (low, high) = bucket.halves()
  head = Slot { first_page: none, depth: u8(low.depth) }
  set_head(edit @heads, edit @deepest_count, @depth, low.run_at(@depth).0, head)
  set_head(edit @heads, edit @deepest_count, @depth, high.run_at(@depth).0, head)
  proof run_is_split(before, @heads, @depth, bucket, head)
}

// Merges a bucket with its sibling for as long as that's empty, which changes no page. A sibling
// that has pages is never given the bucket's range, since they may be damaged and would block its
// keys.
internal fn Directory.merge_empty(edit self, start: Prefix) {
  proved require @is_bucket(start)
  claim @has_merged_empty(old self) and @has_only_widened([start], old self)

  var bucket = start
  while bucket.depth > 0 and @first_page(bucket.sibling()) is none {
    invariant @is_bucket(bucket) and @has_merged_empty(old self) and @depth == old @depth
    invariant every hash: u32 {
      if bucket.covers(hash) {
        (old self).bucket_of(hash).depth <= start.depth
          and (start.covers(hash) or (old self).page_for(hash) is none)
      } else {
        @is_same_at(hash, old self)
      }
    }

    decreases bucket.depth

    if @sibling_of(bucket) is none { return }  // The sibling is split further.
    first_page = @first_page(bucket)
    bucket = bucket.parent()
    @assign(bucket, first_page)
  }
}

// Does the same for each of these prefixes that's still a bucket. The empty ones go first, so that
// the rest find their siblings already joined.
pub fn Directory.merge_all_empty(edit self, take starts: List<Prefix>) {
  claim @has_merged_empty(old self) and @has_only_widened(old starts, old self)

  starts.sort_by(start => @first_page(start) is not none)
  for start in starts {
    // Two merges with empty buckets are one such merge, as `merges_add_up` shows.
    invariant @has_merged_empty(old self) and @depth == old @depth

    if @bucket_of(u32(start.start())) != start { continue }
    spec earlier = self
    proof bucket_is_whole(self, u32(start.start()))
    @merge_empty(start)
    proof merges_add_up(old self, earlier, self)
  }
}

// Gives up the bits that no bucket uses, but stops at `depth`.
pub fn Directory.shrink_toward(edit self, depth: Size) {
  claim @is_like(old self)

  while @depth > depth and @deepest_count == 0 {
    decreases @depth

    @halve()
  }
}

fn Directory.double(edit self) {
  require @depth < prefix.hash_bits
  claim @depth == old @depth + 1 and @is_like(old self)

  heads =
    List.filled_by(@heads.size * 2, index => if index % 2 == 0 { @heads[index / 2] } else { none })
  proof doubling_keeps_slots(@heads, heads, @depth)
  self = Directory { depth: @depth + 1, heads, deepest_count: 0 }
}

fn Directory.halve(edit self) {
  require @depth > 0, @deepest_count == 0
  claim @depth == old @depth - 1 and @is_like(old self)

  depth = @depth - 1
  heads = List.filled_by(@heads.size / 2, index => @heads[index * 2])
  proof halving_keeps_slots(@heads, heads, @depth)
  self = Directory { depth, deepest_count: count_deepest(heads, depth), heads }
}
