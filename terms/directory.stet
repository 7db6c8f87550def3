// The claims about a directory are written in terms of these definitions.

part of directory

pub spec fn Directory.is_bucket(self, bucket: Prefix) -> Bool {
  bucket.depth <= @depth and every hash: u32 {
    if bucket.covers(hash) {
      @bucket_of(hash) == bucket and @page_for(hash) == @page_for(u32(bucket.start()))
    }
  }
}

pub spec fn Directory.is_empty_bucket(self, bucket: Prefix) -> Bool {
  bucket.depth <= @depth and every hash: u32 {
    if bucket.covers(hash) { @bucket_of(hash) == bucket and @page_for(hash) is none }
  }
}

// Whether this prefix is made of whole buckets, and isn't just a part of one.
pub spec fn Directory.is_aligned(self, bucket: Prefix) -> Bool {
  bucket.depth <= @depth and every hash: u32 {
    if bucket.covers(hash) { @bucket_of(hash).depth >= bucket.depth }
  }
}

pub spec fn Directory.is_same_at(self, hash: u32, earlier: Directory) -> Bool {
  @bucket_of(hash) == earlier.bucket_of(hash) and @page_for(hash) == earlier.page_for(hash)
}

pub spec fn Directory.is_same_outside(self, bucket: Prefix, earlier: Directory) -> Bool {
  every hash: u32 { bucket.covers(hash) or @is_same_at(hash, earlier) }
}

pub spec fn Directory.is_like(self, earlier: Directory) -> Bool {
  every hash: u32 { @is_same_at(hash, earlier) }
}

// Buckets have only grown, and only over hashes that had no page.
pub spec fn Directory.has_merged_empty(self, earlier: Directory) -> Bool {
  every hash: u32 {
    @bucket_of(hash).depth <= earlier.bucket_of(hash).depth
      and if earlier.page_for(hash) is none and @page_for(hash) is not none {
        any other: u32 {
          @bucket_of(hash).covers(other) and earlier.page_for(other) is not none
        }
      } else {
        @page_for(hash) == earlier.page_for(hash)
      }
  }
}

// A bucket has only changed if it was at least as wide as one of these prefixes, and either had no
// pages or is under one of them.
pub spec fn Directory.has_only_widened(self, starts: [Prefix], earlier: Directory) -> Bool {
  every hash: u32 {
    @is_same_at(hash, earlier) or any start in starts {
      earlier.bucket_of(hash).depth <= start.depth
        and (earlier.page_for(hash) is none or start.covers(hash))
    }
  }
}

spec fn slot_in(slots: [Slot], depth: Depth, hash: u32) -> Slot {
  slots.get(leading_bits(hash, depth)) else empty_slot
}

spec fn bucket_in(slots: [Slot], depth: Depth, hash: u32) -> Prefix {
  Prefix.of_hash(hash, slot_in(slots, depth, hash).depth)
}

// Every hash in this one's bucket has the same slot.
spec fn is_whole(slots: [Slot], depth: Depth, hash: u32) -> Bool {
  slot_in(slots, depth, hash).depth <= depth and every other: u32 {
    if bucket_in(slots, depth, hash).covers(other) {
      slot_in(slots, depth, other) == slot_in(slots, depth, hash)
    }
  }
}

spec fn are_whole_buckets(slots: [Slot], depth: Depth) -> Bool {
  every hash: u32 { is_whole(slots, depth, hash) }
}

spec fn deepest_in(heads: [Slot?], depth: Depth) -> Int {
  heads.count(head => head is some(slot) and slot.depth == depth)
}

// What the slots would be if each head were repeated up to the next.
spec fn spread(heads: [Slot?]) -> [Slot] {
  opaque

  claim result.size == heads.size
  claim every index, slot in result {
    slot == (heads[index] else if index > 0 { result[index - 1] } else { empty_slot })
  }

  if heads.size == 0 { return [] }
  before = spread(heads[..heads.size - 1])
  before + [heads[heads.size - 1] else before.last() else empty_slot]
}

// The slots are whole buckets, and the heads have just the first slot of each.
spec fn are_heads_of(heads: [Slot?], slots: [Slot], depth: Depth) -> Bool {
  heads.size == slots.size == 1 << depth
    and are_whole_buckets(slots, depth)
    and every hash: u32 { has_head(heads, slots, depth, hash) }
}

spec fn has_head(heads: [Slot?], slots: [Slot], depth: Depth, hash: u32) -> Bool {
  opaque
  index = leading_bits(hash, depth)
  slot = slot_in(slots, depth, hash)
  slot.depth <= depth
    and index < heads.size
    and heads[index]
      == if index == bucket_in(slots, depth, hash).run_at(depth).0 { some(slot) } else { none }
}

spec fn are_heads(heads: [Slot?], depth: Depth) -> Bool {
  are_heads_of(heads, spread(heads), depth)
}

spec fn slot_of(heads: [Slot?], depth: Depth, hash: u32) -> Slot {
  slot_in(spread(heads), depth, hash)
}
