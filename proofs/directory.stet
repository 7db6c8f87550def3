// Lemmas about the directory's slots.

part of directory

// The hashes of a bucket are just those that its prefix covers, and they all have the same page.
pub proof fn bucket_is_whole(directory: Directory, hash: u32) {
  claim directory.is_bucket(directory.bucket_of(hash))

  prove is_whole(directory.slots, directory.depth, hash)
}

// Each slot is that of some hash.
spec fn hash_for(index: Int, depth: Depth) -> u32 {
  opaque

  require 0 <= index < 1 << depth
  claim leading_bits(result, depth) == index

  u32(index << (prefix.hash_bits - depth))
}

proof fn starts_a_bucket(slots: [Slot], depth: Depth, start: u32) {
  require every hash: u32 {
    if hash < start { bucket_in(slots, depth, hash).end() <= start }
  }

  spec bucket = bucket_in(slots, depth, start)
  claim if is_whole(slots, depth, start) { bucket.start() == start }

  prove bucket.start() <= start < bucket.end()
}

proof fn run_is_whole(slots: [Slot], depth: Depth, hash: u32) {
  require slots.size == 1 << depth, slot_in(slots, depth, hash).depth <= depth

  spec run = bucket_in(slots, depth, hash).run_at(depth)
  claim is_whole(slots, depth, hash)
    == every index in run.0..run.1 { slots[index] == slot_in(slots, depth, hash) }

  prove every index in run.0..run.1 {
    slots[index] == slot_in(slots, depth, hash_for(index, depth))
  }
}

// Dividing a prefix's hashes among new buckets leaves the other buckets whole.
proof fn stay_whole(before: [Slot], after: [Slot], depth: Depth, changed: Prefix) {
  require are_whole_buckets(before, depth)
  require every hash: u32 {
    if changed.covers(hash) {
      slot_in(before, depth, hash).depth >= changed.depth and is_whole(after, depth, hash)
    } else {
      slot_in(after, depth, hash) == slot_in(before, depth, hash)
    }
  }

  claim are_whole_buckets(after, depth)

  prove every hash: u32, other: u32 {
    if bucket_in(before, depth, hash).covers(other) and changed.covers(other) {
      changed.covers(hash)
    }
  } by {
    prefix.nest(changed, bucket_in(before, depth, hash), other)
  }
}

proof fn doubling_keeps_slots(before: [Slot], after: [Slot], depth: Depth) {
  require depth < prefix.hash_bits, before.size == 1 << depth, are_whole_buckets(before, depth)
  require after.size == before.size * 2, every at, slot in after { slot == before[at / 2] }
  claim every hash: u32 {
    slot_in(after, depth + 1, hash) == slot_in(before, depth, hash)
  }

  claim are_whole_buckets(after, depth + 1) and deepest_in(after, depth + 1) == 0

  prove every at, slot in before { slot.depth <= depth } by {
    prove is_whole(before, depth, hash_for(at, depth))
  }
}

proof fn halving_keeps_slots(before: [Slot], after: [Slot], depth: Depth) {
  require depth > 0, before.size == 1 << depth
  require are_whole_buckets(before, depth), deepest_in(before, depth) == 0
  require after.size == before.size / 2, every at, slot in after { slot == before[at * 2] }
  claim every hash: u32 {
    slot_in(after, depth - 1, hash) == slot_in(before, depth, hash)
  }

  claim are_whole_buckets(after, depth - 1)

  prove every hash: u32 { slot_in(before, depth, hash).depth < depth }

  prove every hash: u32 {
    slot_in(after, depth - 1, hash) == slot_in(before, depth, hash)
  } by {
    spec even = hash_for(leading_bits(hash, depth - 1) * 2, depth)
    prove leading_bits(even, depth - 1) == leading_bits(even, depth) / 2
    prefix.agree_in_fewer(hash, even, depth - 1, slot_in(before, depth, hash).depth)
    prove is_whole(before, depth, hash)
  }
}

proof fn merges_add_up(first: Directory, second: Directory, third: Directory) {
  require second.has_merged_empty(first), third.has_merged_empty(second)
  claim third.has_merged_empty(first)

  prove every hash: u32, other: u32 {
    if second.bucket_of(hash).covers(other) { third.bucket_of(hash).covers(other) }
  } by {
    prefix.nest(third.bucket_of(hash), second.bucket_of(hash), hash)
  }

  prove every hash: u32, other: u32 {
    if third.bucket_of(hash).covers(other) { third.bucket_of(other) == third.bucket_of(hash) }
  }
}
