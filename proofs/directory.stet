// Lemmas about the directory's slots.

part of directory

// The hashes of a bucket are just those that its prefix covers, and they all have the same page.
pub proof fn bucket_is_whole(directory: Directory, hash: u32) {
  claim directory.is_bucket(directory.bucket_of(hash))

  prove is_whole(spread(directory.heads), directory.depth, hash)
}

// Each slot is that of some hash.
spec fn hash_for(index: Int, depth: Depth) -> u32 {
  opaque

  require 0 <= index < 1 << depth
  claim leading_bits(result, depth) == index

  u32(index << (prefix.hash_bits - depth))
}

proof fn starts_a_bucket(slots: [Slot], depth: Depth, start: u32) {
  require every hash: u32 {
    if hash < start { bucket_in(slots, depth, hash).end() <= start }
  }

  spec bucket = bucket_in(slots, depth, start)
  claim if is_whole(slots, depth, start) { bucket.start() == start }

  prove bucket.start() <= start < bucket.end()
}

proof fn run_is_whole(slots: [Slot], depth: Depth, hash: u32) {
  require slots.size == 1 << depth, slot_in(slots, depth, hash).depth <= depth

  spec run = bucket_in(slots, depth, hash).run_at(depth)
  claim is_whole(slots, depth, hash)
    == every index in run.0..run.1 { slots[index] == slot_in(slots, depth, hash) }

  prove every index in run.0..run.1 {
    slots[index] == slot_in(slots, depth, hash_for(index, depth))
  }
}

// Dividing a prefix's hashes among new buckets leaves the other buckets whole.
proof fn stay_whole(before: [Slot], after: [Slot], depth: Depth, changed: Prefix) {
  require are_whole_buckets(before, depth)
  require every hash: u32 {
    if changed.covers(hash) {
      slot_in(before, depth, hash).depth >= changed.depth and is_whole(after, depth, hash)
    } else {
      slot_in(after, depth, hash) == slot_in(before, depth, hash)
    }
  }

  claim are_whole_buckets(after, depth)

  prove every hash: u32, other: u32 {
    if bucket_in(before, depth, hash).covers(other) and changed.covers(other) {
      changed.covers(hash)
    }
  } by {
    prefix.nest(changed, bucket_in(before, depth, hash), other)
  }
}

proof fn run_has_one_head(heads: [Slot?], slots: [Slot], depth: Depth, hash: u32) {
  require are_heads_of(heads, slots, depth)

  spec slot = slot_in(slots, depth, hash)
  spec run = bucket_in(slots, depth, hash).run_at(depth)
  claim slot.depth <= depth and every index in run.0..run.1 {
    slots[index] == slot and heads[index] == if index == run.0 { some(slot) } else { none }
  } by {
    prove every index in run.0..run.1 {
      slots[index] == slot and heads[index] == if index == run.0 { some(slot) } else { none }
    } by {
      spec other = hash_for(index, depth)
      prove bucket_in(slots, depth, other) == bucket_in(slots, depth, hash)
    }
  }
}

proof fn spread_back_to(heads: [Slot?], slots: [Slot], depth: Depth, end: Int) {
  require are_heads_of(heads, slots, depth), 0 <= end <= slots.size
  decreases end
  claim every index in 0..end { spread(heads)[index] == slots[index] }

  if end > 0 {
    spread_back_to(heads, slots, depth, end - 1)
    run_has_one_head(heads, slots, depth, hash_for(end - 1, depth))
  }
}

// The heads are enough to get the slots back.
proof fn spread_back(heads: [Slot?], slots: [Slot], depth: Depth) {
  require are_heads_of(heads, slots, depth)
  claim spread(heads) == slots

  spread_back_to(heads, slots, depth, slots.size)
}

// `head_at` gives the only heads that these slots can have.
proof fn heads_are_picked(heads: [Slot?], slots: [Slot], depth: Depth) {
  require heads.size == slots.size == 1 << depth, are_whole_buckets(slots, depth)
  require every index, head in heads { head == head_at(slots, depth, index) }
  claim are_heads(heads, depth) and spread(heads) == slots
  claim every other: List<Slot?> {
    if are_heads_of(other, slots, depth) { other == heads }
  } by {
    prove every index, head in heads { other[index] == head } by {
      prove has_head(other, slots, depth, hash_for(index, depth))
    }
  }

  prove every hash: u32 { has_head(heads, slots, depth, hash) } by {
    prefix.run_starts_evenly(hash, slot_in(slots, depth, hash).depth, depth)
  }

  spread_back(heads, slots, depth)
}

// A prefix of the hash that's inside its bucket starts at that bucket's head, or at none.
proof fn nearest_head(heads: [Slot?], depth: Depth, hash: u32, bits: Depth) {
  spec slot = slot_of(heads, depth, hash)

  require are_heads(heads, depth), slot.depth <= bits <= depth

  spec inner = Prefix.of_hash(hash, bits)
  spec head = heads[inner.run_at(depth).0]
  claim head == slot or head is none and slot.depth < bits

  run_has_one_head(heads, spread(heads), depth, hash)
  prefix.nest(Prefix.of_hash(hash, slot.depth), inner, hash)
  prove inner.covers(hash_for(inner.run_at(depth).0, depth))
}

spec fn is_aligned_in(heads: [Slot?], depth: Depth, bucket: Prefix) -> Bool {
  are_heads(heads, depth) and bucket.depth <= depth and every hash: u32 {
    if bucket.covers(hash) { slot_of(heads, depth, hash).depth >= bucket.depth }
  }
}

// The run of a bucket inside this prefix is inside the prefix's own.
proof fn runs_nest(heads: [Slot?], depth: Depth, bucket: Prefix, hash: u32) {
  require is_aligned_in(heads, depth, bucket)

  spec own = bucket_in(spread(heads), depth, hash)
  spec (inner, outer) = (own.run_at(depth), bucket.run_at(depth))
  claim own.depth <= depth
    and if bucket.covers(hash) {
      outer.0 <= inner.0 and inner.1 <= outer.1
    } else {
      inner.1 <= outer.0 or outer.1 <= inner.0
    }

  prove is_whole(spread(heads), depth, hash)
  if bucket.covers(hash) {
    prefix.nest(bucket, own, hash)
    prove own.covers(hash_for(inner.0, depth)) and own.covers(hash_for(inner.1 - 1, depth))
  } else if inner.1 > outer.0 and outer.1 > inner.0 {
    spec shared = hash_for(max(inner.0, outer.0), depth)
    prefix.nest(bucket, own, shared)
  }
}

proof fn run_starts_with_head(heads: [Slot?], depth: Depth, bucket: Prefix) {
  require is_aligned_in(heads, depth, bucket)
  claim heads[bucket.run_at(depth).0] is not none

  spec hash = hash_for(bucket.run_at(depth).0, depth)
  runs_nest(heads, depth, bucket, hash)
  run_has_one_head(heads, spread(heads), depth, hash)
}

// Inside a prefix, one bucket's run ends at the next head.
proof fn next_head(heads: [Slot?], depth: Depth, bucket: Prefix, index: Int) {
  spec run = bucket.run_at(depth)

  require is_aligned_in(heads, depth, bucket), run.0 <= index < run.1, heads[index] is not none

  spec head = heads[index] else empty_slot
  spec next = index + (1 << (depth - head.depth))
  claim head.depth <= depth and index < next <= run.1
  claim every at in index + 1..next { heads[at] is none }
  claim next == run.1 or heads[next] is not none

  spec (slots, hash) = (spread(heads), hash_for(index, depth))
  runs_nest(heads, depth, bucket, hash)
  spec own = bucket_in(slots, depth, hash)
  prove head == slot_in(slots, depth, hash) and own.run_at(depth).0 == index
  prove own.run_at(depth).1 == next
  if next < run.1 {
    spec later = hash_for(next, depth)
    runs_nest(heads, depth, own, later)
    run_has_one_head(heads, slots, depth, later)
  }
}

// The slots, with one repeated across a prefix's run.
spec fn filled(slots: [Slot], depth: Depth, bucket: Prefix, slot: Slot) -> [Slot] {
  opaque

  require slots.size == 1 << depth, bucket.depth <= depth
  claim result.size == slots.size and every hash: u32 {
    slot_in(result, depth, hash)
      == if bucket.covers(hash) { slot } else { slot_in(slots, depth, hash) }
  }

  run = bucket.run_at(depth)
  range_list(0, slots.size).map(at => if run.0 <= at < run.1 { slot } else { slots[at] })
}

proof fn run_is_assigned(
  before: [Slot?],
  after: [Slot?],
  depth: Depth,
  bucket: Prefix,
  head: Slot,
) {
  spec run = bucket.run_at(depth)

  require is_aligned_in(before, depth, bucket), head.depth == bucket.depth
  require after.size == before.size,
    every at, each in after {
      each == if at == run.0 { some(head) } else if run.0 <= at < run.1 { none } else { before[at] }
    }

  claim are_heads(after, depth) and every hash: u32 {
    slot_of(after, depth, hash)
      == if bucket.covers(hash) { head } else { slot_of(before, depth, hash) }
  }

  spec slots = filled(spread(before), depth, bucket, head)
  stay_whole(spread(before), slots, depth, bucket)
  prove every hash: u32 { has_head(after, slots, depth, hash) } by {
    prove has_head(before, spread(before), depth, hash)
  }

  spread_back(after, slots, depth)
}

proof fn run_is_split(before: [Slot?], after: [Slot?], depth: Depth, bucket: Prefix, head: Slot) {
  require are_heads(before, depth), head.depth == bucket.depth + 1 <= depth
  require every hash: u32 {
    if bucket.covers(hash) { slot_of(before, depth, hash).depth == bucket.depth }
  }

  spec (low, high) = (bucket.halves().0, bucket.halves().1)

  require after
    == before.with_item_at(low.run_at(depth).0, head).with_item_at(high.run_at(depth).0, head)

  claim are_heads(after, depth) and every hash: u32 {
    slot_of(after, depth, hash)
      == if bucket.covers(hash) { head } else { slot_of(before, depth, hash) }
  }

  spec slots = filled(filled(spread(before), depth, low, head), depth, high, head)
  stay_whole(spread(before), slots, depth, bucket)
  prove low.run_at(depth).0 == bucket.run_at(depth).0
  prove low.covers(hash_for(low.run_at(depth).0, depth))
    and high.covers(hash_for(high.run_at(depth).0, depth))
  prove every hash: u32 { has_head(after, slots, depth, hash) } by {
    prove has_head(before, spread(before), depth, hash)
  }

  spread_back(after, slots, depth)
}

proof fn doubling_keeps_slots(before: [Slot?], after: [Slot?], depth: Depth) {
  require depth < prefix.hash_bits, are_heads(before, depth), after.size == before.size * 2
  require every at, head in after {
    head == if at % 2 == 0 { before[at / 2] } else { none }
  }

  claim every hash: u32 {
    slot_of(after, depth + 1, hash) == slot_of(before, depth, hash)
  }

  claim are_heads(after, depth + 1) and deepest_in(after, depth + 1) == 0

  spec was = spread(before)
  spec slots = range_list(0, after.size).map(at => was[at / 2])
  prove every hash: u32 { slot_in(slots, depth + 1, hash) == slot_in(was, depth, hash) }
  prove every hash: u32 { has_head(after, slots, depth + 1, hash) } by {
    prove has_head(before, was, depth, hash)
    prefix.run_doubles(hash, slot_in(was, depth, hash).depth, depth)
  }

  spread_back(after, slots, depth + 1)
  prove every at, head in before { (head?.depth else 0) <= depth } by {
    prove has_head(before, was, depth, hash_for(at, depth))
  }
}

proof fn halving_keeps_slots(before: [Slot?], after: [Slot?], depth: Depth) {
  require depth > 0, are_heads(before, depth), deepest_in(before, depth) == 0
  require after.size == before.size / 2, every at, head in after { head == before[at * 2] }
  claim every hash: u32 {
    slot_of(after, depth - 1, hash) == slot_of(before, depth, hash)
  }

  claim are_heads(after, depth - 1)

  spec was = spread(before)
  spec slots = range_list(0, after.size).map(at => was[at * 2])
  prove every hash: u32 { slot_in(was, depth, hash).depth < depth } by {
    run_has_one_head(before, was, depth, hash)
  }

  prove every hash: u32 {
    slot_in(slots, depth - 1, hash) == slot_in(was, depth, hash)
      and has_head(after, slots, depth - 1, hash)
  } by {
    spec even = hash_for(leading_bits(hash, depth - 1) * 2, depth)
    prefix.agree_in_fewer(hash, even, depth - 1, slot_in(was, depth, hash).depth)
    prove is_whole(was, depth, hash)
    prefix.run_doubles(hash, slot_in(was, depth, hash).depth, depth - 1)
  }

  spread_back(after, slots, depth - 1)
}

proof fn merges_add_up(first: Directory, second: Directory, third: Directory) {
  require second.has_merged_empty(first), third.has_merged_empty(second)
  claim third.has_merged_empty(first)

  prove every hash: u32, other: u32 {
    if second.bucket_of(hash).covers(other) { third.bucket_of(hash).covers(other) }
  } by {
    prefix.nest(third.bucket_of(hash), second.bucket_of(hash), hash)
  }

  prove every hash: u32, other: u32 {
    if third.bucket_of(hash).covers(other) { third.bucket_of(other) == third.bucket_of(hash) }
  }
}
