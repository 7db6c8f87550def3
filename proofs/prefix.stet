// Lemmas about prefixes.

part of prefix

proof fn covers_a_run(prefix: Prefix, hash: u32, depth: Depth) {
  require prefix.depth <= depth

  spec spare_bits = depth - prefix.depth
  claim prefix.covers(hash)
    == (prefix.bits << spare_bits <= leading_bits(hash, depth) < (prefix.bits + 1) << spare_bits)
}

// Hashes that agree in some leading bits agree in fewer.
pub proof fn agree_in_fewer(a: u32, b: u32, more: Depth, fewer: Depth) {
  claim if fewer <= more and leading_bits(a, more) == leading_bits(b, more) {
    leading_bits(a, fewer) == leading_bits(b, fewer)
  }
}

// If two prefixes overlap, the longer is inside the shorter.
pub proof fn nest(outer: Prefix, inner: Prefix, shared: u32) {
  claim if outer.depth <= inner.depth and outer.covers(shared) and inner.covers(shared) {
    every hash: u32 {
      if inner.covers(hash) { outer.covers(hash) }
    }
  } by {
    prove every hash: u32 {
      if inner.covers(hash) { outer.covers(hash) }
    } by {
      agree_in_fewer(hash, shared, inner.depth, outer.depth)
    }
  }
}

// A hash is at the start of its prefix's run just when its bits after that prefix are all 0.
pub proof fn run_starts_evenly(hash: u32, bits: Depth, depth: Depth) {
  require bits <= depth

  spec index = leading_bits(hash, depth)
  claim (index == Prefix.of_hash(hash, bits).run_at(depth).0)
    == (index % (1 << (depth - bits)) == 0)
}

pub proof fn run_doubles(hash: u32, bits: Depth, depth: Depth) {
  require bits <= depth < hash_bits

  spec prefix = Prefix.of_hash(hash, bits)
  claim prefix.run_at(depth + 1).0 == 2 * prefix.run_at(depth).0
  claim leading_bits(hash, depth + 1) / 2 == leading_bits(hash, depth)
}
