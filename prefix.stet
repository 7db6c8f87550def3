// The leading bits of a hash. Each page holds the keys whose hashes begin with one prefix.

must only panic explicitly

part proofs/prefix

pub const hash_bits = 32
pub const hash_count = 1 << hash_bits

// A number of leading bits.
pub type Depth = Int where 0 <= it <= hash_bits

pub data Prefix { bits: Int, depth: Depth } where 0 <= bits < 1 << depth

pub fn leading_bits(hash: u32, depth: Depth) -> Int { Int(hash) >> (hash_bits - depth) }

pub fn Prefix.of_hash(hash: u32, depth: Depth) -> Prefix {
  Prefix { bits: leading_bits(hash, depth), depth }
}

pub fn Prefix.covers(self, hash: u32) -> Bool { leading_bits(hash, @depth) == @bits }

// It covers the hashes in `start()..end()`.
pub fn Prefix.start(self) -> Int { @bits << (hash_bits - @depth) }

pub fn Prefix.end(self) -> Int {
  claim 0 <= @start() < result <= hash_count
  claim every hash: u32 { @covers(hash) == (@start() <= hash < result) }

  (@bits + 1) << (hash_bits - @depth)
}

// The longer prefixes that begin with this one are consecutive. Returns the range of their bits.
pub fn Prefix.run_at(self, depth: Depth) -> (Int, Int) {
  require @depth <= depth
  claim 0 <= result.0 < result.1 <= 1 << depth
  claim every hash: u32 {
    @covers(hash) == (result.0 <= leading_bits(hash, depth) < result.1)
  } by {
    covers_a_run(self, hash, depth)
  }

  (@bits << (depth - @depth), (@bits + 1) << (depth - @depth))
}

// The two prefixes that are one bit longer.
pub fn Prefix.halves(self) -> (Prefix, Prefix) {
  require @depth < hash_bits
  claim result.0.depth == @depth + 1 and result.1.depth == @depth + 1
  claim result.0.parent() == self and result.1.parent() == self
  claim every hash: u32 {
    @covers(hash) == (result.0.covers(hash) or result.1.covers(hash))
      and not (result.0.covers(hash) and result.1.covers(hash))
  }

  (Prefix { bits: @bits * 2, depth: @depth + 1 }, Prefix { bits: @bits * 2 + 1, depth: @depth + 1 })
}

pub fn Prefix.parent(self) -> Prefix {
  require @depth > 0

  Prefix { bits: @bits / 2, depth: @depth - 1 }
}

// The other half of the parent.
pub fn Prefix.sibling(self) -> Prefix {
  require @depth > 0
  claim result.depth == @depth and result != self
  claim every hash: u32 {
    @parent().covers(hash) == (@covers(hash) or result.covers(hash))
      and not (@covers(hash) and result.covers(hash))
  }

  (low, high) = @parent().halves()
  if self == low { high } else { low }
}

expect Prefix.of_hash(0xa000_0000, 3) == Prefix { bits: 0b101, depth: 3 }
expect Prefix.of_hash(0xffff_ffff, 0) == Prefix { bits: 0, depth: 0 }
expect Prefix.of_hash(0xffff_ffff, 32).sibling() == Prefix { bits: 0xffff_fffe, depth: 32 }
