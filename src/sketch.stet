// An UltraLogLog sketch: a fixed number of registers that stand for a set of hashes.
import ./register { Rank, Register, max_rank }

// `size` is a power of two up to 2^24, so that a hash's slot and its rank come from separate bits.
pub data Sketch<size> { registers: [Register; size] }

pub fn Sketch.new<size>() -> Sketch<size> { Sketch { registers: [0; size] } }

pub fn rank_of(hash: u64) -> Rank { min(hash.leading_zeros() + 1, max_rank) }

pub fn Sketch.add<size>(edit self, hash: u64) {
  claim @registers == with_hash(old @registers, hash)

  edit held = @registers[Int(hash % u64(size))]
  held = register.merge(held, register.of_rank(rank_of(hash)))
}

pub fn Sketch.merge<size>(edit self, other: Sketch<size>) {
  claim @registers == merge_of(old @registers, other.registers)

  // Each slot gets the larger value, and no register is lowered.
  claim every slot in 0..size {
    register.top_rank(@registers[slot])
        == max(register.top_rank(old @registers[slot]), register.top_rank(other.registers[slot]))
      and @registers[slot] >= old @registers[slot]
      and @registers[slot] >= other.registers[slot]
  }

  for slot in 0..size {
    @registers[slot] = register.merge(@registers[slot], other.registers[slot])
  }
}

pub spec fn with_hash(registers: [Register], hash: u64) -> [Register] {
  require registers.size > 0

  slot = Int(hash) % registers.size
  registers.with_item_at(slot, register.merge(registers[slot], register.of_rank(rank_of(hash))))
}

pub spec fn merge_of(a: [Register], b: [Register]) -> [Register] {
  require a.size == b.size
  claim result.size == a.size
  claim every slot in 0..a.size { result[slot] == register.merge(a[slot], b[slot]) }

  range_list(0, a.size).map(slot => register.merge(a[slot], b[slot]))
}

pub proof fn order_is_ignored(a: [Register], b: [Register], c: [Register]) {
  require a.size == b.size, b.size == c.size
  claim merge_of(a, b) == merge_of(b, a)
  claim merge_of(merge_of(a, b), c) == merge_of(a, merge_of(b, c))
  claim merge_of(a, a) == a

  prove every slot in 0..a.size {
    merge_of(merge_of(a, b), c)[slot] == merge_of(a, merge_of(b, c))[slot]
  } by {
    register.order_is_ignored(a[slot], b[slot], c[slot])
  }
}

// It doesn't matter which run met an address, or how often, so merged runs equal a single run.
pub proof fn merging_loses_nobody(a: [Register], b: [Register], hash: u64) {
  require a.size == b.size, a.size > 0
  claim merge_of(with_hash(a, hash), b) == with_hash(merge_of(a, b), hash)
  claim with_hash(with_hash(a, hash), hash) == with_hash(a, hash)

  spec slot = Int(hash) % a.size
  spec seen = register.of_rank(rank_of(hash))
  register.order_is_ignored(a[slot], seen, b[slot])
  register.order_is_ignored(a[slot], b[slot], seen)
  register.order_is_ignored(seen, b[slot], seen)
  register.order_is_ignored(a[slot], seen, seen)
}
