// An UltraLogLog sketch: a fixed number of registers that stand for a set of hashes.
import ./register { Rank, Register, max_rank }

// `size` is a power of two up to 2^24, so that a hash's slot and its rank come from separate bits.
pub data Sketch<size> { registers: [Register; size] }

pub fn Sketch.new<size>() -> Sketch<size> {
  claim result.registers == empty(size)

  Sketch { registers: [0; size] }
}

pub fn rank_of(hash: u64) -> Rank { min(hash.leading_zeros() + 1, max_rank) }

pub fn Sketch.add<size>(edit self, hash: u64) {
  claim @registers == with_hash(old @registers, hash)

  edit held = @registers[Int(hash % u64(size))]
  held = register.merge(held, register.of_rank(rank_of(hash)))
}

pub fn Sketch.add_all<size>(edit self, hashes: [u64]) {
  claim @registers == with_hashes(old @registers, hashes)

  for hash in hashes { @add(hash) }
}

pub fn Sketch.merge<size>(edit self, other: Sketch<size>) {
  claim @registers == merge_of(old @registers, other.registers)

  // Each slot gets the larger value, and no register is lowered.
  claim every slot in 0..size {
    register.top_rank(@registers[slot])
        == max(register.top_rank(old @registers[slot]), register.top_rank(other.registers[slot]))
      and @registers[slot] >= old @registers[slot]
      and @registers[slot] >= other.registers[slot]
  }

  for slot in 0..size {
    @registers[slot] = register.merge(@registers[slot], other.registers[slot])
  }
}

pub fn Sketch.includes<size>(self, part: Sketch<size>) -> Bool {
  claim result == is_within(part.registers, @registers)

  for slot, held in @registers {
    if register.merge(held, part.registers[slot]) != held { return false }
  }

  true
}

pub spec fn empty(size: Int) -> [Register] {
  require size >= 0
  claim result.size == size and every held in result { held == 0 }

  range_list(0, size).map(_ => Register(0))
}

pub spec fn with_hash(registers: [Register], hash: u64) -> [Register] {
  require registers.size > 0

  slot = Int(hash) % registers.size
  registers.with_item_at(slot, register.merge(registers[slot], register.of_rank(rank_of(hash))))
}

pub spec fn with_hashes(registers: [Register], hashes: [u64]) -> [Register] {
  require registers.size > 0
  claim result.size == registers.size

  last = hashes.last() else return registers
  with_hash(with_hashes(registers, hashes[..hashes.size - 1]), last)
}

// Whether the hash is already counted, so that adding it would change nothing.
pub spec fn counts(registers: [Register], hash: u64) -> Bool {
  require registers.size > 0

  held = registers[Int(hash) % registers.size]
  register.merge(held, register.of_rank(rank_of(hash))) == held
}

// Whether merging `part` into `whole` would change nothing.
pub spec fn is_within(part: [Register], whole: [Register]) -> Bool {
  part.size == whole.size
    and every slot in 0..whole.size { register.merge(whole[slot], part[slot]) == whole[slot] }
}

pub spec fn merge_of(a: [Register], b: [Register]) -> [Register] {
  require a.size == b.size
  claim result.size == a.size
  claim every slot in 0..a.size { result[slot] == register.merge(a[slot], b[slot]) }

  range_list(0, a.size).map(slot => register.merge(a[slot], b[slot]))
}

pub proof fn order_is_ignored(a: [Register], b: [Register], c: [Register]) {
  require a.size == b.size, b.size == c.size
  claim merge_of(a, b) == merge_of(b, a)
  claim merge_of(merge_of(a, b), c) == merge_of(a, merge_of(b, c))
  claim merge_of(a, a) == a

  prove every slot in 0..a.size {
    merge_of(merge_of(a, b), c)[slot] == merge_of(a, merge_of(b, c))[slot]
  } by {
    register.order_is_ignored(a[slot], b[slot], c[slot])
  }
}

// It doesn't matter which run met an address, or how often, so merged runs equal a single run.
pub proof fn merging_loses_nobody(a: [Register], b: [Register], hash: u64) {
  require a.size == b.size, a.size > 0
  claim merge_of(with_hash(a, hash), b) == with_hash(merge_of(a, b), hash)
  claim with_hash(with_hash(a, hash), hash) == with_hash(a, hash)

  spec slot = Int(hash) % a.size
  spec seen = register.of_rank(rank_of(hash))
  register.order_is_ignored(a[slot], seen, b[slot])
  register.order_is_ignored(a[slot], b[slot], seen)
  register.order_is_ignored(seen, b[slot], seen)
  register.order_is_ignored(a[slot], seen, seen)
}

// Two runs that are merged have the registers of one run over the hashes of both.
pub proof fn merged_runs_equal_one_run(size: Int, first: [u64], second: [u64]) {
  require size > 0
  claim merge_of(with_hashes(empty(size), first), with_hashes(empty(size), second))
    == with_hashes(empty(size), first + second)

  spec run = with_hashes(empty(size), first)
  adding_before_or_after_a_merge(empty(size), run, second)
  order_is_ignored(run, with_hashes(empty(size), second), run)
  prove every slot in 0..size { register.merge(0, run[slot]) == run[slot] }
  adding_in_batches(empty(size), first, second)
}

pub proof fn adding_before_or_after_a_merge(a: [Register], b: [Register], hashes: [u64]) {
  require a.size == b.size, a.size > 0
  claim merge_of(with_hashes(a, hashes), b) == with_hashes(merge_of(a, b), hashes)

  if hashes.last() is some(last) {
    adding_before_or_after_a_merge(a, b, hashes[..hashes.size - 1])
    merging_loses_nobody(with_hashes(a, hashes[..hashes.size - 1]), b, last)
  }
}

pub proof fn adding_in_batches(registers: [Register], first: [u64], second: [u64]) {
  require registers.size > 0
  claim with_hashes(with_hashes(registers, first), second) == with_hashes(registers, first + second)

  if second.size > 0 {
    adding_in_batches(registers, first, second[..second.size - 1])
  }
}

// Everyone who is added is counted, and so is everyone who was counted before.
pub proof fn adding_loses_nobody(registers: [Register], hashes: [u64], hash: u64) {
  require registers.size > 0, hashes.has(hash) or counts(registers, hash)
  claim counts(with_hashes(registers, hashes), hash)

  if hashes.last() is some(last) {
    spec rest = hashes[..hashes.size - 1]
    spec held = with_hashes(registers, rest)[Int(hash) % registers.size]
    spec seen = register.of_rank(rank_of(hash))
    spec added = register.of_rank(rank_of(last))
    if last != hash { adding_loses_nobody(registers, rest, hash) }
    register.order_is_ignored(held, seen, added)
    register.order_is_ignored(held, added, seen)
    register.order_is_ignored(seen, added, seen)
  }
}

// People who are already counted can write again without raising any count.
pub proof fn nobody_is_counted_twice(registers: [Register], hashes: [u64]) {
  require registers.size > 0, every hash in hashes { counts(registers, hash) }
  claim with_hashes(registers, hashes) == registers

  if hashes.size > 0 {
    nobody_is_counted_twice(registers, hashes[..hashes.size - 1])
  }
}

// Whoever a part counts is counted in the whole.
pub proof fn the_whole_counts_its_parts(part: [Register], whole: [Register], hash: u64) {
  require whole.size > 0, is_within(part, whole), counts(part, hash)
  claim counts(whole, hash)

  spec slot = Int(hash) % whole.size
  register.order_is_ignored(whole[slot], part[slot], register.of_rank(rank_of(hash)))
}

pub proof fn a_merge_holds_both(part: [Register], a: [Register], b: [Register]) {
  require a.size == b.size, is_within(part, a) or is_within(part, b)
  claim is_within(part, merge_of(a, b))

  prove every slot in 0..a.size {
    register.merge(merge_of(a, b)[slot], part[slot]) == merge_of(a, b)[slot]
  } by {
    register.order_is_ignored(a[slot], b[slot], part[slot])
    register.order_is_ignored(b[slot], a[slot], part[slot])
  }
}

pub proof fn a_merge_holds_no_more(a: [Register], b: [Register], whole: [Register]) {
  require is_within(a, whole), is_within(b, whole)
  claim is_within(merge_of(a, b), whole)

  prove every slot in 0..a.size {
    register.merge(whole[slot], merge_of(a, b)[slot]) == whole[slot]
  } by {
    register.order_is_ignored(whole[slot], a[slot], b[slot])
  }
}
