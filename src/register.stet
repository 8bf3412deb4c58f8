// One UltraLogLog register (Ertl, 2024). Each hash has a rank, and rank k comes up once in 2^k
// hashes. A register remembers the highest rank that it has seen, and whether it has also seen each
// of the two ranks just below that.

// Rank 41 comes up once in a trillion addresses, so higher ones would add nothing.
pub const max_rank = 41

pub type Rank = Int where 1 <= it <= max_rank

// The top six bits are the highest rank, and the low two are the flags. An empty register is 0, and
// no flag is set for a rank below 1.
pub type Register = u8 where it is 0 | 4 | 8 | 10 or 12 <= it < 4 * (max_rank + 1)

// Returns the register that has seen only this rank.
pub fn of_rank(rank: Rank) -> Register {
  claim every other: Rank { remembers(result, other) == (other == rank) }

  u8(4 * rank)
}

pub fn top_rank(register: Register) -> Int { Int(register >> 2) }

pub fn remembers(register: Register, rank: Rank) -> Bool {
  match top_rank(register) - rank {
    0 => true
    1 => (register & 2) != 0
    2 => (register & 1) != 0
    else => false
  }
}

// Keeps the larger rank, and the flags of both. Just taking the larger byte would forget ranks that
// only the other register has seen, and a merged count would come out too low.
pub fn merge(a: Register, b: Register) -> Register {
  claim top_rank(result) == max(top_rank(a), top_rank(b))
  claim result >= a and result >= b
  claim every rank: Rank {
    remembers(result, rank)
      == ((remembers(a, rank) or remembers(b, rank)) and rank >= top_rank(result) - 2)
  }

  high = max(a, b)
  low = min(a, b)
  gap = top_rank(high) - top_rank(low)
  if low == 0 or gap > 2 { return high }

  // The 4 stands for low's own top rank, which becomes a flag when it's shifted down.
  high | (((4 | (low & 3)) >> gap) & 3)
}

pub proof fn order_is_ignored(a: Register, b: Register, c: Register) {
  claim merge(a, b) == merge(b, a)
  claim merge(merge(a, b), c) == merge(a, merge(b, c))
  claim merge(a, a) == a and merge(a, 0) == a
}
