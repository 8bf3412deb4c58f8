// Works out how many distinct hashes a sketch has seen, by maximum likelihood.
import ./register { Rank, Register, max_rank }

// The true count is from `low` to `high` about 19 times in 20, and more often when it's small.
pub data Estimate { count: Int, low: Int, high: Int } where 0 <= low <= count <= high

// This estimator's relative standard error is this over the square root of the number of registers
// (Ertl, "UltraLogLog: A Practical and More Space-Efficient Alternative to HyperLogLog", 2024).
const error_factor = 0.761

// Two standard errors, as a fraction of the true count.
pub fn margin(register_count: Int) -> F64 { 2.0 * error_factor / F64(register_count).sqrt() }

pub fn estimate(registers: [Register]) -> Estimate {
  require registers.size >= 4  // With fewer, the margin is too wide to give an upper bound.

  evidence = Evidence.of(registers)
  count = evidence.likeliest_load() * F64(registers.size)
  error = margin(registers.size)

  // Each rank that a register remembers came from a different hash.
  certain = evidence.seen.sum()
  Estimate {
    count: whole(count.round()),
    low: max(whole((count / (1.0 + error)).floor()), certain),
    high: whole((count / (1.0 - error)).ceil()),
  }
}

fn whole(number: F64) -> Int {
  number.to_int() else panic("no sketch estimates 2^63 or more")
}

// All that the registers say about the hashes that they were given.
type Evidence {
  seen: [Int; max_rank + 1],  // for each rank, how many registers remember it
  unseen: F64,  // the chances of all the ranks that are known not to have come up, added together
}

fn chance_of(rank: Int) -> F64 { 1.0 / F64(1 << rank) }

fn Evidence.of(registers: [Register]) -> Evidence {
  var seen = [0; max_rank + 1], unseen = F64(registers.count(held => held == 0))
  for held in registers {
    if held == 0 { continue }
    top = register.top_rank(held)
    unseen += chance_of(top)  // This is also the sum of the chances of every higher rank.
    for rank in max(top - 2, 1)..=top {
      if register.remembers(held, rank) { seen[rank] += 1 } else { unseen += chance_of(rank) }
    }
  }

  Evidence { seen, unseen }
}

// Returns the number of hashes per register that makes the evidence likeliest. That's the root of
//
//     f(load) = sum(seen[rank] * y / (e^y - 1)) - unseen * load, with y = load * chance_of(rank).
//
// f falls and is convex, so Newton's method climbs to the root from 0 and never overshoots it.
fn Evidence.likeliest_load(self) -> F64 {
  var load = 0.0
  loop {
    var value = -@unseen * load, slope = -@unseen
    for rank, count in @seen {
      if count == 0 { continue }
      (term, term_slope) = damped(load * chance_of(rank))
      value += F64(count) * term
      slope += F64(count) * term_slope * chance_of(rank)
    }

    step = -value / slope
    load += step
    if step <= load * 1e-9 { return load }
  }
}

// Returns y / (e^y - 1), and its derivative.
fn damped(y: F64) -> (F64, F64) {
  if y < 1e-6 { return (1.0 - y / 2.0, -0.5) }  // Here the exact forms lose their precision.

  growth = y.expm1()
  (y / growth, (1.0 - y - y / growth) / growth)
}
