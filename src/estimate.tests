import xxh
import ./census { month_registers }
import ./sketch { Sketch }

// Gives each trial its own people.
fn sketch_of(people: Int, trial: Int) -> Sketch<256> {
  var sketch = Sketch.new<256>()
  for person in 0..people { sketch.add(xxh.xxh64(u64(person).le_bytes(), u64(trial))) }
  sketch
}

test "nobody is exactly 0, and a few people are counted as they are" {
  expect estimate(sketch_of(0, 0).registers) == Estimate { count: 0, low: 0, high: 0 }
  expect estimate(sketch_of(1, 0).registers) == Estimate { count: 1, low: 1, high: 2 }
  expect estimate(sketch_of(5, 0).registers) == Estimate { count: 5, low: 5, high: 6 }
}

test "the range holds the true count 19 times in 20, and estimates aren't biased" {
  people = each(2, 10, 30, 100, 300, 1000, 5000)
  trials = 500
  var misses = 0, total = 0
  for trial in 0..trials {
    found = estimate(sketch_of(people, trial).registers)
    if not (found.low <= people <= found.high) { misses += 1 }
    total += found.count

    // A range that's wide enough to hold anything would be no use.
    expect found.high - found.low <= found.count / 5 + 2
  }

  expect misses <= trials / 20
  expect (total - people * trials).abs() <= people * trials / 100
}

test "a month's range, which is eight times narrower, holds the true count too" {
  set_time_limit(120s)
  sizes = [30, 1000, 10_000, 50_000]
  trials = 200
  var misses = 0
  for trial in 0..trials {
    var month = Sketch.new<month_registers>()
    for people in 1..=50_000 {
      month.add(xxh.xxh64(u64(people).le_bytes(), u64(trial)))
      if not sizes.has(people) { continue }

      found = estimate(month.registers)
      misses += Int(not (found.low <= people <= found.high))
      expect (found.count - people).abs() <= people / 40 + 1
      expect found.high - found.low <= found.count / 40 + 2
    }
  }

  expect misses <= trials * sizes.size / 20
}

test "the fullest registers, and the most lopsided, have an estimate" {
  fullest: Register = 4 * max_rank + 3
  expect estimate(List.filled(1 << 14, fullest)).low > 1 << 54
  expect estimate(List.filled(255, fullest) + [0]).low >= 3 * 255
}

test "any registers have an estimate" (registers: [Register; 4]) {
  expect estimate(registers).low >= registers.count(held => held != 0)
}
