// The last two digits are the flags, so 0b101_10 has seen ranks 5 and 4.
test merge {
  0, 0               => 0
  0b101_00, 0        => 0b101_00
  0b101_00, 0b100_00 => 0b101_10
  0b101_00, 0b011_00 => 0b101_01
  0b101_00, 0b010_10 => 0b101_00
  0b101_00, 0b100_11 => 0b101_11
  0b101_01, 0b101_10 => 0b101_11
  0b001_00, 0        => 0b001_00
}

test "a register holds the highest rank, and flags for the two below" (ranks: List<Rank>) {
  var register: Register = 0
  for rank in ranks { register = merge(register, of_rank(rank)) }

  top = ranks.max() else 0
  expect Int(register)
    == 4 * top + 2 * Int(ranks.any(r => r == top - 1)) + Int(ranks.any(r => r == top - 2))
}
