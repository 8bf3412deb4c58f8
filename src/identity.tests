test "the hash that saved registers depend on hasn't changed" {
  expect person("a") == 0xd24e_c4f1_a98c_6e5b  // XXH64's published value for "a"
}

// The parts that normalizing treats specially, which random text would seldom put together.
table Part  | text: Str {
  name      | "Ann"
  space     | " "
  at        | "AT"
  mask      | " at "
  at_sign   | "@"
  plus      | "+"
  quote     | `"`
  backslash | `\`
}

test "an address and its normal form are one person" (parts: List<Part>) {
  written = parts.map(part => part.text).join("")
  expect person(Text.from_chars(address.normalize(written.char_list()))) == person(written)
}
