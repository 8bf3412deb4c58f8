// Turns an address into the hash that stands for its person in the registers.
import xxh
import ./address

// The hash of a normalized address. Saved registers depend on it, so it must never change.
pub type Person = u64

// Returns none for an empty address, such as a bounce's `<>`.
pub fn person(written: Str) -> Person? {
  claim (result is none) == (address.normal_form(written.char_list()).size == 0)

  normal = address.normalize(written.char_list())
  if normal.is_empty() { none } else { hash(Text.from_chars(normal)) }
}

pub fn hash(normal: Str) -> Person { xxh.xxh64(normal) }

// Only the normal form is hashed, so all that address.stet proves of it holds of the hashes too.
pub proof fn one_address_has_one_hash(a: Str, b: Str) {
  require address.normal_form(a.char_list()) == address.normal_form(b.char_list())
  claim person(a) == person(b)
}
