// Tells from how a file begins whether it may hold mail, people or registers, which a CSV must
// never replace.
import ./people_file
import ./saved

pub const start_bytes = 64 << 10

pub table Kind | description: Str {
  mailbox      | "a mailbox"
  people       | "a people file"
  registers    | "saved registers"
  compressed   | "a compressed file"
}

const compressed_signatures: List<List<u8>> = [
  [0x1f, 0x8b],                   // gzip
  ['B', 'Z', 'h'],                // bzip2
  [0xfd, '7', 'z', 'X', 'Z', 0],  // xz
  [0x28, 0xb5, 0x2f, 0xfd],       // zstd
  ['P', 'K', 3, 4],               // zip
]

// Takes the file's first `start_bytes`, and returns none if the file may be replaced.
pub fn kind_of(start: [u8]) -> Kind? {
  claim if start.starts_with("From ") or start.starts_with(saved.signature) { result is not none }

  if start.starts_with(saved.signature) { return :registers }
  if compressed_signatures.any(signature => start.starts_with(signature)) { return :compressed }

  text = start.strip_prefix("\u{feff}") else start
  if text.trim_start().starts_with("From ") { return :mailbox }
  if begins_with_people(text) { :people } else { none }
}

// Only the first line that isn't skipped is asked, since a CSV's later lines have IDs in angle
// brackets.
fn begins_with_people(text: [u8]) -> Bool {
  for line in text.split('\n') {
    // The rest of the line may have been cut off, or have a slip in it.
    opening = if line.find('>') is some(at) { line[..at + 1] } else { line }
    parsed = people_file.parse_line(opening) catch _ { return false }
    if parsed is not none { return true }
  }

  false
}
