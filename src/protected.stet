// Tells from how a file begins whether a CSV may replace it. Any file that isn't known to be empty
// or an earlier CSV is protected, since mail and people files come in too many forms to recognize.
import ./report { csv_headings }

// Longer than the headings can be with their quotes, so a line that's cut off here isn't them.
pub const start_bytes = 2 * csv_headings.size

// Takes the file's first `start_bytes`.
pub fn may_replace(start: [u8]) -> Bool {
  claim if result { start.size == 0 or begins_with_kind(start) }

  if start.is_empty() { return true }

  // A spreadsheet that saves the CSV again may add a byte-order mark, CRs, semicolons and quotes.
  (before_lf, rest) = (start.strip_prefix("\u{feff}") else start).cut('\n')
  line = if rest is none { before_lf } else { before_lf.strip_suffix("\r") else before_lf }
  cells = line.split(if line.has(';') { ';' } else { ',' }).list()
  headings = csv_headings.bytes.split(',').list()
  cells.map(cell => unquoted(cell)) == headings
}

fn unquoted(cell: [u8]) -> [u8] {
  if cell is ['"', .., '"'] { cell[1..cell.size - 1] } else { cell }
}

spec fn begins_with_kind(start: [u8]) -> Bool {
  text = start.strip_prefix("\u{feff}") else start
  text.starts_with("kind") or text.starts_with("\"kind\"")
}
