// Tells from how a file begins whether this program wrote it, and so whether it may be replaced.
// Mail and people files come in too many forms to recognize, so they're only ever `other`.
import ./report { csv_headings }
import ./saved

pub type FileKind = empty | registers | csv | other

// It's longer than the headings can be with their quotes, so a line that's cut off here isn't them.
pub const start_bytes = max(saved.signature.size, 2 * csv_headings.size)

// Takes the file's first `start_bytes`.
pub fn FileKind.of(start: [u8]) -> FileKind {
  claim (result is :empty) == (start.size == 0)
  claim (result is :registers) == (start.first_items(saved.signature.size) == saved.signature.bytes)
  claim if result is :csv { begins_with_first_heading(start) }

  if start.is_empty() { return :empty }
  if start.starts_with(saved.signature) { return :registers }
  if has_csv_headings(start) { :csv } else { :other }
}

// A spreadsheet that saves the CSV again may add a byte-order mark, CRs, semicolons and quotes.
fn has_csv_headings(start: [u8]) -> Bool {
  (before_lf, rest) = (start.strip_prefix("\u{feff}") else start).cut('\n')
  line = if rest is none { before_lf } else { before_lf.strip_suffix("\r") else before_lf }
  cells = line.split(if line.has(';') { ';' } else { ',' }).list()
  headings = csv_headings.bytes.split(',').list()
  cells.map(cell => unquoted(cell)) == headings
}

fn unquoted(cell: [u8]) -> [u8] {
  if cell is ['"', .., '"'] { cell[1..cell.size - 1] } else { cell }
}

spec fn begins_with_first_heading(start: [u8]) -> Bool {
  text = start.strip_prefix("\u{feff}") else start
  text.starts_with("kind") or text.starts_with("\"kind\"")
}
