// The file of saved registers. It's written and read an entry at a time, so that it's never in
// memory beside the census itself.
//
//     the signature
//     if there were aliases or robots: a 16-bit size, and that many bytes of an Entry for them
//     for each month and thread: the same
//     a size of 0, and the CRC-32 of all that came before
import bytes { Bytes }
import crc
import time { YearMonth }
import ./census { Census, MonthTally, Thread }
import ./mail { Label }
import ./roster { Fingerprint }

// Change the number along with the hash, the normalizing or the choice of slots, since registers
// that were filled in different ways would count everyone twice when they're merged. The small
// changes that kept it are in NOTES.md, under "Files from earlier versions".
pub const signature = "mailbox census registers 1\n"

type Entry =
  | month(month: YearMonth?, tally: MonthTally)
  | thread(id: Label, thread: Thread)
  | people(fingerprint: Fingerprint)

Entry is Bytes { is_saved = true }

pub table Problem | message: Str {
  foreign         | "not a file of saved registers"
  cut_short       | "the saved registers are cut short"
  damaged         | "the saved registers are damaged"
}

// The entries are sorted, so equal censuses make equal files.
pub fn write<E>(counted: Census, fingerprint: Fingerprint?, add: fn([u8]) fails E) {
  add(signature)
  var checksum = crc.crc32(0, signature)
  if fingerprint is some(known) { add_entry(:people(known), edit checksum, add) }
  for month in counted.sorted_months() {
    add_entry(:month(month, counted.months[month]), edit checksum, add)
  }

  for id in counted.threads.keys().sorted() {
    add_entry(:thread(id, counted.threads[id]), edit checksum, add)
  }

  add(u16(0).le_bytes())
  add(crc.crc32(checksum, u16(0).le_bytes()).le_bytes())
}

fn add_entry<E>(entry: Entry, edit checksum: u32, add: fn([u8]) fails E) {
  encoded = encode(entry)
  size = u16(encoded.size).le_bytes()  // The largest entry is a month, at just over 32 KB.
  add(size)
  add(encoded)
  checksum = crc.crc32(crc.crc32(checksum, size), encoded)
}

fn encode(entry: Entry) -> List<u8> {
  tested claim bytes.try_decode<Entry>(result) == entry

  bytes.encode(entry)
}

// `read(n)` returns the file's next n bytes, or fewer at its end. Damage may not show until the
// checksum, so after a failure `counted` must be thrown away. So it must if the fingerprint that
// this returns isn't that of the files before.
pub fn merge_into<E>(
  edit counted: Census,
  read: fn(Size) -> List<u8> fails E | Problem,
) -> Fingerprint? {
  each_entry(read, entry => match entry {
    :month(month, tally) => counted.merge_month(month, tally)
    :thread(id, thread) => counted.merge_thread(id, thread)
    :people(_) => {}
  })
}

// Returns a file's fingerprint, and whether `merge_into` would leave `counted` as it is.
pub fn compare<E>(
  counted: Census,
  read: fn(Size) -> List<u8> fails E | Problem,
) -> (Fingerprint?, Bool) {
  var is_included = true
  fingerprint = each_entry(read, entry => {
    is_included = is_included and match entry {
      :month(month, tally) => counted.includes_month(month, tally)
      :thread(id, thread) => counted.includes_thread(id, thread)
      :people(_) => true
    }
  })

  (fingerprint, is_included)
}

// Reads a whole file, and returns its fingerprint.
fn each_entry<E>(read: fn(Size) -> List<u8> fails E | Problem, visit: fn(Entry)) -> Fingerprint? {
  if read(signature.size) != signature.bytes { fail Problem.foreign }

  var checksum = crc.crc32(0, signature), fingerprint: Fingerprint? = none
  loop {
    header = read(2)
    size = header.le16(0) else fail Problem.cut_short
    checksum = crc.crc32(checksum, header)
    if size == 0 { break }

    encoded = read(size)
    if encoded.size < size { fail Problem.cut_short }
    checksum = crc.crc32(checksum, encoded)
    entry = bytes.try_decode<Entry>(encoded) else fail Problem.damaged
    if entry is :people(known) {
      if fingerprint is not none { fail Problem.damaged }
      fingerprint = known
    }

    visit(entry)
  }

  expected = read(4).le32(0) else fail Problem.cut_short
  if checksum != expected or not read(1).is_empty() { fail Problem.damaged }
  fingerprint
}
