import time

// Reads a message that has these lines in its header. `received_at` is its separator's date.
pub fn read_header(lines: [[u8]], received_at: Moment? = none) -> Mail {
  bytes = concat([lines.join("\r\n"), "\r\n\r\nTo: body@example.org\r\n"])
  Mail.read(mbox.Message { bytes, received_at })
}

pub fn hashes(addresses: [Str]) -> List<identity.Person> {
  addresses.map(normal => xxh.xxh64(normal))
}

test "reads a whole header" {
  expect read_header([
    `From: "Lee, Ann" <Ann+lists@Example.org>`,
    "To: bo@example.org, Team: cy@example.org,",
    "  Di <di@example.org>;",
    "CC: =?utf-8?Q?=C3=89va?= <eva@example.org>",
    "Bcc: flo@example.org",
    "Date: Mon, 15 Jan 2024 10:00:00 +0100",
    "Subject: =?utf-8?Q?Caf=C3=A9?=",
    "Message-ID: <1@example.org>",
  ])
    == Mail {
      senders: hashes(["ann@example.org"]),
      recipients: hashes(
        ["bo", "cy", "di", "eva", "flo"].map(name => "{name}@example.org").map(a => a[..])
      ),
      sent_at: time.parse("2024-01-15T09:00:00Z"),
      thread: "1@example.org",
      subject: "Café",
    }
}

test "one person has one hash, however the address is written" {
  from = each(
    "ANN@EXAMPLE.ORG",
    "Ann Lee <ann+a+b@example.org>",
    `"ann+two words"@example.org`,
    "ann (Ann Lee) @ example.org",
    "ann at example.org (Lee, Ann)",
    "Ann+dev AT Example.org",
    `"ann \at example.org"`,
    `"ann+me at work" at example.org`,
  )
  expect read_header(["From: {from}"]).senders == hashes(["ann@example.org"])
}

table Spaced | text: Str {
  english    | " at "
  spanish    | " en "
  russian    | " на "
  wide       | " ＠ "
  bracketed  | " [at] "
  two_words  | " at the "
}

data Masked { is_ann: Bool, tag: u8?, mask: Spaced, is_at_x: Bool }

fn Masked.person(self) -> List<identity.Person> {
  name = if @is_ann { "ann" } else { "+15550100" }
  tag = @tag.map(number => "+{number}") else ""
  domain = if @is_at_x { "x.org" } else { "x+y.org" }
  read_header(["From: {name}{tag}{@mask.text}{domain} (Someone)"]).senders
}

test "masked addresses are one person just when they differ in their tags alone" (
  a: Masked,
  tag: u8?,
) {
  b = Masked { is_ann: each(true, false), tag, mask: each(Spaced.all), is_at_x: each(true, false) }
  expect (a.person() == b.person()) == (Masked { ..a, tag } == b)
}

test "two addresses in Latin-1 are two people, though no charset is named" {
  expect read_header([concat(["To: m", [u8(0xfc)], "ller@x, m", [u8(0xf6)], "ller@x"])]).recipients
    == hashes(["müller@x", "möller@x"])
}

// Has the letter in a sender, a recipient, a list and an ID. The sender has UTF-8 beside it.
fn header_with(letter: [u8]) -> List<u8> {
  concat([
    concat(["From: å", letter, "@x\nTo: b", letter, "@x, list", letter, "@x\n"]),
    concat(["List-Post: <mailto:list", letter, "@x>\nMessage-ID: <1@", letter, ">\n"]),
  ])
}

// Windows-1252 from 0x80 to 0x9f.
const unlike_latin_1 = "€\u{81}‚ƒ„…†‡ˆ‰Š‹Œ\u{8d}Ž\u{8f}\u{90}‘’“”•–—˜™š›œ\u{9d}žŸ"

test "no byte is lost from an address or an ID: one that isn't UTF-8 is Windows-1252" {
  label = each("X-None: a", "Content-Type: text/plain; charset=utf-8")
  filler = each("", "X-Filler: {"x".repeat(header.max_piece_bytes)}\n")
  var threads = Set<Label?>()
  for byte in 0x80..=0xff {
    letter = "{unlike_latin_1.char_list().get(byte - 0x80) else Char(u8(byte))}"
    found = read_header([concat([filler, header_with([u8(byte)]), label])])
    expect found == read_header([concat([header_with(letter), label])])
    threads.add(found.thread)
  }

  expect threads.size == 128
}

test "a header that says nothing names nobody" {
  expect read_header([each("From: <>", "From:", "From: Ann <ann@", "To: undisclosed-recipients:;")])
    == Mail { senders: [], recipients: [], sent_at: none, thread: none, subject: "" }
}

test "long IDs and subjects are cut short, and the IDs stay apart" {
  long = "é".repeat(5000)
  first = read_header(["Message-ID: <{long}1@x>", "Subject: a{long}"])
  second = read_header(["Message-ID: <{long}2@x>"])
  expect first.subject == "a{"é".repeat(99)}"
  expect first.thread is not none and first.thread != second.thread
}

test "any bytes can be read as a message" (field: [u8], rest: [u8]) {
  name = each("From", "Date", "List-Post", "References", "Subject")
  mail = Mail.read(mbox.Message { bytes: concat(["{name}: ", field, "\n", rest]) })
  expect mail.subject.size <= 200
}
