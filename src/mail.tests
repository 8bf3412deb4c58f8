import time
import ./posts { Post }

// Reads a message that has these lines in its header. `received_at` is its separator's date.
pub fn read_header(lines: [[u8]], received_at: Moment? = none) -> Mail {
  bytes = concat([lines.join("\r\n"), "\r\n\r\nTo: body@example.org\r\n"])
  Mail.read(mbox.Message { bytes, received_at })
}

fn hashes(addresses: [Str]) -> List<identity.Person> { addresses.map(normal => xxh.xxh64(normal)) }

test "reads a whole header" {
  expect read_header([
    `From: "Lee, Ann" <Ann+lists@Example.org>`,
    "To: bo@example.org, Team: cy@example.org,",
    "  Di <di@example.org>;",
    "CC: =?utf-8?Q?=C3=89va?= <eva@example.org>",
    "Bcc: flo@example.org",
    "Date: Mon, 15 Jan 2024 10:00:00 +0100",
    "Subject: =?utf-8?Q?Caf=C3=A9?=",
    "Message-ID: <1@example.org>",
  ])
    == Mail {
      senders: hashes(["ann@example.org"]),
      recipients: hashes(
        ["bo", "cy", "di", "eva", "flo"].map(name => "{name}@example.org").map(a => a[..])
      ),
      sent_at: time.parse("2024-01-15T09:00:00Z"),
      thread: "1@example.org",
      subject: "Café",
    }
}

test "one person has one hash, however the address is written" {
  from = each(
    "ANN@EXAMPLE.ORG",
    "Ann Lee <ann+a+b@example.org>",
    `"ann+two words"@example.org`,
    "ann (Ann Lee) @ example.org",
    "ann at example.org (Lee, Ann)",
    "Ann+dev AT Example.org",
    `"ann \at example.org"`,
    `"ann+me at work" at example.org`,
  )
  expect read_header(["From: {from}"]).senders == hashes(["ann@example.org"])
}

test "a masked address is counted when a named one follows it" {
  expect read_header(["To: ann at example.org, Bo <bo@example.org>"]).recipients
    == hashes(["ann@example.org", "bo@example.org"])
}

test "a masked address keeps its domain when its tag ends in a dot" {
  expect read_header(["From: ann+jr. at example.org"]).senders == hashes(["ann@example.org"])
}

table Recipient | text: Str                          | person: Str {
  bare          | "ann@x.org"                        | "ann@x.org"
  tagged        | "Ann+jr.@x.org"                    | "ann@x.org"
  quoted        | `"ann+me at y.org, too"@x.org`     | "ann@x.org"
  dotted        | "bo.@x.co.jp"                      | "bo.@x.co.jp"
  commented     | "cy@x.org (Cy at y.org, and Di)"   | "cy@x.org"
  named         | "Di <di@x.org>"                    | "di@x.org"
  name_with_at  | "Eva at Work, Lee <eva@x.org>"     | "eva@x.org"
  name_and_site | "Lee, Flo at y.org <flo@x.org>"    | "flo@x.org"
  name_and_note | "Lee (at y.org, too), Gus <gus@x>" | "gus@x"
  group         | "Team: hal@x.org;"                 | "hal@x.org"
}

table Mask | text: Str {
  unmasked | "@"
  mailman  | " at "
  capitals | " AT "
  folded   | "\r\n\tat "
  spaced   | "  at  "
}

test "a list names the same people, whichever of them are masked" (
  recipients: List<(Recipient, Mask)>,
) {
  // Only a domain with a dot tells a masked address from a name.
  list = recipients.map(((recipient, mask)) => recipient.text.replace("@x.", "{mask.text}x."))
  expect read_header(["To: {list.join(", ")}"]).recipients
    == hashes(recipients.map(((recipient, _)) => recipient.person))
}

table Spaced | text: Str {
  english    | " at "
  spanish    | " en "
  russian    | " на "
  wide       | " ＠ "
  bracketed  | " [at] "
  two_words  | " at the "
}

data Masked { is_ann: Bool, tag: u8?, mask: Spaced, is_at_x: Bool }

fn Masked.person(self) -> List<identity.Person> {
  name = if @is_ann { "ann" } else { "+15550100" }
  tag = @tag.map(number => "+{number}") else ""
  domain = if @is_at_x { "x.org" } else { "x+y.org" }
  read_header(["From: {name}{tag}{@mask.text}{domain} (Someone)"]).senders
}

test "masked addresses are one person just when they differ in their tags alone" (
  a: Masked,
  tag: u8?,
) {
  b = Masked { is_ann: each(true, false), tag, mask: each(Spaced.all), is_at_x: each(true, false) }
  expect (a.person() == b.person()) == (Masked { ..a, tag } == b)
}

test "two addresses in Latin-1 are two people, though no charset is named" {
  expect read_header([concat(["To: m", [u8(0xfc)], "ller@x, m", [u8(0xf6)], "ller@x"])]).recipients
    == hashes(["müller@x", "möller@x"])
}

// Has the letter in a sender, a recipient, a list and an ID. The sender has UTF-8 beside it.
fn header_with(letter: [u8]) -> List<u8> {
  concat([
    concat(["From: å", letter, "@x\nTo: b", letter, "@x, list", letter, "@x\n"]),
    concat(["List-Post: <mailto:list", letter, "@x>\nMessage-ID: <1@", letter, ">\n"]),
  ])
}

// Windows-1252 from 0x80 to 0x9f.
const unlike_latin_1 = "€\u{81}‚ƒ„…†‡ˆ‰Š‹Œ\u{8d}Ž\u{8f}\u{90}‘’“”•–—˜™š›œ\u{9d}žŸ"

test "no byte is lost from an address or an ID: one that isn't UTF-8 is Windows-1252" {
  label = each("X-None: a", "Content-Type: text/plain; charset=utf-8")
  filler = each("", "X-Filler: {"x".repeat(header.max_piece_bytes)}\n")
  var threads = Set<Label?>()
  for byte in 0x80..=0xff {
    letter = "{unlike_latin_1.char_list().get(byte - 0x80) else Char(u8(byte))}"
    found = read_header([concat([filler, header_with([u8(byte)]), label])])
    expect found == read_header([concat([header_with(letter), label])])
    threads.add(found.thread)
  }

  expect threads.size == 128
}

test "a header that says nothing names nobody" {
  expect read_header([each("From: <>", "From:", "From: Ann <ann@", "To: undisclosed-recipients:;")])
    == Mail { senders: [], recipients: [], sent_at: none, thread: none, subject: "" }
}

test "a list isn't a recipient, and doesn't hide an author" {
  post = "List-Post: <https://example.org/post>, <mailto:Dev@example.org?subject=hi>"
  expect read_header([post, "To: dev@example.org, bo@example.org"]).recipients
    == hashes(["bo@example.org"])

  sender = each("X-Original-From: ann@example.org", "Reply-To: dev@example.org, ann@example.org")
  expect read_header([post, "From: Ann via Dev <dev@example.org>", sender]).senders
    == hashes(["ann@example.org"])
  expect read_header([post, "From: bo@example.org", sender]).senders == hashes(["bo@example.org"])
  expect read_header([post, "From: dev@example.org"]).senders == hashes(["dev@example.org"])
}

fn senders_of(post: Post) -> List<identity.Person> { read_header([post.header()]).senders }

test "a post's senders are those of a plain model" (drawn: List<Post>) {
  for post in drawn { expect senders_of(post) == hashes(post.senders()) }
}

// Few of the posts above get as far as comparing names, but all of these do.
test "Reply-To and Cc give a list's post the sender whom From names" (
  from: posts.NamedAddress,
  reply_to: posts.NamedAddresses,
  cc: posts.NamedAddresses,
) {
  name = each(posts.Name.all)
  post = Post { from: posts.NamedAddress { ..from, name, address: :list }, reply_to, cc }
  expect senders_of(post) == hashes(post.senders())

  to_list = Post { ..post, reply_to: [post.from] }
  expect senders_of(to_list) == hashes(to_list.senders())
}

test "wherever replies go, an author who's named is the sender" (others: List<posts.Address>) {
  name = each("", "Dev", "Zoe")
  strangers = others.map(address => "Reply-To: {name} <{address.written}>\n")
  expect read_header([
    "From: Cy via Dev <dev@x.org>",
    "List-Post: <mailto:dev@x.org>",
    "{strangers.join("")}{each("Reply-To", "Cc")}: Cy <cy@x.org>",
  ]).senders == hashes(["cy@x.org"])
}

test "others in Cc never change a sender" (post: Post, cc: List<posts.Address>) {
  name = each("", "Dev", "Zoe")
  strangers = cc.map(address => "Cc: {name} <{address.written}>\n").join("")
  expect read_header([strangers + post.header() + strangers]).senders == senders_of(post)
}

test "a name in a comment, or one that's only alike, isn't the author's" {
  (from, cc) = each(
    ("dev@x (Ann via Dev)", "Ann <ann@x>"),
    ("Ann via Dev <dev@x>", "ann@x (Ann)"),
    ("'Ann' via Dev <dev@x>", "Ann <ann@x>"),
    ("Ann Lee via Dev <dev@x>", "Ann  Lee <ann@x>"),
    ("=?utf-8?q?_via_Dev?= <dev@x>", "ann@x"),
  )
  expect read_header(["List-Post: <mailto:dev@x>", "From: {from}", "Cc: {cc}"]).senders
    == hashes(["dev@x"])
}

test "a blank name in From doesn't hide the next one, however it's written" {
  expect read_header([
    "List-Post: <mailto:dev@x>",
    "From: {each(`" via Dev"`, "=?utf-8?q?_via_Dev?=")} <dev@x>, Ann via Dev <dev@x>",
    "Cc: bo@x, Ann <ann@x>",
  ]).senders == hashes(["ann@x"])
}

test "an author is found at the end of a Cc field that's read in pieces" {
  others = "Bo <bo@x>, ".repeat(header.max_piece_bytes / 10)
  expect read_header([
    "List-Post: <mailto:dev@x>",
    `From: "Lee, Ann via Dev" <dev@x>`,
    "Cc: {others}Lee, Ann <ann@x>",
  ]).senders == hashes(["ann@x"])
}

table ListLink  | link: Str          | address: Str {
  escaped       | "c%2B%2B@x"        | "c++@x"
  not_ascii     | "%C3%89quipe@x"    | "équipe@x"
  question_mark | "why%3F@x?body=hi" | "why?@x"
  never_escaped | "dev%relay@x"      | "dev%relay@x"
  only_looks_so | "dev%de@x"         | "dev%de@x"
}

test "a list isn't a recipient when its link has escapes" {
  list = each(ListLink.all)
  expect read_header(["List-Post: <mailto:{list.link}>", "To: {list.address}, bo@x"]).recipients
    == hashes(["bo@x"])
}

// A link can be folded at a space, and also at a ~.
table Link     | text: Str                                  | address: Str {
  plain        | "<~mail~to:~d~ev~@~x.~org~>"               | "dev@x.org"
  with_query   | "<MAILTO:Dev@lists.x.org~?subject=a at b>" | "dev@lists.x.org"
  at_in_name   | "<mailto:ch~at~@x.org>"                    | "chat@x.org"
  escaped      | "<mailto:c%2~B%2B~%40x.org>"               | "c++@x.org"
  local        | "<mailto:lo~c~al>"                         | "local"
  masked       | "<mailto:~us~ers at ~x.~org~>"             | "users@x.org"
  capitals     | "<mailto:News+a AT x.org?subject=hi>"      | "news at x.org"
  escaped_mask | "<mailto:bugs%20at%20~x.org>"              | "bugs at x.org"
  translated   | "<mailto:lista en x.org>"                  | "lista en x.org"
  spelled_out  | "<mailto:help at x dot org>"               | "help at x dot org"
  commented    | "<mailto:jobs@x.org (Our jobs)> (or else)" | "jobs@x.org"
  two_in_one   | "<mailto:a@x.org,~b@x.org>"                | "a@x.org, b@x.org"
}

test "every link gives an address of the list, and nothing else does" (
  links: List<Link>,
  folds: [Bool; 7],
) {
  others = "<https://x.org/post>, <mailto:>, (<mailto:bo@x.org>) <news:bo@x.org>"
  fold = each("\r\n ", "\r\n\t", "\r\n    ")
  var field = "List-Post:"
  for at, c in " {others}, {links.first_items(20).map(link => link.text).join(", ")}".char_list() {
    if c is ' ' | '~' and folds[at % 7] { field.add(fold) } else if c != '~' { field.push_char(c) }
  }

  for link in Link.all {
    from = "From: Ann <{link.address.cut(',').0}>"
    sent = read_header([field, from, "To: {link.address}, bo@x.org"])
    moved = read_header([field, from, "Reply-To: {link.address}, ann@y.org"])
    if links.first_items(20).has(link) {
      expect sent.recipients == hashes(["bo@x.org"]) and sent.has_hidden_author
      expect moved.senders == hashes(["ann@y.org"]) and not moved.has_hidden_author
    } else {
      expect sent == read_header([from, "To: {link.address}, bo@x.org"])
      expect moved == read_header([from])
    }
  }
}

test "a list is recognized by a link that's masked just as its address is" {
  list = "dev{each(" en ", " на ", "(a)", " (at) ", "[at]", " [at] ", " _at_ ", "  at  ")}x.org"
  expect read_header(["List-Post: <mailto:{list}>", "To: {list}, bo@x"]).recipients
    == hashes(["bo@x"])
}

test "long IDs and subjects are cut short, and the IDs stay apart" {
  long = "é".repeat(5000)
  first = read_header(["Message-ID: <{long}1@x>", "Subject: a{long}"])
  second = read_header(["Message-ID: <{long}2@x>"])
  expect first.subject == "a{"é".repeat(99)}"
  expect first.thread is not none and first.thread != second.thread
}

test "any bytes can be read as a message" (field: [u8], rest: [u8]) {
  name = each("From", "Date", "List-Post", "References", "Subject")
  mail = Mail.read(mbox.Message { bytes: concat(["{name}: ", field, "\n", rest]) })
  expect mail.subject.size <= 200
}
