pub fn addresses(header: Header, name: Str) -> List<Text> {
  var found = List<Text>()
  header.each_mailbox(name, mailbox => found.push(mailbox.address))
  found
}

table Line       | text: Str {
  to             | "To: ann@x, Bo <bo@x>"
  spaced_to      | "tO : cy@x"
  empty_to       | "To:"
  subject        | "Subject: Café"
  other          | "X-To: di@x"
  folded         | "\t, eva@x"
  indented_field | " To: flo@x"
  spaces         | " "
  stray          | "gus@x, and so on"
  content        | "Content-Type: text/plain;"
  parameter      | "charset=utf-8"
  blank          | ""
}

test "a long header has the fields that extra/mime finds in it" (lines: List<Line>) {
  preamble = each("", "\u{feff}", "From root\n")
  ending = each("\n", "\r\n")

  // The first line alone makes the header long, and no value after it is as long as that.
  message = "{preamble}X-Filler: {"x".repeat(10_000)}{ending}{lines.first_items(100).map(line => line.text).join(ending)}"
  long = Header.of(message, 10_000)
  whole = Header.short(Headers.parse(message))
  expect long is :long(_)
  expect addresses(long, "to") == addresses(whole, "to")
  expect long.get("to") == whole.get("to") and long.get("subject") == whole.get("subject")
}

test "a stray line after a line of spaces begins the body" {
  expect addresses(Header.of("Subject: tea\n \nDear Ann\nTo: body@x\n\n", each(10, 1000)), "to")
    .is_empty()
}

test "a long body doesn't make a header long, and isn't read as one" {
  body = "To: body@x\n".repeat(20)
  expect Header.of("To: ann@x{each("\n\n", "\r\n\r\n")}{body}", 50) is :short(_)
  expect addresses(Header.of("{each("\n", "\r\n", "Dear Ann\n", " folded\n")}{body}", 50), "to")
    .is_empty()
}

test "a long header's values are converted from its charset" {
  message = concat(["To: ", [u8(0xc1)], "@x\nContent-Type: text/plain;\n charset=koi8-r\n\n"])
  expect addresses(Header.of(message, each(20, 1000)), "to") == ["а@x"]
}

test "a long value is cut short, between characters" {
  expect Header.of("Subject: {"é".repeat(100)}\n\n", each(21, 22)).get("subject") == "é".repeat(10)
}

test "words are found wherever they are in a long field, and only in that field" {
  words = each(" via ", "\r\n via ", "=?utf-8?q?_via_?=")
  field = each("From", "To")
  for at in 1..100 {
    message = "From: ann@x\n{field}: {"a".repeat(at)}{words}{"b".repeat(100 - at)}\n\n"
    expect Header.of(message, 40)
        .any_value("from", value => mime.decode_header_text(value).contains(" via "))
      == (field == "From")
  }
}

test "any bytes can be read as a long header" (value: [u8], rest: [u8]) {
  header = Header.of(concat(["To: ", value, "\nContent-Type:", rest]), each(1, 4, 16))
  expect header.get("to") is not none
  _ = addresses(header, "to")
  _ = header.any_value("to", piece => piece.contains(" via "))
}
