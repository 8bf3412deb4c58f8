// Finds the fields of a message's header. What extra/mime makes of a header can take a hundred
// times its size, so a long one is never given to it whole.
import extra/mime { Headers, Mailbox }
import ./address_list

// Far more than any ordinary header has.
pub const max_piece_bytes = 64 << 10

// RFC 5322's limit on a line.
const max_content_type_bytes = 998

pub type Header = short(Headers) | long(LongHeader)

type LongHeader {
  raw: [u8],
  content_type: [u8],  // It names the charset of any value that isn't encoded.
  piece_bytes: Size,
}

pub fn Header.of(message: [u8], piece_bytes: Size = max_piece_bytes) -> Header {
  start = message.first_items(piece_bytes)
  if start.size == message.size or start.contains("\n\n") or start.contains("\n\r\n") {
    return :short(Headers.parse(message))
  }

  text = without_preamble(message)
  raw = text[..header_size(text)]
  content_type = (first_value(raw, "content-type") else []).first_items(max_content_type_bytes)
  :long(LongHeader { raw, content_type, piece_bytes })
}

// Returns the value of the first field with this name, or as much of it as fits in a piece.
pub fn Header.get(self, name: Str) -> Text? {
  text_of(match self {
    :short(headers) => try headers.get(name)
    :long(long) => {
      value = try first_value(long.raw, name)
      is_cut = value.size > long.piece_bytes
      long.decoded(if is_cut { value[..long.piece_bytes].trim_partial_char() } else { value })
    }
  })
}

// Tests the value of every field with this name. A long one is tested in pieces that overlap, so
// anything up to half a piece long is whole in one of them.
pub fn Header.any_value(self, name: Str, is_wanted: fn([u8]) -> Bool) -> Bool {
  match self {
    :short(headers) => headers.get_all(name).any(value => is_wanted(value))
    :long(long) => {
      var at: Size = 0
      while next_value(long.raw, name, edit at) is some(value) {
        for start in 0..value.size by long.piece_bytes.ceil_div(2) {
          piece = long.decoded(value[start..].first_items(long.piece_bytes))
          if is_wanted(piece) { return true }
        }
      }

      false
    }
  }
}

// Reads any byte that isn't UTF-8 as Windows-1252. In an address or an ID, extra/mime would make
// them all U+FFFD, and so make different people one.
fn text_of(value: [u8]) -> Text {
  if value.utf8() is some(valid) { return valid }

  var text = "", at: Size = 0
  while at < value.size {
    (c, size) = value.decode_char(at) else (windows_1252[Int(value[at])], 1)
    text.push_char(c)
    at += size
  }

  text
}

const windows_1252: List<Char> = List.filled_by(256, byte => from_windows_1252(u8(byte)))

// The five bytes that Windows-1252 leaves out are read as Latin-1, so that they stay apart too.
fn from_windows_1252(byte: u8) -> Char {
  decoded = mime.decode_header_text([byte]).char_list()[0]
  if decoded == '\u{fffd}' { Char(byte) } else { decoded }
}

// Visits each mailbox in every field with this name.
pub fn Header.each_mailbox(self, name: Str, visit: fn(Mailbox)) {
  match self {
    :short(headers) => for value in headers.get_all(name) {
      address_list.each_mailbox(text_of(value), visit)
    }
    :long(long) => {
      var at: Size = 0
      while next_value(long.raw, name, edit at) is some(value) {
        address_list.each_piece(value, long.piece_bytes, piece => {
          address_list.each_mailbox(text_of(long.decoded(piece)), visit)
        })
      }
    }
  }
}

// Unfolds a value and converts its charset, by making a short header of it.
fn LongHeader.decoded(self, value: [u8]) -> List<u8> {
  short = concat(["Value: ", value.trim(), "\nContent-Type: ", @content_type.trim(), "\n\n"])
  Headers.parse(short).get("value") else panic("the header begins with this field")
}

fn without_preamble(message: [u8]) -> [u8] {
  text = message.strip_prefix("\u{feff}") else message
  if text.starts_with("From ") and field_name(text) is none {
    text[first_line(text).size..]
  } else {
    text
  }
}

// A stray line is one that's neither a field nor indented. As in extra/mime, it begins the body,
// unless it's a parameter, or the header goes on to a Content- field or to a field and a blank
// line.
fn header_size(message: [u8]) -> Size {
  if field_name(message) is none { return 0 }

  var size = 0, first_stray: Size? = none, follows_field = true, previous = message[..0]
  while size < message.size {
    line = first_line(message[size..])
    if line == "\n" or line == "\r\n" {
      return if follows_field { size } else { first_stray else size }
    }

    if field_name(line) is some(name) {
      follows_field = true
      if name.first_items(8).equals_no_case_ascii("content-") { first_stray = none }
    } else if not blanks.has(line[0]) and not (previous.ends_with(";") and line.has('=')) {
      follows_field = false
      first_stray = first_stray else size
      if previous.is_empty() { break }  // That line of spaces was meant to be the blank one.
    }

    previous = line.trim()
    size += line.size
  }

  first_stray else size
}

fn first_value(header: [u8], name: Str) -> [u8]? {
  var at: Size = 0
  next_value(header, name, edit at)
}

// Returns the value of the next field with this name, as it was written, and moves `at` past it.
fn next_value(header: [u8], name: Str, edit at: Size) -> [u8]? {
  while at < header.size {
    field = first_field(header[at..])
    at += field.size
    if field_name(field) is some(found) and found.equals_no_case_ascii(name) {
      return field.cut(':').1
    }
  }

  none
}

// A field takes in the folded and stray lines that follow it.
fn first_field(header: [u8]) -> [u8] {
  var size = first_line(header).size
  while size < header.size and field_name(header[size..]) is none {
    size += first_line(header[size..]).size
  }

  header[..size]
}

fn first_line(text: [u8]) -> [u8] { text.first_items(text.find_or_end('\n') + 1) }

const name_bytes = ascii_set_where(c => c is '!'..='~' and c != ':')
const blanks = ascii_set(" \t")

// Returns none unless the text begins with a field.
fn field_name(text: [u8]) -> [u8]? {
  size = text.skip(0, name_bytes)
  if size > 0 and text.get(text.skip(size, blanks)) == ':' { text[..size] } else { none }
}
