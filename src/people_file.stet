// Reads the lines of a people file, which says who is who:
//
//     Ann Lee <ann@x.org> <alee@old.example>   # moved in 2019
//     ! <builds@ci.example> <tracker@x.org>
import ./address
import ./address_list

// The addresses are in normal form.
pub data Line { addresses: List<Text>, names_robots: Bool } where addresses.size > 0

pub table Problem | message: Str {
  lone_cr         | "a CR that isn't at the end of the line"
  no_address      | "no address in angle brackets"
  empty_address   | "an address is empty"
  unclosed        | "a < isn't closed"
  not_utf8        | "bytes that aren't UTF-8"
}

const blanks = ascii_set(" \t")
const address_or_comment = ascii_set("<#")

// Takes a line without its LF, and returns none if it's to be skipped.
pub fn parse_line(written: [u8]) -> Line? {
  // A CR before the line's last byte is always the reason that's given, and no other CR is.
  claim (fails :lone_cr) == any at in 0..written.size - 1 { written[at] == '\r' }

  line = written.strip_suffix("\r") else written
  if line.has('\r') { fail Problem.lone_cr }

  first = try line.get(line.skip(0, blanks))
  if first == '#' { return none }

  var rest = line.utf8() else fail Problem.not_utf8
  var addresses = List<Text>()
  while rest.find_in(address_or_comment) is some(at) and rest[at] == '<' {
    (inside, some(after)) = rest[at + 1..].cut('>') else fail Problem.unclosed
    if inside.has('<') { fail Problem.unclosed }

    normal = address.normalize(address_list.address_in_brackets(inside).char_list())
    if normal.is_empty() { fail Problem.empty_address }
    addresses.push(Text.from_chars(normal))
    rest = after
  }

  if addresses.is_empty() { fail Problem.no_address }
  Line { addresses, names_robots: first == '!' }
}
