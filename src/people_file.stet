// Reads the lines of a people file, which says who is who:
//
//     Ann Lee <ann@x.org> <alee@old.example>   # moved in 2019
//     ! <builds@ci.example> <tracker@x.org>
import ./address
import ./header

// The addresses are in normal form.
pub data Line { addresses: List<Text>, names_robots: Bool } where addresses.size > 0

pub table Problem | message: Str {
  no_address      | "no address in angle brackets"
  empty_address   | "an address is empty"
  unclosed        | "a < isn't closed"
  not_utf8        | "bytes that aren't UTF-8"
}

const blanks = ascii_set(" \t")
const address_or_comment = ascii_set("<#")

// Takes a line without its ending, and returns none if it's to be skipped.
pub fn parse_line(line: [u8]) -> Line? {
  first = try line.get(line.skip(0, blanks))
  if first == '#' { return none }

  var rest = line.utf8() else fail Problem.not_utf8
  var addresses = List<Text>()
  while rest.find_in(address_or_comment) is some(at) and rest[at] == '<' {
    (inside, some(after)) = rest[at + 1..].cut('>') else fail Problem.unclosed
    if inside.has('<') { fail Problem.unclosed }

    normal = address.normalize(header.address_in_brackets(inside).char_list())
    if normal.is_empty() { fail Problem.empty_address }
    addresses.push(Text.from_chars(normal))
    rest = after
  }

  if addresses.is_empty() { fail Problem.no_address }
  Line { addresses, names_robots: first == '!' }
}
