// Reads the value of a field such as To, which is a list of addresses with their names.
import extra/mime { Mailbox }

pub fn each_mailbox(take list: Text, visit: fn(Mailbox)) {
  for mailbox in mime.parse_mailboxes_lossy(with_sure_masks_undone(list.into_bytes())) {
    visit(mailbox)
  }
}

// Returns the address that a header would give for this text in angle brackets, or the text itself
// if a header couldn't hold it.
pub fn address_in_brackets(inside: Str) -> Text {
  var found: Text = inside
  each_mailbox("<{inside}>", mailbox => { found = mailbox.address })
  found
}

// extra/mime only knows an address by its @, and would take `ann at x.org, Bo <bo@x>` for one name
// and Bo's address. So this can't wait for `address.unmask`, which gets any mask that's left.
fn with_sure_masks_undone(take list: List<u8>) -> List<u8> {
  if not list.words().any(word => word.equals_no_case_ascii("at")) { return list }

  var plain = copy list, nesting = Nesting {}
  for at, c in list {
    _ = nesting.encloses(c)
    if is_sure_mask(list, at) and not nesting.in_quotes and nesting.comments == 0 {
      plain[at..at + 2].copy_from("@ ")  // Spaces around an @ are dropped.
    }
  }

  plain
}

const domain_ends = ascii_set(" \t\r\n,;()<>@\"")

// Whether the word "at" begins here, and is followed by a domain with a dot, and by no more words.
// So it's not the one in `Eva at Work, Lee <eva@x>` or in `Flo at y.org <flo@x>`.
fn is_sure_mask(list: [u8], at: Size) -> Bool {
  if at == 0 { return false }
  [' ' | '\t', 'a' | 'A', 't' | 'T', space, ..] = list[at - 1..] else return false
  if not space.is_space() { return false }

  rest = list[at + 2..].trim_start()
  size = rest.find_in(domain_ends) else rest.size
  rest[..size].has('.') and (rest[size..].trim_start().first() else ',') is ',' | ';' | '>' | '('
}

// Cuts a list of addresses between its entries, and skips any entry that's longer than a piece.
pub fn each_piece(list: [u8], piece_bytes: Size, visit: fn([u8])) {
  var rest = list
  while rest.size > piece_bytes {
    if best_separator(rest[..=piece_bytes]) is some(at) {
      visit(rest[..at])
      rest = rest[at + 1..]
    } else {
      rest = rest[(rest.find_in(separators) else return) + 1..]
    }
  }

  visit(rest)
}

const separators = ascii_set(",;")

// Finds a late separator at which a list can be cut. The best comes after an address, since the one
// in `Lee, Ann <ann@x>` is part of a name. One in quotes or brackets is a last resort, for when
// they're never closed.
fn best_separator(list: [u8]) -> Size? {
  claim if result is some(at) { at < list.size and separators.has(list[at]) }
  claim (result is none) == list.all(c => not separators.has(c))

  var after_address: Size? = none, after_words: Size? = none, enclosed: Size? = none
  var nesting = Nesting {}, has_address = false
  for at, c in list {
    if nesting.encloses(c) {
      if separators.has(c) { enclosed = at }
    } else if separators.has(c) {
      if has_address { after_address = at } else { after_words = at }
      has_address = false
    } else if c == '@' or c == '>' or is_sure_mask(list, at) {
      has_address = true
    }
  }

  after_address else after_words else enclosed
}

// What the bytes of an address list have opened so far, and not yet closed.
type Nesting {
  in_quotes: Bool = false,
  comments: Int = 0,
  in_brackets: Bool = false,
  is_escaped: Bool = false,
}

// Takes the next byte, and returns whether it's escaped or inside something.
fn Nesting.encloses(edit self, c: u8) -> Bool {
  if @is_escaped or c == '\\' {
    @is_escaped = not @is_escaped
    return true
  }

  if @in_quotes {
    @in_quotes = c != '"'
  } else if c == '(' or @comments > 0 {
    @comments += Int(c == '(') - Int(c == ')')
  } else {
    @in_quotes = c == '"'
    @in_brackets = c == '<' or (@in_brackets and c != '>')
  }

  @in_quotes or @comments > 0 or @in_brackets
}
