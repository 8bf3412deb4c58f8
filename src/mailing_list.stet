// Finds who sent a message, and to whom, given that a mailing list isn't a person. A list is known
// by the links in its List-Post field (RFC 2369).
import extra/mime { Mailbox }
import ./header { Header }
import ./identity { Person, person }

// With a hidden author, the people in From only stand in for whoever wrote the message.
pub data Senders { people: List<Person>, has_hidden_author: Bool }

// The addresses of the list that passed the message on, which isn't a person.
pub fn addresses(headers: Header) -> Set<Person> {
  field = headers.get("list-post") else return Set()
  Set.of(link_addresses(field).filter_map(written => person(written)))
}

pub fn recipients(headers: Header, list: Set<Person>) -> List<Person> {
  claim every recipient in result { not list.has(recipient) }

  var named = people(headers, ["to", "cc", "bcc"])
  named.retain(person => not list.has(person))
  named
}

pub fn senders(headers: Header, list: Set<Person>) -> Senders {
  // The list never passes for an author.
  claim if result.people.any(sender => list.has(sender)) { result.has_hidden_author }

  from = people(headers, ["from"])
  is_from_list = from.any(sender => list.has(sender))
  if is_from_list and moved_author(headers, list) is some(author) {
    return Senders { people: [author], has_hidden_author: false }
  }

  // An archive may have dropped List-Post, and put the name in a comment.
  is_hidden = is_from_list or (not from.is_empty() and headers.any_value("from", has_via))
  Senders { people: from, has_hidden_author: is_hidden }
}

fn people(headers: Header, fields: [Str]) -> List<Person> {
  var named = List<Person>()
  for field in fields {
    headers.each_mailbox(field, mailbox => {
      if person(mailbox.address) is some(found) { named.push(found) }
    })
  }

  named
}

// To pass DMARC, a list may put itself in From, and move the author to one of the other fields.
fn moved_author(headers: Header, list: Set<Person>) -> Person? {
  first_found(headers, ["x-original-from"], mailbox => unless_list(mailbox, list))
    else author_by_name(headers, list)
    else first_found(headers, ["reply-to"], mailbox => unless_list(mailbox, list))
}

// Others are in Reply-To and Cc too, in any order, so only the name tells which is the author.
fn author_by_name(headers: Header, list: Set<Person>) -> Person? {
  claim if result is some(found) { not list.has(found) }

  name = try first_found(headers, ["from"], mailbox => name_before_via(mailbox, list))
  first_found(headers, ["reply-to", "cc"], mailbox => {
    if plain_name(mailbox) == name { unless_list(mailbox, list) } else { none }
  })
}

// Asks `find` about each mailbox in these fields in turn, and returns its first answer.
fn first_found<T: Owned>(headers: Header, fields: [Str], find: fn(Mailbox) -> T?) -> T? {
  claim if result is not none {
    any mailbox: Mailbox { identical(find(mailbox), result) }
  }

  var found: T? = none
  for field in fields {
    headers.each_mailbox(field, mailbox => {
      if found is none { found = find(mailbox) }
    })
  }

  found
}

// The mailbox's person, unless its address is empty or is the list's.
fn unless_list(mailbox: Mailbox, list: Set<Person>) -> Person? {
  named = try person(mailbox.address)
  if list.has(named) { none } else { named }
}

// What a list puts between the author's name and its own, as in `Ann via Dev`.
const via = " via "

fn has_via(value: [u8]) -> Bool {
  // This is asked of nearly every message, and few need decoding to tell.
  (value.contains("via") or value.contains("=?"))
    and untabbed(mime.decode_header_text(value)).contains(via)
}

// The author's name, if this mailbox is the list's and gives one. A blank name is passed over,
// since it would match an address that has no name.
fn name_before_via(mailbox: Mailbox, list: Set<Person>) -> Text? {
  if not list.has(try person(mailbox.address)) { return none }

  name = plain_name(mailbox)
  (before, some(_)) = name.cut_last_text(via) else return none
  if before.is_blank() { none } else { before }
}

// extra/mime leaves the quotes that were escaped or encoded.
fn plain_name(mailbox: Mailbox) -> Text { untabbed(mailbox.name).replace("\"", "") }

// Folding a line can leave a tab where there was a space.
fn untabbed(text: Str) -> Text { text.replace("\t", " ") }

// The addresses aren't normalized, and a masked one may be there in several spellings.
fn link_addresses(field: Str) -> List<Text> {
  var found = List<Text>()
  for link in links(field) {
    (scheme, some(rest)) = link.cut(':') else continue
    if not scheme.replace(" ", "").equals_no_case_ascii("mailto") { continue }

    for written in rest.cut('?').0.split(',') {
      for spelling in spellings(written.trim()) { found.push(unescaped(spelling)) }
    }
  }

  found
}

// extra/mime would drop a link's blank space, and so a mask's. Escaping it gets it through.
fn links(field: Str) -> List<Text> {
  if not field.has(' ') and not field.has('\t') { return mime.parse_message_ids(field) }

  escaped = field.replace("%", "%25").replace(" ", "%20").replace("\t", "%20")
  mime.parse_message_ids(escaped).map(link => link.percent_decode() else panic("it's escaped"))
}

// The addresses that a link's text may stand for. Its spaces were left by folding, unless they're
// part of a mask, and masks vary too much to tell. (address.stet compares the ways of unmasking.)
fn spellings(written: Str) -> List<Text> {
  if not written.has(' ') { return [written] }

  words = written.words().list()
  unfolded = words.join("")
  if unescaped(unfolded).has('@') { return [unfolded] }  // Nothing is masked.

  [
    // Every space is a fold's, but for those of any " at ", as in `de v at x.org`.
    joined_by_at_sign(words) else unfolded,
    // The spaces are another mask's, as in `dev en x.org`, and a fold may have widened them.
    words.join(" "),
    // The mask has a run of spaces, as `dev (at) x.org` does once extra/mime drops its comment.
    written,
  ]
}

// `address.unmask` can't do this later, since the mask's spaces go along with the folds'.
fn joined_by_at_sign(words: [Str]) -> Text? {
  at = try words.find_last_where(word => word.equals_no_case_ascii("at"))
  if at == 0 or at == words.size - 1 { return none }
  "{words[..at].join("")}@{words[at + 1..].join("")}"
}

// Some lists don't escape their address, so a % may be just a %.
fn unescaped(written: Str) -> Text { written.percent_decode() else written }
