// Finds who sent a message, and to whom, given that a mailing list isn't a person. A list is known
// by the links in its List-Post field (RFC 2369).
import extra/mime
import ./header { Header }
import ./identity { Person, person }

// The addresses of the list that passed the message on, which isn't a person.
pub fn addresses(headers: Header) -> Set<Person> {
  field = headers.get("list-post") else return Set()
  Set.of(link_addresses(field).filter_map(written => person(written)))
}

pub fn recipients(headers: Header, list: Set<Person>) -> List<Person> {
  claim every recipient in result { not list.has(recipient) }

  var named = people(headers, ["to", "cc", "bcc"])
  named.retain(person => not list.has(person))
  named
}

// Returns the senders, and whether they stand in for an author who wasn't found.
pub fn find_senders(headers: Header, list: Set<Person>) -> (List<Person>, Bool) {
  // The list never passes for an author.
  claim if result.0.any(sender => list.has(sender)) { result.1 }

  from = people(headers, ["from"])
  is_from_list = from.any(sender => list.has(sender))
  if is_from_list and moved_author(headers, list) is some(author) { return ([author], false) }

  // An archive may have dropped List-Post, and put the name in a comment.
  is_hidden = is_from_list or (not from.is_empty() and headers.any_value("from", has_via))
  (from, is_hidden)
}

fn people(headers: Header, fields: [Str]) -> List<Person> {
  var named = List<Person>()
  for field in fields {
    headers.each_mailbox(field, mailbox => {
      if person(mailbox.address) is some(found) { named.push(found) }
    })
  }

  named
}

// To pass DMARC, a list may put itself in From, and move the author to one of the other fields.
fn moved_author(headers: Header, list: Set<Person>) -> Person? {
  first_other(headers, "x-original-from", list)
    else author_by_name(headers, list)
    else first_other(headers, "reply-to", list)
}

fn first_other(headers: Header, field: Str, list: Set<Person>) -> Person? {
  people(headers, [field]).first_where(author => not list.has(author))
}

// What a list puts between the author's name and its own, as in `Ann via Dev`.
const via = " via "

fn has_via(value: [u8]) -> Bool {
  // This is asked of nearly every message, and few need decoding to tell.
  (value.contains("via") or value.contains("=?"))
    and untabbed(mime.decode_header_text(value)).contains(via)
}

// Others are in Reply-To and Cc too, in any order, so only the name tells which is the author.
fn author_by_name(headers: Header, list: Set<Person>) -> Person? {
  claim if result is some(found) { not list.has(found) }

  name = try name_before_via(headers, list)
  var author: Person? = none
  for field in ["reply-to", "cc"] {
    headers.each_mailbox(field, mailbox => {
      invariant if author is some(found) { not list.has(found) }

      if author is none
          and plain_name(mailbox) == name
          and person(mailbox.address) is some(named)
          and not list.has(named) {
        author = named
      }
    })
  }

  author
}

// A blank name is passed over, since it would match an address that has no name.
fn name_before_via(headers: Header, list: Set<Person>) -> Text? {
  var name: Text? = none
  headers.each_mailbox("from", mailbox => {
    if name is none
        and person(mailbox.address) is some(sender)
        and list.has(sender)
        and plain_name(mailbox).cut_last_text(via) is (before, some(_))
        and not before.is_blank() {
      name = before
    }
  })

  name
}

// extra/mime leaves the quotes that were escaped or encoded.
fn plain_name(mailbox: mime.Mailbox) -> Text { untabbed(mailbox.name).replace("\"", "") }

// Folding a line can leave a tab where there was a space.
fn untabbed(text: Str) -> Text { text.replace("\t", " ") }

// The addresses aren't normalized, and a masked one may be there in several spellings.
fn link_addresses(field: Str) -> List<Text> {
  var found = List<Text>()
  for link in links(field) {
    (scheme, some(rest)) = link.cut(':') else continue
    if not scheme.replace(" ", "").equals_no_case_ascii("mailto") { continue }

    for written in rest.cut('?').0.split(',') {
      for spelling in spellings(written.trim()) { found.push(unescaped(spelling)) }
    }
  }

  found
}

// extra/mime would drop a link's blank space, and so a mask's. Escaping it gets it through.
fn links(field: Str) -> List<Text> {
  if not field.has(' ') and not field.has('\t') { return mime.parse_message_ids(field) }

  escaped = field.replace("%", "%25").replace(" ", "%20").replace("\t", "%20")
  mime.parse_message_ids(escaped).map(link => link.percent_decode() else panic("it's escaped"))
}

// A space in a link was left by folding, unless it's part of a mask.
fn spellings(written: Str) -> List<Text> {
  if not written.has(' ') { return [written] }

  words = written.words().list()
  joined = words.join("")
  if unescaped(joined).has('@') { return [joined] }

  unfolded = if words.find_last_where(word => word.equals_no_case_ascii("at")) is some(at)
      and 0 < at < words.size - 1 {
    "{words[..at].join("")}@{words[at + 1..].join("")}"
  } else {
    joined
  }

  // Masks vary, and there's no telling which spaces are another's, as in `dev en x.org`.
  [unfolded, words.join(" "), written]
}

// Some lists don't escape their address, so a % may be just a %.
fn unescaped(written: Str) -> Text { written.percent_decode() else written }
