// Reads from a message's header who wrote it, to whom, when, and in which thread.
import xxh
import zone
import extra/mbox
import extra/mime
import ./header { Header }
import ./identity { Person, person }
import ./list_post

// A thread keeps its ID and its subject, so both are cut short to keep its size fixed.
pub const max_label_bytes = 200

pub type Label = Text where it.size <= max_label_bytes

pub data Mail {
  senders: List<Person>,
  has_hidden_author: Bool = false,  // The sender is only a stand-in, such as a list.
  recipients: List<Person>,
  sent_at: Moment?,
  thread: Label?,  // the ID of the message that began the thread
  subject: Label,
}

pub fn Mail.read(message: mbox.Message) -> Mail {
  headers = Header.of(message.bytes)
  list = mailing_list(headers)
  (senders, has_hidden_author) = find_senders(headers, list)
  Mail {
    senders,
    has_hidden_author,
    recipients: recipients(headers, list),
    sent_at: date(headers) else message.received_at,
    thread: thread_id(headers).map(id => id_label(id)),
    subject: mime.decode_header_text(headers.get("subject") else "")
      .trim()
      .first_bytes(max_label_bytes),
  }
}

fn people(headers: Header, fields: [Str]) -> List<Person> {
  var named = List<Person>()
  for field in fields {
    headers.each_mailbox(field, mailbox => {
      if person(mailbox.address) is some(found) { named.push(found) }
    })
  }

  named
}

fn recipients(headers: Header, list: Set<Person>) -> List<Person> {
  claim every recipient in result { not list.has(recipient) }

  var named = people(headers, ["to", "cc", "bcc"])
  named.retain(person => not list.has(person))
  named
}

// The addresses of the list that passed the message on, which isn't a person.
fn mailing_list(headers: Header) -> Set<Person> {
  field = headers.get("list-post") else return Set()
  Set.of(list_post.addresses(field).filter_map(written => person(written)))
}

// Returns the senders, and whether they stand in for an author who wasn't found.
fn find_senders(headers: Header, list: Set<Person>) -> (List<Person>, Bool) {
  // The list never passes for an author.
  claim if result.0.any(sender => list.has(sender)) { result.1 }

  from = people(headers, ["from"])
  is_from_list = from.any(sender => list.has(sender))
  if is_from_list and moved_author(headers, list) is some(author) { return ([author], false) }

  // An archive may have dropped List-Post, and put the name in a comment.
  is_hidden = is_from_list or (not from.is_empty() and headers.any_value("from", has_via))
  (from, is_hidden)
}

// To pass DMARC, a list may put itself in From, and move the author to one of the other fields.
fn moved_author(headers: Header, list: Set<Person>) -> Person? {
  first_other(headers, "x-original-from", list)
    else author_by_name(headers, list)
    else first_other(headers, "reply-to", list)
}

fn first_other(headers: Header, field: Str, list: Set<Person>) -> Person? {
  people(headers, [field]).first_where(author => not list.has(author))
}

// What a list puts between the author's name and its own, as in `Ann via Dev`.
const via = " via "

fn has_via(value: [u8]) -> Bool {
  // This is asked of nearly every message, and few need decoding to tell.
  (value.contains("via") or value.contains("=?"))
    and untabbed(mime.decode_header_text(value)).contains(via)
}

// Others are in Reply-To and Cc too, in any order, so only the name tells which is the author.
fn author_by_name(headers: Header, list: Set<Person>) -> Person? {
  claim if result is some(found) { not list.has(found) }

  name = try name_before_via(headers, list)
  var author: Person? = none
  for field in ["reply-to", "cc"] {
    headers.each_mailbox(field, mailbox => {
      invariant if author is some(found) { not list.has(found) }

      if author is none
          and plain_name(mailbox) == name
          and person(mailbox.address) is some(named)
          and not list.has(named) {
        author = named
      }
    })
  }

  author
}

// A blank name is passed over, since it would match an address that has no name.
fn name_before_via(headers: Header, list: Set<Person>) -> Text? {
  var name: Text? = none
  headers.each_mailbox("from", mailbox => {
    if name is none
        and person(mailbox.address) is some(sender)
        and list.has(sender)
        and plain_name(mailbox).cut_last_text(via) is (before, some(_))
        and not before.is_blank() {
      name = before
    }
  })

  name
}

// extra/mime leaves the quotes that were escaped or encoded.
fn plain_name(mailbox: mime.Mailbox) -> Text { untabbed(mailbox.name).replace("\"", "") }

// Folding a line can leave a tab where there was a space.
pub fn untabbed(text: Str) -> Text { text.replace("\t", " ") }

fn date(headers: Header) -> Moment? {
  value = try headers.get("date")
  parsed = try (zone.parse_email_date(value) else parse_without_last_words(value))
  if parsed.offset is not none { return parsed.moment() }

  written = parsed.local_time()
  written.date.at(written.time)  // With no zone that we know, it's taken as UTC.
}

// A zone such as `Pacific Standard Time` or `--500` makes the whole date unreadable. Two words
// after the time are kept if they can be, for `10:00 PM -0500` and `10:00:00 EST 2020`.
fn parse_without_last_words(date_field: Str) -> zone.ParsedTime? {
  words = date_field.words().list()
  time_at = try words.find_where(word => word.has(':'))
  for kept in reverse 0..=2 {
    start = words.first_items(time_at + 1 + kept).join(" ")
    if zone.parse_email_date(start) is some(parsed) { return parsed }
  }

  none
}

// Each message has to name its thread by itself, since following a chain of replies would mean
// remembering every message.
fn thread_id(headers: Header) -> Text? {
  for field in ["references", "in-reply-to", "message-id"] {
    value = headers.get(field) else continue
    if mime.parse_message_ids(without_author(value)).first() is some(id) { return id }
  }

  none
}

// Older programs describe the parent in words, with its author's address in angle brackets before
// the ID: `Message from Bo <bo@x> of DATE <ID>`, `Bo <bo@x>'s message <ID>` or `"Bo <bo@x>" <ID>`.
fn without_author(value: [u8]) -> [u8] {
  (before, some(after)) = value.cut('>') else return value
  follows_from = after.words().first() is some(next)
    and (next == "of" or next == "dated")
    and before.words().any(word => word.equals_no_case_ascii("from"))

  if follows_from or after.starts_with("'s") or (after.starts_with("\"") and after.has('<')) {
    after
  } else {
    value
  }
}

// A long ID ends in its hash, so that two which begin alike stay apart.
fn id_label(id: Str) -> Label {
  if id.size <= max_label_bytes { return id }

  suffix = "#{xxh.xxh64(id).hex(16)}"
  "{id.first_bytes(max_label_bytes - suffix.size)}{suffix}"
}
