// Reads from a message's header who wrote it, to whom, when, and in which thread.
import xxh
import extra/mbox
import extra/mime
import ./dates
import ./header { Header }
import ./identity { Person, person }
import ./list_post
import ./thread_id

// A thread keeps its ID and its subject, so both are cut short to keep its size fixed.
pub const max_label_bytes = 200

pub type Label = Text where it.size <= max_label_bytes

pub data Mail {
  senders: List<Person>,
  has_hidden_author: Bool = false,  // The sender is only a stand-in, such as a list.
  recipients: List<Person>,
  sent_at: Moment?,
  thread: Label?,  // the ID of the message that began the thread
  subject: Label,
}

pub fn Mail.read(message: mbox.Message) -> Mail {
  headers = Header.of(message.bytes)
  list = mailing_list(headers)
  (senders, has_hidden_author) = find_senders(headers, list)
  Mail {
    senders,
    has_hidden_author,
    recipients: recipients(headers, list),
    sent_at: dates.sent_at(headers) else message.received_at,
    thread: thread_id.find(headers).map(id => id_label(id)),
    subject: mime.decode_header_text(headers.get("subject") else "")
      .trim()
      .first_bytes(max_label_bytes),
  }
}

fn people(headers: Header, fields: [Str]) -> List<Person> {
  var named = List<Person>()
  for field in fields {
    headers.each_mailbox(field, mailbox => {
      if person(mailbox.address) is some(found) { named.push(found) }
    })
  }

  named
}

fn recipients(headers: Header, list: Set<Person>) -> List<Person> {
  claim every recipient in result { not list.has(recipient) }

  var named = people(headers, ["to", "cc", "bcc"])
  named.retain(person => not list.has(person))
  named
}

// The addresses of the list that passed the message on, which isn't a person.
fn mailing_list(headers: Header) -> Set<Person> {
  field = headers.get("list-post") else return Set()
  Set.of(list_post.addresses(field).filter_map(written => person(written)))
}

// Returns the senders, and whether they stand in for an author who wasn't found.
fn find_senders(headers: Header, list: Set<Person>) -> (List<Person>, Bool) {
  // The list never passes for an author.
  claim if result.0.any(sender => list.has(sender)) { result.1 }

  from = people(headers, ["from"])
  is_from_list = from.any(sender => list.has(sender))
  if is_from_list and moved_author(headers, list) is some(author) { return ([author], false) }

  // An archive may have dropped List-Post, and put the name in a comment.
  is_hidden = is_from_list or (not from.is_empty() and headers.any_value("from", has_via))
  (from, is_hidden)
}

// To pass DMARC, a list may put itself in From, and move the author to one of the other fields.
fn moved_author(headers: Header, list: Set<Person>) -> Person? {
  first_other(headers, "x-original-from", list)
    else author_by_name(headers, list)
    else first_other(headers, "reply-to", list)
}

fn first_other(headers: Header, field: Str, list: Set<Person>) -> Person? {
  people(headers, [field]).first_where(author => not list.has(author))
}

// What a list puts between the author's name and its own, as in `Ann via Dev`.
const via = " via "

fn has_via(value: [u8]) -> Bool {
  // This is asked of nearly every message, and few need decoding to tell.
  (value.contains("via") or value.contains("=?"))
    and untabbed(mime.decode_header_text(value)).contains(via)
}

// Others are in Reply-To and Cc too, in any order, so only the name tells which is the author.
fn author_by_name(headers: Header, list: Set<Person>) -> Person? {
  claim if result is some(found) { not list.has(found) }

  name = try name_before_via(headers, list)
  var author: Person? = none
  for field in ["reply-to", "cc"] {
    headers.each_mailbox(field, mailbox => {
      invariant if author is some(found) { not list.has(found) }

      if author is none
          and plain_name(mailbox) == name
          and person(mailbox.address) is some(named)
          and not list.has(named) {
        author = named
      }
    })
  }

  author
}

// A blank name is passed over, since it would match an address that has no name.
fn name_before_via(headers: Header, list: Set<Person>) -> Text? {
  var name: Text? = none
  headers.each_mailbox("from", mailbox => {
    if name is none
        and person(mailbox.address) is some(sender)
        and list.has(sender)
        and plain_name(mailbox).cut_last_text(via) is (before, some(_))
        and not before.is_blank() {
      name = before
    }
  })

  name
}

// extra/mime leaves the quotes that were escaped or encoded.
fn plain_name(mailbox: mime.Mailbox) -> Text { untabbed(mailbox.name).replace("\"", "") }

// Folding a line can leave a tab where there was a space.
pub fn untabbed(text: Str) -> Text { text.replace("\t", " ") }

// A long ID ends in its hash, so that two which begin alike stay apart.
fn id_label(id: Str) -> Label {
  if id.size <= max_label_bytes { return id }

  suffix = "#{xxh.xxh64(id).hex(16)}"
  "{id.first_bytes(max_label_bytes - suffix.size)}{suffix}"
}
