// Reads from a message's header who wrote it, to whom, when, and in which thread.
import xxh
import extra/mbox
import extra/mime
import ./dates
import ./header { Header }
import ./identity { Person }
import ./mailing_list
import ./thread_id

// A thread keeps its ID and its subject, so both are cut short to keep its size fixed.
pub const max_label_bytes = 200

pub type Label = Text where it.size <= max_label_bytes

pub data Mail {
  senders: List<Person>,
  has_hidden_author: Bool = false,  // The sender is only a stand-in, such as a list.
  recipients: List<Person>,
  sent_at: Moment?,
  thread: Label?,  // the ID of the message that began the thread
  subject: Label,
}

pub fn Mail.read(message: mbox.Message) -> Mail {
  headers = Header.of(message.bytes)
  list = mailing_list.addresses(headers)
  senders = mailing_list.senders(headers, list)
  Mail {
    senders: senders.people,
    has_hidden_author: senders.has_hidden_author,
    recipients: mailing_list.recipients(headers, list),
    sent_at: dates.sent_at(headers) else message.received_at,
    thread: thread_id.find(headers).map(id => id_label(id)),
    subject: mime.decode_header_text(headers.get("subject") else "")
      .trim()
      .first_bytes(max_label_bytes),
  }
}

// A long ID ends in its hash, so that two which begin alike stay apart.
fn id_label(id: Str) -> Label {
  if id.size <= max_label_bytes { return id }

  suffix = "#{xxh.xxh64(id).hex(16)}"
  "{id.first_bytes(max_label_bytes - suffix.size)}{suffix}"
}
