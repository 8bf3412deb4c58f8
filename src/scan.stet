// Feeds a mailbox to a census, one message at a time.
import system
import extra/mbox
import ./census { Census }
import ./header
import ./mail { Mail }
import ./roster { Roster }

// How many messages were read, and how many of them couldn't be counted in full.
pub data Summary {
  messages: Int = 0,
  no_sender: Int = 0,
  no_date: Int = 0,
  no_thread: Int = 0,
  hidden_author: Int = 0,
  left_out: Int = 0,  // sent only by robots
}

// An mbox file has no mark at its end, so an unfinished line is the only sign of a cut.
pub type Ending = between_lines | mid_line

// `next_chunk` returns the mailbox a piece at a time, and then none.
pub fn count_mailbox<E>(
  edit counted: Census,
  edit summary: Summary,
  people: Roster,
  next_chunk: fn() -> List<u8>? fails E | mbox.FormatError | mbox.TooLargeError,
) -> Ending {
  var reader = mbox.Reader.new()
  reader.max_message_bytes = system.no_limit

  // One false Content-Length would make the reader hold the rest of the archive in memory.
  reader.trusts_content_length = false

  var ending = Ending.between_lines
  while reader.next(() => noting_ending(next_chunk(), edit ending)) is some(message) {
    found = Mail.read(message)
    if is_folder_record(message, found.subject) { continue }

    summary.messages += 1
    summary.no_sender += Int(found.senders.is_empty())
    summary.no_date += Int(found.sent_at is none)
    summary.no_thread += Int(found.thread is none)
    summary.hidden_author += Int(found.has_hidden_author)
    if people.apply(found) is some(kept) { counted.add(kept) } else { summary.left_out += 1 }
  }

  ending
}

// Passes a chunk on, and notes how the mailbox would end if it were the last.
fn noting_ending(take chunk: List<u8>?, edit ending: Ending) -> List<u8>? {
  if chunk?.last() is some(byte) {
    ending = if byte == '\n' { :between_lines } else { :mid_line }
  }

  chunk
}

// extra/mbox only looks for an X-IMAP field, which real mail can have too. That takes many times
// the size of the header, but a record is always small.
fn is_folder_record(message: mbox.Message, subject: Str) -> Bool {
  subject.contains("FOLDER INTERNAL DATA")
    and message.bytes.size <= header.max_piece_bytes
    and message.is_folder_data()
}

pub fn Summary.text(self) -> Text {
  var line = "read {@messages.with_noun("message", "messages")}"
  for (count, lack) in [
    (@no_sender, "no sender"),
    (@no_date, "no date"),
    (@no_thread, "no message ID"),
    (@hidden_author, "a hidden author"),
  ] {
    if count > 0 { line.add(", {count.with_commas()} with {lack}") }
  }

  if @left_out > 0 { line.add(", {@left_out.with_commas()} left out") }
  line
}
