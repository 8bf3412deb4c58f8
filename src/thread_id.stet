// Finds the ID of the message that began a message's thread.
import extra/mime
import ./header { Header }

// Each message has to name its thread by itself, since following a chain of replies would mean
// remembering every message.
pub fn find(headers: Header) -> Text? {
  for field in ["references", "in-reply-to", "message-id"] {
    value = headers.get(field) else continue
    if mime.parse_message_ids(without_author(value)).first() is some(id) { return id }
  }

  none
}

// Older programs describe the parent in words, with its author's address in angle brackets before
// the ID: `Message from Bo <bo@x> of DATE <ID>`, `Bo <bo@x>'s message <ID>` or `"Bo <bo@x>" <ID>`.
fn without_author(value: [u8]) -> [u8] {
  (before, some(after)) = value.cut('>') else return value
  follows_from = after.words().first() is some(next)
    and (next == "of" or next == "dated")
    and before.words().any(word => word.equals_no_case_ascii("from"))

  if follows_from or after.starts_with("'s") or (after.starts_with("\"") and after.has('<')) {
    after
  } else {
    value
  }
}
