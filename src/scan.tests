import ./samples { Samples, census_of, mailbox_of }

fn scan_in_chunks(mailbox: Str, chunk_size: Int) -> (Census, Summary) {
  var counted = Census.new(), summary = Summary {}, rest = mailbox.bytes
  count_mailbox(edit counted, edit summary, () => {
    if rest.is_empty() { return none }
    chunk = rest.first_items(chunk_size)
    rest = rest[chunk.size..]
    some(copy chunk)
  })

  (counted, summary)
}

test "where the chunks end doesn't matter" (messages: Samples) {
  (counted, summary) = scan_in_chunks(mailbox_of(messages), each(1, 7, 4096))
  expect counted == census_of(messages)
  expect summary.messages == messages.size
}

test "a mail program's own record isn't mail" {
  (counted, summary) = scan_in_chunks(
    """
      From MAILER_DAEMON  Mon Jan 15 10:00:00 2024
      From: Mail System Internal Data <MAILER-DAEMON@example.org>
      Subject: DON'T DELETE THIS MESSAGE -- FOLDER INTERNAL DATA
      X-IMAP: 1705312800 0000000001

      This text is part of the internal format of your mail folder.

      """,
    4096,
  )
  expect counted == Census.new() and summary == Summary {}
}

test "mail that has just a part of that record is counted" {
  part = each("X-IMAP: 1705312800 0000000001", "Subject: Re: FOLDER INTERNAL DATA")
  (_, summary) = scan_in_chunks("From -\nFrom: ann@example.org\n{part}\n\n", 4096)
  expect summary.messages == 1
}
