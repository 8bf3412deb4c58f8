import ./identity
import ./people_model { PeopleFile, PeopleLine, counted_as, roster_of }
import ./posts { Post }
import ./samples { Samples, Who, census_of, mailbox_of }

fn scan_in_chunks(
  mailbox: Str,
  chunk_size: Int,
  file: [PeopleLine] = [],
) -> (Census, Summary, Ending) {
  var counted = Census.new(), summary = Summary {}, rest = mailbox.bytes
  ending = count_mailbox(edit counted, edit summary, roster_of(file), () => {
    if rest.is_empty() { return none }
    chunk = rest.first_items(chunk_size)
    rest = rest[chunk.size..]
    some(copy chunk)
  })

  (counted, summary, ending)
}

test "where the chunks end doesn't matter" (messages: Samples) {
  (counted, summary, ending) = scan_in_chunks(mailbox_of(messages), each(1, 7, 4096))
  expect counted == census_of(messages)
  expect summary.messages == messages.size
  expect ending == :between_lines
}

test "the last byte says how a mailbox ends, whichever chunk it's in" (messages: Samples) {
  mailbox = "{mailbox_of(messages)}From -\n{each("From: ann@", "\nHello\r", "\n ", "\nFrom ")}"
  expect scan_in_chunks(mailbox, each(1, 7, 4096)).2 == :mid_line
}

fn counted_people(file: [PeopleLine], who: Who?) -> List<identity.Person> {
  named = who else return []
  normal = counted_as(file, named.address) else return []
  [identity.hash(normal)]
}

test "mail is counted as a plain model of the people file says" (
  messages: Samples,
  file: PeopleFile,
) {
  var expected = Census.new(), left_out = 0
  for sample in messages {
    senders = counted_people(file, sample.from)
    if sample.from is not none and senders.is_empty() {
      left_out += 1
    } else {
      recipients = counted_people(file, sample.to)
      expected.add(Mail { ..samples.mail_of(sample), senders, recipients })
    }
  }

  (counted, summary, _) = scan_in_chunks(mailbox_of(messages), 4096, file)
  expect counted == expected
  expect summary == Summary { ..scan_in_chunks(mailbox_of(messages), 4096).1, left_out }
}

test "a message that a person sent with a robot is the person's" {
  mailbox = "From -\nFrom: ann@example.org, bo@example.org\nTo: cy@example.net\n\n"
  expect scan_in_chunks(mailbox, 4096, [PeopleLine { names: [:ann], kind: :robots }])
    == scan_in_chunks(mailbox.replace("ann@example.org, ", ""), 4096)
}

test "a mail program's own record isn't mail" {
  (counted, summary, _) = scan_in_chunks(
    """
      From MAILER_DAEMON  Mon Jan 15 10:00:00 2024
      From: Mail System Internal Data <MAILER-DAEMON@example.org>
      Subject: DON'T DELETE THIS MESSAGE -- FOLDER INTERNAL DATA
      X-IMAP: 1705312800 0000000001

      This text is part of the internal format of your mail folder.

      """,
    4096,
  )
  expect counted == Census.new() and summary == Summary {}
}

test "mail that has just a part of that record is counted" {
  part = each("X-IMAP: 1705312800 0000000001", "Subject: Re: FOLDER INTERNAL DATA")
  (_, summary, _) = scan_in_chunks("From -\nFrom: ann@example.org\n{part}\n\n", 4096)
  expect summary.messages == 1
}

fn scan_header(fields: Str) -> (Census, Text) {
  (counted, summary, _) =
    scan_in_chunks("From - Mon Jan 15 10:00:00 2024\n{fields}Message-ID: <1@x>\n\n", 4096)
  (counted, summary.text())
}

test "an author is called hidden just when a plain model says so" (drawn: List<Post>) {
  for post in drawn {
    expect scan_header(post.header()).1.ends_with(", 1 with a hidden author")
      == post.has_hidden_author()
  }
}

// What lists and their archives make of `From: Ann <ann@x.org>`.
table Rewriting | text: Str {
  untouched     | "Ann <ann@x.org>"
  via           | "Ann via Dev <dev@x.org>"
  single_quotes | `"'Ann' via Dev" <dev@x.org>`
  folded        | "Ann\n\tvia Dev <dev@x.org>"
  other_address | "Ann via Dev <relay@x.org>"
  archived      | "dev at x.org (Ann via Dev)"
  encoded       | "dev at x.org (=?utf-8?B?QW5uIHZpYSBEZXY=?=)"
}

test "Ann's post counts her as its sender, or else says that its author is hidden" {
  (counted, summary) = scan_header(
    [
      each("", "X-Filler: {"x".repeat(header.max_piece_bytes)}\n"),
      "From: {each(Rewriting.all).text}\n",
      each("", "List-Post: <mailto:dev@x.org>\n"),
      each("", "Reply-To: dev@x.org\n", "Reply-To: ann@x.org\n", "X-Original-From: ann@x.org\n"),
      each("", "Cc: Bo <bo@x.org>\n", "Cc: bo@x.org, Ann <ann@x.org>\n"),
    ].join("")
  )

  is_ann = counted.all_months().senders == scan_header("From: ann@x.org\n").0.all_months().senders
  expect summary == if is_ann { "read 1 message" } else { "read 1 message, 1 with a hidden author" }
}

expect Summary { messages: 1200, no_thread: 3, hidden_author: 1050 }.text()
  == "read 1,200 messages, 3 with no message ID, 1,050 with a hidden author"

expect Summary { messages: 1200, hidden_author: 5, left_out: 1050 }.text()
  == "read 1,200 messages, 5 with a hidden author, 1,050 left out"
