// What `scan` makes of its mailboxes.
import server/scenarios { CommandResult, run_command, write_file }
import ../main { expect_scan, expected_report, january, message, refusal, with_tool }
import ../samples { Sample, Samples, Topic, Who, mailbox_of }

test "scans a file, or standard input" with scenarios {
  expected = CommandResult {
    stdout: """
      month       senders        95% range  participants        95% range
      2024-01           3              3-4             4              4-5
      all               3              3-4             4              4-5

      thread      senders        95% range  participants        95% range  subject                                   id
      2024-01-15        2              2-3             3              3-4  Release plan                              <plan@example.org>
      2024-01-22        1              1-2             1              1-2  Typo in the manual                        <typo@example.net>

      """,
    stderr: "census: read 4 messages\n",
  }

  with_tool(() => {
    expect run_command("scan january.mbox") == expected
    expect run_command("scan -", input: january) == expected
  })
}

test "the README's example prints what it shows" with scenarios {
  stdout = """
    month       senders        95% range  participants        95% range
    2024-01           3              3-4             4              4-5
    2024-02           2              2-3             2              2-3
    all               4              4-5             4              4-5

    thread      senders        95% range  participants        95% range  subject                                   id
    2024-01-15        3              3-4             3              3-4  Release plan                              <plan@example.org>
    2024-01-22        2              2-3             2              2-3  Typo in the manual                        <typo@example.net>

    """
  with_tool(() => {
    expect run_command("scan january.mbox february.mbox")
      == CommandResult { stdout, stderr: "census: read 6 messages\n" }
  })
}

// Who is counted

// The exact numbers of senders and participants, worked out from the samples alone.
fn exact_counts(messages: [Sample]) -> (Int, Int) {
  senders = Who.all.count(who => messages.any(message => message.from == who))
  participants =
    Who.all.count(who => messages.any(message => message.from == who or message.to == who))
  (senders, participants)
}

fn printed_counts(line: Str) -> (Int?, Int?) {
  cells = line.words().list()
  (cells[1].to_int(), cells[3].to_int())
}

// Expects one row for these messages if there are any, and otherwise no row.
fn expect_row(rows: [Str], messages: [Sample]) {
  expect rows.size == Int(messages.size > 0)
  if rows is [row] {
    (senders, participants) = exact_counts(messages)
    expect printed_counts(row) == (some(senders), some(participants))
  }
}

test "a few people are counted exactly, in each month, thread and all" (a: Samples, b: Samples)
    with scenarios {
  with_tool(() => {
    write_file("a", mailbox_of(a))
    write_file("b", mailbox_of(b))
    output = run_command("scan a b").stdout
    (months, threads) = output.cut_text("\n\n")
    all = a + b
    for month in ["2023-12", "2024-01", "undated"] {
      rows = months.lines().filter(line => line.starts_with(month))
      expect_row(rows, all.filter(message => message.when.month == month))
    }

    (senders, participants) = exact_counts(all)
    expect months.lines().filter(line => line.starts_with("all")).map(line => printed_counts(line))
      == [(some(senders), some(participants))]

    for topic in Topic.all {
      rows = (threads else "").lines().filter(line => line.ends_with("<{topic.name}@id>"))
      expect_row(rows, all.filter(message => message.thread == topic))
    }
  })
}

test "a plus-tag doesn't split or join people whose @ is masked in another language"
    with scenarios {
  (senders, people) = each(
    ("ann en x.org (Ann); ann+lists en x.org (Ann); Ann+a+b en X.org (Ann)", 1),
    ("ann+a en x.org (Ann); ann+b en y.org (Another)", 2),
    ("ann en x.org (Ann); ann@x.org; ann+lists at x.org (Ann)", 2),
    ("root; root+cron", 1),
  )
  messages = senders.split(';').map(sender => message(fields: ["From: {sender}"]))
  report = expected_report(
    [("2024-01", people, people), ("all", people, people)],
    [("2024-01-15", people, people, "Plan", "plan")],
  )

  expect_scan(messages, report, "read {messages.size} messages")
}

test "groups, quotes, capitals, tags and masks add nobody, and join nobody" with scenarios {
  messages = [
    message(fields: [
      `From: "Lee, Ann" <Ann+dev@X.org>`,
      "To: Team: bo@x.org, Diaz, Cy <cy@x.org>;",
      "Bcc: +15550100@sms.example, +15550101+work@sms.example",
    ]),
    message(fields: [
      "From: ann at x.org (Ann)",
      `To: "bo"@x.org, b.o@x.org`,
      "Cc: ÅSA@x.org, åsa+a+b@x.org",
    ]),
  ]
  report =
    expected_report([("2024-01", 1, 7), ("all", 1, 7)], [("2024-01-15", 1, 7, "Plan", "plan")])
  expect_scan(messages, report, "read 2 messages")
}

test "a crowd is estimated more closely in its month than in its thread" with scenarios {
  everyone = List.filled_by(300, n => "u{n + 1}@x.org").chunks(6).map(line => line.join(", "))
  to = "To: {everyone.join(",\n ")}"
  report = """
    month       senders        95% range  participants        95% range
    2024-01           1              1-2           301          300-306
    all               1              1-2           301          300-306

    thread      senders        95% range  participants        95% range  subject                                   id
    2024-01-15        1              1-2           325          297-360  To everyone                               <all@id>

    """
  expect_scan(
    [message("15 Jan", "all", "To everyone", ["From: ann@x.org", to])],
    report,
    "read 1 message",
  )
}

// Months and threads

test "a month is in UTC, and is the separator's if Date can't be read" with scenarios {
  messages = [
    ("ann", "Wed, 31 Jan 2024 23:30:00 -0500", "Late in New York"),
    ("bo", "Mon, 1 Jan 2024 09:00:00 +1300", "Early in Auckland"),
    ("cy", "Sun, 31 Mar 2024 23:30:00 Pacific Standard Time", "A zone in words"),
    ("di", "2024-04-05 10:00:00", "A date that can't be read"),
  ].map(((name, date, subject)) => {
    message("15 Jan", name, subject, ["From: {name}@x.org"])
      .replace("Mon Jan 15", "Sat Jun 15")
      .replace("15 Jan 2024 10:00:00 +0000", date)
  })

  report = expected_report(
    [("2023-12", 1, 1), ("2024-02", 1, 1), ("2024-03", 1, 1), ("2024-06", 1, 1), ("all", 4, 4)],
    [
      ("2024-02-01", 1, 1, "Late in New York", "ann"),
      ("2023-12-31", 1, 1, "Early in Auckland", "bo"),
      ("2024-03-31", 1, 1, "A zone in words", "cy"),
      ("2024-06-15", 1, 1, "A date that can't be read", "di"),
    ],
  )

  expect_scan(messages, report, "read 4 messages")
}

test "a message is in the thread that it names, which splits without References" with scenarios {
  long_id = "x".repeat(220)
  messages = [
    message(subject: "DON'T DELETE THIS MESSAGE -- FOLDER INTERNAL DATA", fields: [
      "From: Mail System Internal Data <MAILER-DAEMON@x.org>",
      "X-IMAP: 1705312800 0000000001",
    ]),
    message("15 Jan", "tea", "Tea", ["From: ann@x.org", "Content-Length: 9000"]),
    message("16 Jan", "2", "Re: Tea", [
      "From: bo@x.org",
      `In-Reply-To: Message from Ann <ann@x.org> of "Mon, 15 Jan 2024" <tea@id>`,
    ]),
    message("17 Jan", "3", "Re: Tea", [
      "From: cy@x.org",
      "In-Reply-To: <2@id>",
      "References: <tea@id> <2@id>",
    ]),
    message("18 Jan", "4", "Re: Tea", ["From: di@x.org", "In-Reply-To: <3@id>"]),
    message("19 Jan", "5", "No ID", ["From: ed@x.org"]).replace("Message-ID: <5@id>\n", ""),
    message("20 Jan", long_id, "a{"é".repeat(120)}", ["From: flo@x.org"]),
  ]
  report = expected_report(
    [("2024-01", 6, 6), ("all", 6, 6)],
    [
      ("2024-01-15", 3, 3, "Tea", "tea"),
      ("2024-01-18", 1, 1, "Re: Tea", "3"),
      ("2024-01-20", 1, 1, "a{"é".repeat(99)}", long_id),
    ],
  ).replace("{long_id}@id", "{"x".repeat(183)}#c67a66be69eebd61")

  expect_scan(messages, report, "read 6 messages, 1 with no message ID")
}

// Warnings and refusals

test "says how many messages couldn't be counted in full" with scenarios {
  with_tool(() => {
    expect run_command("scan -", input: "From -\nSubject: hi\n\n").stderr
      == "census: read 1 message, 1 with no sender, 1 with no date, 1 with no message ID\n"
    expect run_command("scan -").stderr == "census: read 0 messages\n"
  })
}

test "a mailbox that stops in a line is counted and saved, with a warning" with scenarios {
  cut = message(fields: ["From: ann@x.org"])
    + message(fields: ["From: bo@x.org"]).replace("Text.\n\n", "I think that we sh")
  both = expected_report([("2024-01", 3, 4), ("all", 3, 4)], [("2024-01-15", 3, 4, "Plan", "plan")])
  with_tool(() => {
    write_file("cut.mbox", cut)
    write_file("more.mbox", message(fields: ["From: cy@x.org", "To: di@x.org"]))
    expect run_command("scan cut.mbox more.mbox --save all.ull") == CommandResult {
      stdout: both,
      stderr: "census: cut.mbox: may be cut short\ncensus: read 3 messages\n",
    }

    expect run_command("merge all.ull") == CommandResult { stdout: both }
    expect run_command("scan -", input: cut) == CommandResult {
      stdout: expected_report(
        [("2024-01", 2, 2), ("all", 2, 2)],
        [("2024-01-15", 2, 2, "Plan", "plan")],
      ),
      stderr: "census: -: may be cut short\ncensus: read 2 messages\n",
    }
  })
}

test "a mailbox's name can't break up its warning" with scenarios {
  with_tool(() => {
    write_file("a\nb", "From -\nFrom: ann@")
    expect run_command("scan 'a\nb'").stderr.lines()[0] == `census: a\x0ab: may be cut short`
  })
}

// Where a download stopped: at the end of a line, or that many bytes later.
data Cut { line: u8, bytes_later: u8, has_crlf: Bool }

fn Cut.of_january(self) -> List<u8> {
  whole = if @has_crlf { january.replace("\n", "\r\n") } else { copy january }
  lines = whole.split('\n').list()
  kept = Int(@line) % lines.size

  // A file that stops in its first line isn't known to be a mailbox.
  if kept == 0 { return [] }
  concat([lines[..kept].join("\n"), "\n", lines[kept].bytes.first_items(Int(@bytes_later))])
}

type Cuts = List<Cut> where 1 <= it.size <= 4

test "just the mailboxes that stop in a line get a warning, wherever they're cut" (cuts: Cuts)
    with scenarios {
  with_tool(() => {
    var command = "scan", warnings = ""
    for index, cut in cuts {
      mailbox = cut.of_january()
      write_file("m{index}", mailbox)
      command.add(" m{index}")
      if not mailbox.is_empty() and not mailbox.ends_with("\n") {
        warnings.add("census: m{index}: may be cut short\n")
      }
    }

    ran = run_command(command)
    expect ran.exit_code == 0 and ran.stderr.cut_text("census: read ").0 == warnings
  })
}

test "prints no counts unless every mailbox can be read" with scenarios {
  with_tool(() => {
    write_file("notes", "Dear diary\n")
    expect run_command("scan january.mbox missing") == refusal("missing: no such file or folder")
    expect run_command("scan january.mbox notes") == refusal("notes: not an mbox file")
    expect run_command("scan -", input: "From ann@x Mon Ja") == refusal("-: not an mbox file")
    expect run_command("scan").exit_code == 2
  })
}
