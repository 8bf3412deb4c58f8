// These tests run the real main on a simulated machine.
import server/scenarios { CommandResult, run_command, write_file }
import ./samples { Sample, Samples, Topic, Who, mailbox_of }

const january: Str = embed "../examples/january.mbox"

fn with_tool(scene: fn()) {
  scenarios.run(main, autostart: false, files: [("january.mbox", january)], scene)
}

fn refusal(message: Str) -> CommandResult {
  CommandResult { exit_code: 1, stderr: "census: {message}\n" }
}

test "scans a file, or standard input" with scenarios {
  expected = CommandResult {
    stdout: """
      month       senders        95% range  participants        95% range
      2024-01           3              3-4             4              4-5
      all               3              3-4             4              4-5

      thread      senders        95% range  participants        95% range  subject                                   id
      2024-01-15        2              2-3             3              3-4  Release plan                              <plan@example.org>
      2024-01-22        1              1-2             1              1-2  Typo in the manual                        <typo@example.net>

      """,
    stderr: "census: read 4 messages\n",
  }

  with_tool(() => {
    expect run_command("scan january.mbox") == expected
    expect run_command("scan -", input: january) == expected
  })
}

// The exact numbers of senders and participants, worked out from the samples alone.
fn exact_counts(messages: [Sample]) -> (Int, Int) {
  senders = Who.all.count(who => messages.any(message => message.from == who))
  participants =
    Who.all.count(who => messages.any(message => message.from == who or message.to == who))
  (senders, participants)
}

fn printed_counts(line: Str) -> (Int?, Int?) {
  cells = line.words().list()
  (cells[1].to_int(), cells[3].to_int())
}

// Expects one row for these messages if there are any, and otherwise no row.
fn expect_row(rows: [Str], messages: [Sample]) {
  expect rows.size == Int(messages.size > 0)
  if rows is [row] {
    (senders, participants) = exact_counts(messages)
    expect printed_counts(row) == (some(senders), some(participants))
  }
}

test "a few people are counted exactly, in each month and thread" (a: Samples, b: Samples)
    with scenarios {
  with_tool(() => {
    write_file("a", mailbox_of(a))
    write_file("b", mailbox_of(b))
    output = run_command("scan a b").stdout
    (months, threads) = output.cut_text("\n\n")
    all = a + b
    for month in ["2023-12", "2024-01", "undated"] {
      rows = months.lines().filter(line => line.starts_with(month))
      expect_row(rows, all.filter(message => message.when.month == month))
    }

    for topic in Topic.all {
      rows = (threads else "").lines().filter(line => line.ends_with("<{topic.name}@id>"))
      expect_row(rows, all.filter(message => message.thread == topic))
    }
  })
}

test "says how many messages couldn't be counted in full" with scenarios {
  with_tool(() => {
    expect run_command("scan -", input: "From -\nSubject: hi\n\n").stderr
      == "census: read 1 message, 1 with no sender, 1 with no date, 1 with no message ID\n"
    expect run_command("scan -").stderr == "census: read 0 messages\n"
  })
}

test "prints no counts unless every mailbox can be read" with scenarios {
  with_tool(() => {
    write_file("notes", "Dear diary\n")
    expect run_command("scan january.mbox missing") == refusal("missing: no such file or folder")
    expect run_command("scan january.mbox notes") == refusal("notes: not an mbox file")
    expect run_command("scan").exit_code == 2
  })
}
