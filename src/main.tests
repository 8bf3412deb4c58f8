// Helpers for the tests in command/, which run the real main on a simulated machine. Each file
// there has one subject.
import unicode
import server/scenarios { CommandResult, run_command, write_file }

pub const january: Str = embed "../examples/january.mbox"
const february: Str = embed "../examples/february.mbox"

// Runs the scene on a machine that has the program, and the two mailboxes in examples/.
pub fn with_tool(scene: fn()) {
  scenarios.run(
    main,
    autostart: false,
    files: [("january.mbox", january), ("february.mbox", february)],
    scene,
  )
}

pub fn refusal(reason: Str) -> CommandResult {
  CommandResult { exit_code: 1, stderr: "census: {reason}\n" }
}

// A message of 2024, as it's written in a mailbox. Its ID is `<id@id>`.
pub fn message(
  day: Str = "15 Jan",
  id: Str = "plan",
  subject: Str = "Plan",
  fields: [Str] = ["From: ann@x.org", "To: bo@x.org"],
) -> Text {
  """
    From list@x.org Mon Jan 15 10:00:00 2024
    {fields.join("\n")}
    Date: {day} 2024 10:00:00 +0000
    Subject: {subject}
    Message-ID: <{id}@id>

    Text.


    """
}

// Each month is (date, senders, participants), and the last is `all`. A thread also has its subject
// and its ID, without the `@id`.
pub fn expected_report(months: [(Str, Int, Int)], threads: [(Str, Int, Int, Str, Str)]) -> Text {
  var text = "month       senders        95% range  participants        95% range\n"
  for (date, senders, participants) in months {
    text.add("{expected_counts(date, senders, participants)}\n")
  }

  text.add("\nthread      senders        95% range  participants        95% range")
  text.add("  subject                                   id\n")
  for (date, senders, participants, subject, id) in threads {
    labels = "{unicode.pad_end(subject, 40)}  <{id}@id>"
    text.add("{expected_counts(date, senders, participants)}  {labels}\n")
  }

  text
}

// So few people are counted exactly, and a range goes one higher unless there's nobody.
fn expected_counts(date: Str, senders: Int, participants: Int) -> Text {
  require senders < 9, participants < 9

  cells = [senders, participants].map(n => "{n}              {n}-{if n == 0 { 0 } else { n + 1 }}")
  "{date.pad_end(18)}{cells.join("             ")}"
}

pub fn expect_scan(messages: [Text], stdout: Str, summary: Str) {
  with_tool(() => {
    write_file("mail", messages.join(""))
    expect run_command("scan mail") == CommandResult { stdout, stderr: "census: {summary}\n" }
  })
}
