// These tests run the real main on a simulated machine.
import codec
import sha256
import unicode
import server/scenarios {
  CommandResult, check_all_or_nothing, check_concurrent, read_file, read_file_bytes, run_command,
  start_command, write_file,
}
import ./command/people { scan_ann, scan_robots, who_is_who, with_people }
import ./samples { Sample, Samples, Topic, Who, mailbox_of }

pub const january: Str = embed "../examples/january.mbox"
const february: Str = embed "../examples/february.mbox"

// Runs the scene on a machine that has the program, and the two mailboxes in examples/.
pub fn with_tool(scene: fn()) {
  scenarios.run(
    main,
    autostart: false,
    files: [("january.mbox", january), ("february.mbox", february)],
    scene,
  )
}

pub fn refusal(reason: Str) -> CommandResult {
  CommandResult { exit_code: 1, stderr: "census: {reason}\n" }
}

// A message of 2024, as it's written in a mailbox. Its ID is `<id@id>`.
pub fn message(
  day: Str = "15 Jan",
  id: Str = "plan",
  subject: Str = "Plan",
  fields: [Str] = ["From: ann@x.org", "To: bo@x.org"],
) -> Text {
  """
    From list@x.org Mon Jan 15 10:00:00 2024
    {fields.join("\n")}
    Date: {day} 2024 10:00:00 +0000
    Subject: {subject}
    Message-ID: <{id}@id>

    Text.


    """
}

// Each month is (date, senders, participants), and the last is `all`. A thread also has its subject
// and its ID, without the `@id`.
pub fn expected_report(months: [(Str, Int, Int)], threads: [(Str, Int, Int, Str, Str)]) -> Text {
  var text = "month       senders        95% range  participants        95% range\n"
  for (date, senders, participants) in months {
    text.add("{expected_counts(date, senders, participants)}\n")
  }

  text.add("\nthread      senders        95% range  participants        95% range")
  text.add("  subject                                   id\n")
  for (date, senders, participants, subject, id) in threads {
    labels = "{unicode.pad_end(subject, 40)}  <{id}@id>"
    text.add("{expected_counts(date, senders, participants)}  {labels}\n")
  }

  text
}

// So few people are counted exactly, and a range goes one higher unless there's nobody.
fn expected_counts(date: Str, senders: Int, participants: Int) -> Text {
  require senders < 9, participants < 9

  cells = [senders, participants].map(n => "{n}              {n}-{if n == 0 { 0 } else { n + 1 }}")
  "{date.pad_end(18)}{cells.join("             ")}"
}

pub fn expect_scan(messages: [Text], stdout: Str, summary: Str) {
  with_tool(() => {
    write_file("mail", messages.join(""))
    expect run_command("scan mail") == CommandResult { stdout, stderr: "census: {summary}\n" }
  })
}

test "scans a file, or standard input" with scenarios {
  expected = CommandResult {
    stdout: """
      month       senders        95% range  participants        95% range
      2024-01           3              3-4             4              4-5
      all               3              3-4             4              4-5

      thread      senders        95% range  participants        95% range  subject                                   id
      2024-01-15        2              2-3             3              3-4  Release plan                              <plan@example.org>
      2024-01-22        1              1-2             1              1-2  Typo in the manual                        <typo@example.net>

      """,
    stderr: "census: read 4 messages\n",
  }

  with_tool(() => {
    expect run_command("scan january.mbox") == expected
    expect run_command("scan -", input: january) == expected
  })
}

// The exact numbers of senders and participants, worked out from the samples alone.
fn exact_counts(messages: [Sample]) -> (Int, Int) {
  senders = Who.all.count(who => messages.any(message => message.from == who))
  participants =
    Who.all.count(who => messages.any(message => message.from == who or message.to == who))
  (senders, participants)
}

fn printed_counts(line: Str) -> (Int?, Int?) {
  cells = line.words().list()
  (cells[1].to_int(), cells[3].to_int())
}

// Expects one row for these messages if there are any, and otherwise no row.
fn expect_row(rows: [Str], messages: [Sample]) {
  expect rows.size == Int(messages.size > 0)
  if rows is [row] {
    (senders, participants) = exact_counts(messages)
    expect printed_counts(row) == (some(senders), some(participants))
  }
}

test "a few people are counted exactly, in each month, thread and all" (a: Samples, b: Samples)
    with scenarios {
  with_tool(() => {
    write_file("a", mailbox_of(a))
    write_file("b", mailbox_of(b))
    output = run_command("scan a b").stdout
    (months, threads) = output.cut_text("\n\n")
    all = a + b
    for month in ["2023-12", "2024-01", "undated"] {
      rows = months.lines().filter(line => line.starts_with(month))
      expect_row(rows, all.filter(message => message.when.month == month))
    }

    (senders, participants) = exact_counts(all)
    expect months.lines().filter(line => line.starts_with("all")).map(line => printed_counts(line))
      == [(some(senders), some(participants))]

    for topic in Topic.all {
      rows = (threads else "").lines().filter(line => line.ends_with("<{topic.name}@id>"))
      expect_row(rows, all.filter(message => message.thread == topic))
    }
  })
}

test "says how many messages couldn't be counted in full" with scenarios {
  with_tool(() => {
    expect run_command("scan -", input: "From -\nSubject: hi\n\n").stderr
      == "census: read 1 message, 1 with no sender, 1 with no date, 1 with no message ID\n"
    expect run_command("scan -").stderr == "census: read 0 messages\n"
  })
}

test "a plus-tag doesn't split or join people whose @ is masked in another language"
    with scenarios {
  (senders, people) = each(
    ("ann en x.org (Ann); ann+lists en x.org (Ann); Ann+a+b en X.org (Ann)", 1),
    ("ann+a en x.org (Ann); ann+b en y.org (Another)", 2),
    ("ann en x.org (Ann); ann@x.org; ann+lists at x.org (Ann)", 2),
    ("root; root+cron", 1),
  )
  messages = senders.split(';').map(sender => message(fields: ["From: {sender}"]))
  report = expected_report(
    [("2024-01", people, people), ("all", people, people)],
    [("2024-01-15", people, people, "Plan", "plan")],
  )

  expect_scan(messages, report, "read {messages.size} messages")
}

test "a mailbox that stops in a line is counted and saved, with a warning" with scenarios {
  cut = message(fields: ["From: ann@x.org"])
    + message(fields: ["From: bo@x.org"]).replace("Text.\n\n", "I think that we sh")
  both = expected_report([("2024-01", 3, 4), ("all", 3, 4)], [("2024-01-15", 3, 4, "Plan", "plan")])
  with_tool(() => {
    write_file("cut.mbox", cut)
    write_file("more.mbox", message(fields: ["From: cy@x.org", "To: di@x.org"]))
    expect run_command("scan cut.mbox more.mbox --save all.ull") == CommandResult {
      stdout: both,
      stderr: "census: cut.mbox: may be cut short\ncensus: read 3 messages\n",
    }

    expect run_command("merge all.ull") == CommandResult { stdout: both }
    expect run_command("scan -", input: cut) == CommandResult {
      stdout: expected_report(
        [("2024-01", 2, 2), ("all", 2, 2)],
        [("2024-01-15", 2, 2, "Plan", "plan")],
      ),
      stderr: "census: -: may be cut short\ncensus: read 2 messages\n",
    }
  })
}

test "a mailbox's name can't break up its warning" with scenarios {
  with_tool(() => {
    write_file("a\nb", "From -\nFrom: ann@")
    expect run_command("scan 'a\nb'").stderr.lines()[0] == `census: a\x0ab: may be cut short`
  })
}

// Where a download stopped: at the end of a line, or that many bytes later.
data Cut { line: u8, bytes_later: u8, has_crlf: Bool }

fn Cut.of_january(self) -> List<u8> {
  whole = if @has_crlf { january.replace("\n", "\r\n") } else { copy january }
  lines = whole.split('\n').list()
  kept = Int(@line) % lines.size

  // A file that stops in its first line isn't known to be a mailbox.
  if kept == 0 { return [] }
  concat([lines[..kept].join("\n"), "\n", lines[kept].bytes.first_items(Int(@bytes_later))])
}

type Cuts = List<Cut> where 1 <= it.size <= 4

test "just the mailboxes that stop in a line get a warning, wherever they're cut" (cuts: Cuts)
    with scenarios {
  with_tool(() => {
    var command = "scan", warnings = ""
    for index, cut in cuts {
      mailbox = cut.of_january()
      write_file("m{index}", mailbox)
      command.add(" m{index}")
      if not mailbox.is_empty() and not mailbox.ends_with("\n") {
        warnings.add("census: m{index}: may be cut short\n")
      }
    }

    ran = run_command(command)
    expect ran.exit_code == 0 and ran.stderr.cut_text("census: read ").0 == warnings
  })
}

test "prints no counts unless every mailbox can be read" with scenarios {
  with_tool(() => {
    write_file("notes", "Dear diary\n")
    expect run_command("scan january.mbox missing") == refusal("missing: no such file or folder")
    expect run_command("scan january.mbox notes") == refusal("notes: not an mbox file")
    expect run_command("scan -", input: "From ann@x Mon Ja") == refusal("-: not an mbox file")
    expect run_command("scan").exit_code == 2
  })
}

test "merging saved runs in any order gives what one run gives" with scenarios {
  with_tool(() => {
    whole = run_command("scan january.mbox february.mbox --save whole")
    expect whole.exit_code == 0
    expect run_command("scan january.mbox --save a").exit_code == 0
    expect run_command("scan february.mbox --save b").exit_code == 0
    for inputs in ["a b", "b a", "b a b whole"] {
      expect run_command("merge {inputs} --save merged") == CommandResult { stdout: whole.stdout }
      expect read_file_bytes("merged") == read_file_bytes("whole")
    }

    expect run_command("merge a -", input: read_file_bytes("b") else []).stdout == whole.stdout
  })
}

// Old files would merge wrongly with new ones if this changed and `saved.signature` didn't.
test "the same mail is saved as the first version saved it" with scenarios {
  with_tool(() => {
    _ = run_command("scan january.mbox february.mbox --save a")
    expect codec.hex(sha256.sha256(read_file_bytes("a") else []))
      == "e286d5a7cfe0c5c5cdba41f6e5b9b08e8578351f0fb7ee186644a38fdf95a669"
  })
}

test "a merge prints and saves nothing unless every file is whole" with scenarios {
  with_tool(() => {
    _ = run_command("scan january.mbox --save a")
    file = read_file_bytes("a") else panic("it was just saved")
    write_file("short", file[..file.size - 1])
    write_file("long", concat([file, "\n"]))
    expect run_command("merge a short --save b")
      == refusal("short: the saved registers are cut short")
    expect run_command("merge a long --save b") == refusal("long: the saved registers are damaged")
    expect run_command("merge a january.mbox --save b")
      == refusal("january.mbox: not a file of saved registers")
    expect read_file_bytes("b") is none
  })
}

// Saves an empty census as if it had been counted with a people file.
fn save_with_fingerprint(name: Str, byte: u8) {
  var file = List<u8>()
  saved.write(Census.new(), [byte; 32], piece => file.extend(piece))
  write_file(name, file)
}

test "a merge refuses the first file that was counted differently" with scenarios {
  with_tool(() => {
    _ = run_command("scan january.mbox --save plain")
    save_with_fingerprint("a", 1)
    save_with_fingerprint("b", 2)
    expect run_command("merge a a --save again").exit_code == 0
    for (inputs, odd) in [("a again b plain", "b"), ("again plain", "plain"), ("plain a b", "a")] {
      expect run_command("merge {inputs} --save out")
        == refusal("{odd}: saved with a different people file")
      expect read_file_bytes("out") is none
    }
  })
}

test "--save never replaces an archive or an input" with scenarios {
  with_tool(() => {
    expect run_command("scan --save january.mbox february.mbox")
      == refusal("january.mbox: --save only replaces a file of saved registers")
    expect run_command("scan january.mbox --save ./january.mbox")
      == refusal("./january.mbox: --save can't replace one of the inputs")
    expect read_file("january.mbox") == january

    write_file("a", "")
    expect run_command("scan january.mbox --save a").exit_code == 0
    expect run_command("merge a --save a") == refusal("a: --save can't replace one of the inputs")
  })
}

// As in `download | tee a | census scan - --save a`.
test "--save doesn't replace an archive that arrives during the scan" with scenarios {
  was_empty = each(false, true)
  with_tool(() => {
    if was_empty { write_file("a", "") }
    process = start_command("scan - --save a")
    process.type_text(january)
    scenarios.wait(1s)
    write_file("a", january)
    process.close_input()
    expect process.wait_for_exit(1m) == 1
    expect read_file("a") == january
  })
}

test "a file that can't be saved is reported before any mail is read" with scenarios {
  with_tool(() => {
    expect run_command("scan january.mbox --save nowhere/a")
      == refusal("nowhere/a: no such file or folder")
  })
}

test "the registers are saved even if nobody reads the report" with scenarios {
  with_tool(() => {
    process = start_command("scan january.mbox --save a")
    process.close_output()
    expect process.wait_for_exit(1m) == 141
    expect run_command("merge a").stdout == run_command("scan january.mbox").stdout
  })
}

test "whatever fails, the saved registers are the old ones or the new ones" with scenarios {
  with_tool(() => {
    _ = run_command("scan january.mbox --save a")
    check_all_or_nothing("scan february.mbox --save a", reads: ["merge a"])
  })
}

test "two runs that share a saved file act as if one ran after the other" with scenarios {
  other = each("scan january.mbox february.mbox --save a", "merge a")
  with_tool(() => {
    _ = run_command("scan january.mbox --save a")
    check_concurrent(other, "scan february.mbox --save a", reads: ["merge a"])
  })
}

test "--save never replaces a people file, even an empty one" with scenarios {
  with_people(() => {
    write_file("empty.txt", "")
    expect run_command("scan ann.mbox --people people.txt --people empty.txt --save ./empty.txt")
      == refusal("./empty.txt: --save can't replace one of the inputs")
    expect run_command("scan ann.mbox --save people.txt")
      == refusal("people.txt: --save only replaces a file of saved registers")
    expect read_file("empty.txt") == "" and read_file("people.txt") == who_is_who
  })
}

const would_lose = "--save would lose what's in this file, since the merge doesn't include it"

test "merge --save *.ull leaves the first file as it was" with scenarios {
  with_tool(() => {
    _ = run_command("scan january.mbox --save jan.ull")
    _ = run_command("scan february.mbox --save feb.ull")
    before = read_file_bytes("feb.ull")
    ran = run_command("merge --save feb.ull jan.ull")
    expect run_command("merge feb.ull").stdout == run_command("scan february.mbox").stdout
    expect ran == refusal("feb.ull: {would_lose}") and read_file_bytes("feb.ull") == before
  })
}

test "a merge can be rebuilt from more runs" with scenarios {
  with_people(() => {
    write_file("mar.mbox", message("01 Mar", "m", "Spring", ["From: gus@x.org"]))
    _ = run_command(scan_ann)
    _ = run_command(scan_robots)
    _ = run_command("scan robots.mbox mar.mbox --people people.txt --save spring.ull")
    whole = run_command("scan ann.mbox robots.mbox mar.mbox --people people.txt --save whole.ull")
    expect run_command("merge ann.ull spring.ull --save robots.ull")
      == CommandResult { stdout: whole.stdout }
    expect read_file_bytes("robots.ull") == read_file_bytes("whole.ull")
  })
}

// Expects `merge new --save all` to go ahead just when one run over the mail of both files would
// save what `new` holds.
fn expect_nothing_lost(in_all: [Sample], in_new: [Sample]) {
  with_tool(() => {
    write_file("a", mailbox_of(in_all))
    write_file("b", mailbox_of(in_new))
    _ = run_command("scan a --save all")
    _ = run_command("scan a b --save both")
    stdout = run_command("scan b --save new").stdout
    before = read_file_bytes("all")

    ran = run_command("merge new --save all --csv counts.csv")
    if read_file_bytes("both") == read_file_bytes("new") {
      expect ran == CommandResult { stdout } and read_file_bytes("all") == read_file_bytes("new")
    } else {
      expect read_file_bytes("all") == before and read_file("counts.csv") is none
      expect ran == refusal("all: {would_lose}")
    }
  })
}

test "merge --save replaces just the registers that would add nothing" (
  common: Samples,
  only_old: Sample?,
  only_new: Samples,
) with scenarios {
  expect_nothing_lost(
    if only_old is some(sample) { common + [sample] } else { common },
    common + only_new,
  )
}

// Each of these differs from the merge in one way, which drawn mail seldom does.
test "merge --save loses no row, person, date or subject" with scenarios {
  kept = Sample { from: :ann, to: :bo, when: :january, thread: :tea, subject: :tea }
  nobody = Sample { ..kept, from: none, to: none, thread: none }
  others = [Sample { ..nobody, from: :cy, to: :di }, Sample { ..nobody, when: :december }]
  lost = each(
    Sample { ..nobody, when: :undated },                 // a month
    Sample { ..nobody, from: :di },                      // its sender
    Sample { ..nobody, when: :december, to: :di },       // its participant
    Sample { ..nobody, thread: :jam },                   // a thread
    Sample { ..kept, from: :cy },                        // its sender
    Sample { ..kept, to: :di },                          // its participant
    Sample { ..nobody, when: :december, thread: :tea },  // its date
    Sample { ..kept, subject: :jam },                    // its subject
  )
  expect_nothing_lost([kept, lost], others + [kept, Sample { ..kept, from: none, to: :cy }])
}

test "merge --save leaves registers that are damaged, or were counted differently" with scenarios {
  with_tool(() => {
    _ = run_command("scan january.mbox --save plain")
    file = read_file_bytes("plain") else panic("it was just saved")
    write_file("short", file[..file.size - 1])
    write_file("long", concat([file, "\n"]))
    write_file("nothing", "")
    _ = run_command("scan nothing --save nobody")
    save_with_fingerprint("a", 1)
    save_with_fingerprint("b", 2)
    different = "saved with a different people file"
    for (input, out, reason) in [
      ("plain", "short", "the saved registers are cut short"),
      ("plain", "long", "the saved registers are damaged"),
      ("plain", "a", different),
      ("a", "nobody", different),
      ("a", "plain", different),
      ("a", "b", different),
    ] {
      before = read_file_bytes(out)
      expect run_command("merge {input} --save {out}") == refusal("{out}: {reason}")
      expect read_file_bytes(out) == before
    }

    // There's nothing to lose in an empty file, and a scan replaces any saved registers.
    expect run_command("merge a --save nothing").exit_code == 0
    for out in ["short", "long", "a", "plain"] {
      expect run_command("scan february.mbox --save {out}") == run_command("scan february.mbox")
    }
  })
}

test "merge --save doesn't replace registers that arrive during the merge" with scenarios {
  with_tool(() => {
    _ = run_command("scan january.mbox --save jan.ull")
    process = start_command("merge jan.ull - --save a")
    scenarios.wait(1s)
    stdout = run_command("scan february.mbox --save a").stdout
    process.type_bytes(read_file_bytes("jan.ull") else panic("it was just saved"))
    process.close_input()
    expect process.wait_for_exit(1m) == 1 and process.stdout() == ""
    expect run_command("merge a").stdout == stdout
  })
}

test "of two merges into one file, the second doesn't lose the first's counts" with scenarios {
  set_time_limit(120s)
  is_new = each(false, true)
  with_tool(() => {
    _ = run_command("scan january.mbox --save old")
    _ = run_command("scan - --save b", input: message())
    _ = run_command("scan february.mbox --save c")
    if not is_new { _ = run_command("merge old --save all") }
    check_concurrent("merge old b --save all", "merge old c --save all")
  })
}

test "whatever fails, a merge leaves the old registers or the new ones" with scenarios {
  with_tool(() => {
    _ = run_command("scan january.mbox --save a")
    _ = run_command("scan february.mbox --save b")
    _ = run_command("merge a --save all")
    check_all_or_nothing("merge a b --save all", reads: ["merge all"])
  })
}
