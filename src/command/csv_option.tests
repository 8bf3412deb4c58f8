// `--csv`.
import server/scenarios {
  CommandResult, check_all_or_nothing, check_concurrent, read_file, read_file_bytes, run_command,
  start_command, write_file,
}
import ../main { january, message, refusal, with_tool }
import ./people { scan_of_both, with_people }

const csv_headings = "kind,date,senders,senders_low,senders_high,participants,participants_low,participants_high,subject,id"

const old_csv: Text = "{csv_headings}\nall,,0,0,0,0,0,0,,\n"

// What is written

test "--csv - prints the CSV in place of the report" with scenarios {
  stdout = """
    {csv_headings}
    month,2024-01,3,3,4,4,4,5,,
    month,2024-02,2,2,3,2,2,3,,
    all,,4,4,5,4,4,5,,
    thread,2024-01-15,3,3,4,3,3,4,Release plan,<plan@example.org>
    thread,2024-01-22,2,2,3,2,2,3,Typo in the manual,<typo@example.net>

    """
  expected = CommandResult { stdout, stderr: "census: read 6 messages\n" }
  with_tool(() => {
    expect run_command("scan january.mbox february.mbox --csv -") == expected
    expect run_command("scan january.mbox february.mbox --csv - --save a") == expected
    expect run_command("merge a --csv -") == CommandResult { stdout }

    write_file("empty.mbox", "")
    expect run_command("scan empty.mbox --csv -").stdout == "{csv_headings}\nall,,0,0,0,0,0,0,,\n"
  })
}

test "--csv FILE is written beside the report, --people and --save" with scenarios {
  counts = """
    {csv_headings}
    month,2024-01,2,2,3,3,3,4,,
    month,2024-02,2,2,3,5,5,6,,
    all,,3,3,4,5,5,6,,
    thread,2024-01-15,3,3,4,4,4,5,Release plan,<plan@id>
    thread,2024-02-03,1,1,2,2,2,3,Re: Build failed,<b2@id>
    thread,2024-01-22,1,1,2,1,1,2,Note to self,<note@id>
    thread,2024-02-05,0,0,0,1,1,2,Unsigned,<f5@id>

    """
  with_people(() => {
    expect run_command(
      "scan ann.mbox robots.mbox --people people.txt --save both.ull --csv counts.csv"
    ) == scan_of_both()
    expect read_file("counts.csv") == counts
    expect run_command("merge both.ull --csv counts.csv")
      == CommandResult { stdout: scan_of_both().stdout }
    expect read_file("counts.csv") == counts
    expect run_command("merge both.ull --csv -") == CommandResult { stdout: counts }
  })
}

test "the CSV quotes commas and quotes, and disarms formulas" with scenarios {
  mailbox = [
    message(id: "a", subject: `Yes, the "new" server`),
    message(id: "b", subject: "=1+1"),
    message(id: "c", subject: "+1, ship it"),
    message(id: "d", subject: "-Wall is noisy"),
    message(id: "e", subject: "@ann: a=b; c"),
    message(id: "f", subject: "=?utf-8?q?caf=C3=A9=0Aau?=\n\tlait"),
    message(id: "g", subject: "").replace("Subject: \n", ""),
    message(id: "h,1", subject: "It's a comma"),
    "From a@b Mon Feb 31 10:00:00 2024\nFrom: ann@x.org\nTo: bo@x.org\n",
    "Message-ID: <i@id>\nSubject: No date\n\nHello\n\n",
  ].join("")
  stdout = """
    {csv_headings}
    month,2024-01,1,1,2,2,2,3,,
    month,undated,1,1,2,2,2,3,,
    all,,1,1,2,2,2,3,,
    thread,2024-01-15,1,1,2,2,2,3,"Yes, the ""new"" server",<a@id>
    thread,2024-01-15,1,1,2,2,2,3,'=1+1,<b@id>
    thread,2024-01-15,1,1,2,2,2,3,"'+1, ship it",<c@id>
    thread,2024-01-15,1,1,2,2,2,3,'-Wall is noisy,<d@id>
    thread,2024-01-15,1,1,2,2,2,3,'@ann: a=b; c,<e@id>
    thread,2024-01-15,1,1,2,2,2,3,café\u{fffd}au lait,<f@id>
    thread,2024-01-15,1,1,2,2,2,3,,<g@id>
    thread,2024-01-15,1,1,2,2,2,3,It's a comma,"<h,1@id>"
    thread,undated,1,1,2,2,2,3,No date,<i@id>

    """
  with_tool(() => {
    expect run_command("scan - --csv -", input: mailbox)
      == CommandResult { stdout, stderr: "census: read 9 messages, 1 with no date\n" }
  })
}

// Which files are replaced

fn expect_csv_replaced(name: Str, contents: [u8]) {
  write_file(name, contents)
  expect run_command("scan january.mbox --csv {name}") == run_command("scan january.mbox")
  expect read_file(name) == run_command("scan january.mbox --csv -").stdout
}

const not_a_csv = "only replaces an empty file or an earlier CSV"

fn expect_csv_refused(name: Str, contents: [u8]) {
  write_file(name, contents)
  ran = run_command("scan january.mbox --csv {name}")
  expect read_file_bytes(name) == contents
  expect ran == refusal("{name}: --csv {not_a_csv}")
}

test "--csv replaces an empty file or an earlier CSV" with scenarios {
  before = each("", old_csv.repeat(10_000))
  with_tool(() => {
    write_file("a", before)
    for mailbox in ["january.mbox", "february.mbox"] {
      expect run_command("scan {mailbox} --csv a") == run_command("scan {mailbox}")
      expect read_file("a") == run_command("scan {mailbox} --csv -").stdout
    }
  })
}

test "--csv replaces a CSV that a spreadsheet has saved again" with scenarios {
  with_tool(
    () => expect_csv_replaced(
      "counts.csv",
      "\u{feff}\"{csv_headings.replace(",", `";"`)}\"\r\n\"month\";\"2023-12\";3;3;4;4;4;5;;\r\n",
    )
  )
}

test "--csv never replaces mail, people or registers, even if they aren't inputs" with scenarios {
  with_people(() => {
    _ = run_command("scan ann.mbox --save a.ull")
    write_file("empty", "")
    write_file("old.gz", [0x1f, 0x8b, 8, 0])
    input = "can't replace one of the inputs"
    for (command, out, reason) in [
      ("scan ann.mbox", "./ann.mbox", input),
      ("scan ann.mbox empty", "empty", input),
      ("scan ann.mbox --people empty", "empty", input),
      ("merge a.ull", "a.ull", input),
      ("scan robots.mbox", "ann.mbox", not_a_csv),
      ("scan ann.mbox", "people.txt", not_a_csv),
      ("scan ann.mbox", "a.ull", not_a_csv),
      ("scan -", "old.gz", not_a_csv),
      ("scan ann.mbox --save empty", "empty", "and --save can't share a file"),
      ("scan ann.mbox --save new", "./new", "and --save can't share a file"),
    ] {
      before = read_file_bytes(out.trim_prefix("./"))
      expect run_command("{command} --csv {out}") == refusal("{out}: --csv {reason}")
      expect read_file_bytes(out.trim_prefix("./")) == before
    }

    expect read_file_bytes("new") is none
  })
}

test "--csv leaves people files, a message and a tar of mailboxes as they were" with scenarios {
  with_tool(() => {
    expect_csv_refused("people.txt", "Ann Lee -> <ann@x.org> <alee@old.example>\n! <ci@x.org>\n")
    expect_csv_refused("latin.txt", concat(["J", [u8(0xf6)], "rg <joerg@x.org> <j@old.example>\n"]))
    expect_csv_refused("note.eml", "From: ann@x.org\nSubject: My only copy\n\nHello\n")
    expect_csv_refused("mail.tar", concat(["jan.mbox".pad_end(512, '\0'), january]))
  })
}

test "--csv leaves a file of any other bytes" (first: u8, rest: [u8]) with scenarios {
  with_tool(() => expect_csv_refused("a", concat([[first], rest])))
}

test "--csv doesn't replace an archive that arrives during the scan" with scenarios {
  with_tool(() => {
    process = start_command("scan - --csv a")
    process.type_text(january)
    scenarios.wait(1s)
    write_file("a", january)
    process.close_input()
    expect process.wait_for_exit(1m) == 1 and process.stdout() == ""
    expect read_file("a") == january
  })
}

// The CSV's first line, as a spreadsheet may save it again.
data Headings { has_mark: Bool, is_quoted: [Bool; 10], has_semicolons: Bool, has_crlf: Bool }

fn Headings.cells(self) -> List<Text> {
  names = csv_headings.split(',').list()
  List.filled_by(10, at => if @is_quoted[at] { "\"{names[at]}\"" } else { copy names[at] })
}

// A file that has these cells in its first line.
fn Headings.file(self, cells: [Text], rest: [u8]) -> List<u8> {
  concat([
    if @has_mark { "\u{feff}" } else { "" },
    cells.join(if @has_semicolons { ";" } else { "," }),
    if @has_crlf { "\r\n" } else { "\n" },
    rest,
  ])
}

test "--csv replaces any file whose first line is the ten headings" (headings: Headings, rest: [u8])
    with scenarios {
  with_tool(() => expect_csv_replaced("a", headings.file(headings.cells(), rest)))
}

table Stray       | text: Str {
  letter          | "x"
  space           | " "
  quote           | `"`
  comma           | ","
  semicolon       | ";"
  lone_cr         | "\rx"
  line_feed       | "\n"
  byte_order_mark | "\u{feff}\u{feff}"
  address         | " <ann@x.org>"
}

type Flaw = missing | repeated | swapped | capitals | before(Stray) | after(Stray)

test "--csv leaves a file whose first line is only like the headings" (
  headings: Headings,
  flaw: Flaw,
  place: u8,
) with scenarios {
  var cells = headings.cells()
  at = Int(place) % 10
  match flaw {
    :missing => { _ = cells.remove(at) }
    :repeated => cells.push(cells[at])
    :swapped => cells.swap(at, (at + 1) % 10)
    :capitals => cells[at] = cells[at].upper_ascii()
    :before(stray) => cells[at].insert(0, stray.text)
    :after(:line_feed) if at == 9 => return  // That would only end the line.
    :after(stray) => cells[at].add(stray.text)
  }

  with_tool(() => expect_csv_refused("a", headings.file(cells, "all,,0,0,0,0,0,0,,\n")))
}

// Failures and races

test "no CSV is printed or written unless every input can be read" with scenarios {
  out = each("-", "old.csv", "new.csv")
  with_tool(() => {
    write_file("old.csv", old_csv)
    write_file("notes.txt", "Not mail\n")
    for (command, reason) in [
      ("scan january.mbox notes.txt", "notes.txt: not an mbox file"),
      ("scan january.mbox missing --save a", "missing: no such file or folder"),
      ("scan january.mbox --people notes.txt", "notes.txt: line 1: no address in angle brackets"),
      ("merge january.mbox", "january.mbox: not a file of saved registers"),
      ("scan january.mbox --save nowhere/a", "nowhere/a: no such file or folder"),
    ] {
      expect run_command("{command} --csv {out}") == refusal(reason)
      expect read_file("old.csv") == old_csv and read_file("new.csv") is none
    }
  })
}

test "a CSV that can't be written is reported before any mail is read" with scenarios {
  with_tool(() => {
    expect run_command("scan january.mbox {each("", "--save a")} --csv nowhere/counts.csv")
      == refusal("nowhere/counts.csv: no such file or folder")
    expect read_file_bytes("a") is none
  })
}

test "on a full disk, the CSV is left as it was and no counts are printed" with scenarios {
  with_tool(() => {
    write_file("a.csv", old_csv)
    scenarios.main_host().edit_disk(disk => { disk.free_bytes = 20 })
    expect run_command("scan january.mbox --csv a.csv") == CommandResult {
      exit_code: 1,
      stderr: "census: read 4 messages\ncensus: a.csv: the disk is full\n",
    }

    expect read_file("a.csv") == old_csv
  })
}

test "the CSV is written even if nobody reads the report" with scenarios {
  with_tool(() => {
    process = start_command("scan january.mbox --csv a")
    process.close_output()
    expect process.wait_for_exit(1m) == 141
    expect read_file("a") == run_command("scan january.mbox --csv -").stdout
  })
}

test "whatever fails, the CSV is the old one or the new one" with scenarios {
  with_tool(() => {
    _ = run_command("scan january.mbox --csv a")
    check_all_or_nothing("scan february.mbox --csv a")
  })
}

test "two runs that share a CSV act as if one ran after the other" with scenarios {
  with_tool(() => {
    _ = run_command("scan january.mbox --csv a")
    check_concurrent("scan january.mbox february.mbox --csv a", "scan february.mbox --csv a")
  })
}
