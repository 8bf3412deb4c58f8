// `scan --people`.
import codec
import sha256
import server/scenarios { CommandResult, read_file_bytes, run_command, write_file }
import ../people_model { PeopleFile }
import ../main { expected_report, message, refusal, with_tool }
import ../samples { Samples, mailbox_of }

const ann_moves: Text = [
  message("15 Jan", "plan", "Release plan", ["From: Ann <ann@x.org>", "To: bo@x.org"]),
  message("16 Jan", "j2", "Re: Release plan", [
    "From: Bo <bo@x.org>",
    "To: alee@old.example",
    "Cc: cy@x.org",
    "References: <plan@id>",
  ]),
  message("17 Jan", "j3", "Re: Release plan", [
    "From: annie at home.example (Annie)",
    "To: bo@x.org",
    "References: <plan@id>",
  ]),
  message("22 Jan", "note", "Note to self", ["From: A.Lee+notes@UNI.example", "To: ann@x.org"]),
].join("")

const robots_post: Text = [
  message("01 Feb", "b1", "Build passed", ["From: builds@ci.example", "To: dee@x.org"]),
  message("02 Feb", "b2", "Build failed", ["From: Jenkins <jenkins@ci.example>", "To: dee@x.org"]),
  message("03 Feb", "f3", "Re: Build failed", [
    "From: alee@old.example",
    "To: jenkins@ci.example",
    "Cc: bo@x.org",
    "References: <b2@id>",
  ]),
  message("04 Feb", "f4", "Re: Release plan", [
    "From: builds@ci.example, cy@x.org",
    "To: fay@x.org",
    "References: <plan@id>",
  ]),
  message("05 Feb", "f5", "Unsigned", ["To: eve@x.org, builds@ci.example"]),
  message("01 Mar", "b3", "Build passed", [
    "From: builds@ci.example, jenkins@ci.example",
    "To: dee@x.org",
  ]),
].join("")

pub const who_is_who = """
  # Who is who
  Ann Lee <ann@x.org> <ALee+lists@old.example>   # never <bo@x.org>
  <annie@home.example> <a.lee@uni.example>

  Bo <bo@x.org>
  <alee at old.example> Annie <annie@home.example>
    ! <builds@ci.example>
  <Builds@ci.example> <jenkins@ci.example>

  """

pub const scan_ann = "scan ann.mbox --people people.txt --save ann.ull"

// Together these files say what people.txt does.
pub const scan_robots =
  "scan --people robots.txt --people aliases.txt robots.mbox --save robots.ull"

// Adds two mailboxes to the machine, and people files for them.
pub fn with_people(scene: fn()) {
  with_tool(() => {
    write_file("ann.mbox", ann_moves)
    write_file("robots.mbox", robots_post)
    write_file("people.txt", who_is_who)
    write_file(
      "aliases.txt",
      "<A.Lee@uni.example> <annie@home.example> <alee@old.example> <ann@x.org>\r\n<ann@x.org> <alee@old.example>",
    )
    write_file(
      "robots.txt",
      "!<jenkins@ci.example>\n! The build server <builds+nightly@ci.example>\n",
    )
    write_file("nobody.txt", "# Names only\nAnn Lee <ann@x.org>\n<Bo@x.org> <bo+dev@x.org>\n")
    scene()
  })
}

// What a scan of both mailboxes prints, with people.txt.
pub fn scan_of_both() -> CommandResult {
  CommandResult {
    stdout: expected_report(
      [("2024-01", 2, 3), ("2024-02", 2, 5), ("all", 3, 5)],
      [
        ("2024-01-15", 3, 4, "Release plan", "plan"),
        ("2024-02-03", 1, 2, "Re: Build failed", "b2"),
        ("2024-01-22", 1, 1, "Note to self", "note"),
        ("2024-02-05", 0, 1, "Unsigned", "f5"),
      ],
    ),
    stderr: "census: read 10 messages, 1 with no sender, 3 left out\n",
  }
}

// Who is counted

test "addresses that the people file chains are one person" with scenarios {
  expected = CommandResult {
    stdout: expected_report(
      [("2024-01", 2, 3), ("all", 2, 3)],
      [("2024-01-15", 2, 3, "Release plan", "plan"), ("2024-01-22", 1, 1, "Note to self", "note")],
    ),
    stderr: "census: read 4 messages\n",
  }

  with_people(() => { expect run_command(scan_ann) == expected })
}

test "robots are nobody, and what only they sent is left out" with scenarios {
  expected = CommandResult {
    stdout: expected_report(
      [("2024-02", 2, 5), ("all", 2, 5)],
      [
        ("2024-02-03", 1, 2, "Re: Build failed", "b2"),
        ("2024-02-04", 1, 2, "Re: Release plan", "plan"),
        ("2024-02-05", 0, 1, "Unsigned", "f5"),
      ],
    ),
    stderr: "census: read 6 messages, 1 with no sender, 3 left out\n",
  }

  with_people(() => { expect run_command(scan_robots) == expected })
}

test "naming a list as a robot loses no post whose author was found" with scenarios {
  posts = [
    message("01 Apr", "q", "Question", [
      "From: Ann via Dev <dev@lists.example>",
      "To: dev@old-lists.example",
      "Cc: Ann <ann@x.org>",
      "List-Post: <mailto:dev@lists.example>",
    ]),
    message("02 Apr", "l2", "Re: Question", [
      "From: Annie via Dev <dev@lists.example>",
      "Reply-To: annie@home.example",
      "To: bo@x.org",
      "List-Post: <mailto:dev@lists.example>",
      "References: <q@id>",
    ]),
    message("03 Apr", "l3", "Re: Question", [
      "From: Cy via Dev <dev@lists.example>",
      "To: dee@x.org",
      "List-Post: <mailto:dev@lists.example>",
      "References: <q@id>",
    ]),
    message("04 Apr", "l4", "Re: Question", [
      "From: Builds via Dev <dev@lists.example>",
      "Reply-To: builds@ci.example",
      "To: dee@x.org",
      "List-Post: <mailto:dev@lists.example>",
      "References: <q@id>",
    ]),
  ].join("")
  expected = CommandResult {
    stdout: expected_report(
      [("2024-04", 1, 2), ("all", 1, 2)],
      [("2024-04-01", 1, 2, "Question", "q")],
    ),
    stderr: "census: read 4 messages, 1 with a hidden author, 2 left out\n",
  }

  with_tool(() => {
    write_file(
      "people.txt",
      "! <dev@lists.example> <dev@old-lists.example> <builds@ci.example>\n<ann@x.org> <annie@home.example>\n",
    )
    expect run_command("scan - --people people.txt", input: posts) == expected
  })
}

test "a people file that joins nobody is the same as none" with scenarios {
  expected = CommandResult {
    stdout: expected_report(
      [("2024-02", 4, 8), ("2024-03", 2, 3), ("all", 4, 8)],
      [
        ("2024-02-02", 2, 4, "Build failed", "b2"),
        ("2024-03-01", 2, 3, "Build passed", "b3"),
        ("2024-02-04", 2, 3, "Re: Release plan", "plan"),
        ("2024-02-01", 1, 2, "Build passed", "b1"),
        ("2024-02-05", 0, 2, "Unsigned", "f5"),
      ],
    ),
    stderr: "census: read 6 messages, 1 with no sender\n",
  }

  with_people(() => {
    expect run_command("scan robots.mbox --people nobody.txt --save a") == expected
    expect run_command("scan robots.mbox --save b") == expected
    expect read_file_bytes("a") == read_file_bytes("b")
  })
}

// Which runs agree

// Runs that agree would be refused if the fingerprint changed between versions.
test "a people file is saved as it first was, and without its addresses" with scenarios {
  with_people(() => {
    _ = run_command(scan_ann)
    file = read_file_bytes("ann.ull") else panic("it was just saved")
    expect not file.contains("example") and not file.contains("x.org")
    expect codec.hex(sha256.sha256(file))
      == "6a64b573f654e31f6c40dc6f960b6fd1f909e93f90606212d36bd98546db8e81"
  })
}

test "runs merge if their people files say the same in other words" with scenarios {
  expected = CommandResult { stdout: scan_of_both().stdout }
  with_people(() => {
    _ = run_command(scan_ann)
    _ = run_command(scan_robots)
    expect run_command("merge robots.ull ann.ull robots.ull --save both.ull") == expected

    _ = run_command("scan robots.mbox --people nobody.txt --save plain.ull")
    expect run_command("merge both.ull ann.ull plain.ull")
      == refusal("plain.ull: saved with a different people file")

    wrong = run_command("merge ann.ull robots.ull --people people.txt")
    expect wrong.exit_code == 2 and wrong.stdout == ""
  })
}

test "two runs merge into one run's result, unless they treat someone differently" (
  a: Samples,
  b: Samples,
  file: PeopleFile,
  more: people_model.PeopleLine,
) with scenarios {
  agree = people_model.treatment(file + [more]) == people_model.treatment(file)
  with_tool(() => {
    write_file("a", mailbox_of(a))
    write_file("b", mailbox_of(b))
    write_file("people", people_model.text_of(file))
    write_file("reversed", people_model.text_of(file.reversed()))
    write_file("more", people_model.text_of([more]))
    whole = run_command("scan a b --people people --save whole.ull")
    expect run_command("scan a --people people --save a.ull").exit_code == 0
    expect run_command("scan b --people more --people reversed --save b.ull").exit_code == 0
    for (first, second) in [("a.ull", "b.ull"), ("b.ull", "a.ull")] {
      merged = run_command("merge {first} {second} --save merged")
      if agree {
        expect merged == CommandResult { stdout: whole.stdout }
        expect read_file_bytes("merged") == read_file_bytes("whole.ull")
      } else {
        expect merged == refusal("{second}: saved with a different people file")
        expect read_file_bytes("merged") is none
      }
    }
  })
}

// How the file is read

test "a bad people file stops the scan before any mail is read" with scenarios {
  with_people(() => {
    write_file(
      "bad.txt",
      "# Who is who\n\n<ann@x.org> <alee@old.example <annie@home.example>\n<bo@x.org> <bob@x.org>\n",
    )
    expect run_command("scan ann.mbox --people bad.txt")
      == refusal("bad.txt: line 3: a < isn't closed")
    expect run_command("scan absent.mbox --people people.txt --people bad.txt --save a")
      == refusal("bad.txt: line 3: a < isn't closed")
    expect run_command("scan absent.mbox --people missing --people people.txt --save a")
      == refusal("missing: no such file or folder")
    expect read_file_bytes("a") is none
  })
}

test "a byte-order mark doesn't turn the first line's robots into people" with scenarios {
  with_people(() => {
    write_file("marked.txt", "\u{feff}! <builds@ci.example> <jenkins@ci.example>\r\n")
    expect run_command("scan robots.mbox --people marked.txt")
      == run_command("scan robots.mbox --people robots.txt")
  })
}

fn scan_both_with(file: [u8]) -> CommandResult {
  write_file("people", file)
  run_command("scan ann.mbox robots.mbox --people people")
}

test "a byte-order mark is only dropped at the start of a people file" with scenarios {
  with_people(() => {
    expect scan_both_with("\u{feff}\r\n\u{feff}\r\n")
      == refusal("people: line 2: no address in angle brackets")
  })
}

const lone_cr = "a CR that isn't at the end of the line"

test "a people file whose lines end in CR alone is refused" with scenarios {
  with_people(() => {
    expect scan_both_with("<ann@x.org> <alee@old.example>\r<bo@x.org> <bo@old.example>\r")
      == refusal("people: line 1: {lone_cr}")
    expect scan_both_with("<ann@x.org> <alee@old.example>\r\n# Robots\r! <builds@ci.example>\r")
      == refusal("people: line 2: {lone_cr}")
  })
}

test "a line of a people file may end in a CR, even the last" with scenarios {
  file = who_is_who.replace("\n", "\r\n")
  with_people(() => {
    expect scan_both_with(file.trim_suffix("\n")) == scan_of_both()
  })
}

test "only a line's last CR is part of its ending" with scenarios {
  line = each("", "# Robots", "<ann@x.org>", "<ann@x.org")
  with_people(() => {
    for ending in ["\r\r", "\r\r\n", "\r \n"] {
      expect scan_both_with("\r\n{line}{ending}") == refusal("people: line 2: {lone_cr}")
    }

    expect scan_both_with("{line}\n\r") == scan_both_with(line)
  })
}

type Scrap = cr | alias | robot | comment | blank | unclosed | not_utf8 | byte_order_mark

fn Scrap.bytes(self) -> List<u8> {
  match self {
    :cr => ['\r']
    :alias => copy "<ann@x.org> <alee@old.example>".bytes
    :robot => copy "! <builds@ci.example>".bytes
    :comment => ['#']
    :blank => [' ']
    :unclosed => ['<']
    :not_utf8 => [0xf6]
    :byte_order_mark => copy "\u{feff}".bytes
  }
}

type Scraps = List<Scrap> where it.size <= 4

type ScrapLines = List<Scraps> where it.size <= 4

fn scan_with_lines(lines: [Scraps]) -> CommandResult {
  file = lines.map(line => line.flat_map(scrap => scrap.bytes())).join("\n")
  scan_both_with(file)
}

test "a CR at the end of a line changes nothing, and any other is refused" (lines: ScrapLines)
    with scenarios {
  first_bad = lines.find_where(line => line.find(:cr) is some(at) and at < line.size - 1)
  good = lines[..first_bad else lines.size]
  with_people(() => {
    // Only the first bad line is reported, and one of these may be bad in another way.
    without_crs = scan_with_lines(good.map(line => line.filter(scrap => scrap is not :cr)))
    expect scan_with_lines(lines)
      == if first_bad is some(index) and without_crs.exit_code == 0 {
        refusal("people: line {index + 1}: {lone_cr}")
      } else {
        without_crs
      }
  })
}
