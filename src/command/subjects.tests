// How a subject is shown, after a scan and after a merge.
import codec
import sha256
import server/scenarios { CommandResult, read_file_bytes, run_command, write_file }
import ../header
import ../main { expect_scan, expected_report, message, with_tool }

// Takes the subject and ID of each thread, whose one message is from Ann to Bo.
fn report_showing(threads: [(Str, Str)]) -> Text {
  expected_report(
    [("2024-01", 1, 2), ("all", 1, 2)],
    threads.map(((subject, id)) => ("2024-01-15", 1, 2, subject, id)),
  )
}

test "a subject that's folded with a tab is shown with a space" with scenarios {
  folded = "[dev] Proposal: move the nightly builds to the new\n\tserver before the release"
  shown = "[dev] Proposal: move the nightly builds to the new server before the release"
  messages = [
    message(id: "move", subject: folded),
    message("16 Jan", "r", "Re: [dev] Proposal", [
      "From: bo@x.org",
      "To: ann@x.org",
      "References: <move@id>",
    ]),
  ]
  report =
    expected_report([("2024-01", 2, 2), ("all", 2, 2)], [("2024-01-15", 2, 2, shown, "move")])
  expect_scan(messages, report, "read 2 messages")
}

test "each tab in a subject is one space, whether it's folded, typed or encoded" with scenarios {
  mailbox = [
    message(id: "a", subject: "Folded\n\ttwice\n\there"),
    message(id: "b", subject: "Typed\t\ttabs"),
    message(id: "c", subject: "[dev]\n\t=?utf-8?q?caf=C3=A9?=\n\t=?utf-8?q?_au_lait?="),
    message(id: "d", subject: "=?utf-8?q?Encoded=09tab?="),
    message(id: "e", subject: "Folded with\n   spaces"),
  ].join("").replace("\n", "\r\n")
  with_tool(() => {
    expect run_command("scan -", input: mailbox) == CommandResult {
      stdout: report_showing([
        ("Folded twice here", "a"),
        ("Typed  tabs", "b"),
        ("[dev] café au lait", "c"),
        ("Encoded tab", "d"),
        ("Folded with   spaces", "e"),
      ]),
      stderr: "census: read 5 messages\n",
    }
  })
}

test "a subject's other control characters are replaced" with scenarios {
  expect_scan(
    [message(id: "bad", subject: "=?utf-8?q?one=0Atwo=09three=1B[2Jfour?=")],
    report_showing([("one\u{fffd}two three\u{fffd}[2Jfour", "bad")]),
    "read 1 message",
  )
}

// A tab sorts before a space, so "plan" only wins the tie while the tab is kept.
test "a subject is chosen and saved with its tabs, and a merge shows them as spaces"
    with scenarios {
  to_bo = "To: bo@x.org\nReferences: <plan@id>"
  mailbox = message("15 Jan", "t1", "Release date", ["From: ann@x.org", to_bo])
    + message("15 Jan", "t2", "Release\n\tplan", ["From: cy@x.org", to_bo])
  stdout = expected_report(
    [("2024-01", 2, 3), ("all", 2, 3)],
    [("2024-01-15", 2, 3, "Release plan", "plan")],
  )
  with_tool(() => {
    write_file("tie.mbox", mailbox)
    scanned = run_command("scan tie.mbox --save tie.ull")

    // Earlier versions saved these same bytes, so this is also a merge of an old file.
    expect codec.hex(sha256.sha256(read_file_bytes("tie.ull") else []))
      == "a6ac1cf60986e28b4457eac4909195844160ec8e6cd7ff0c0534cecbaf22799d"
    expect scanned == CommandResult { stdout, stderr: "census: read 2 messages\n" }
    expect run_command("merge tie.ull") == CommandResult { stdout }
  })
}

table Word | written: Str              | shown: Str | is_encoded: Bool {
  plain    | "[dev]"                   | "[dev]"    | false
  like_key | "Re:"                     | "Re:"      | false
  wide     | "日本"                    | "日本"     | false
  latin_1  | "=?iso-8859-1?q?caf=E9?=" | "café"     | true
  with_tab | "=?utf-8?q?a=09b?="       | "a b"      | true
  base64   | "=?utf-8?b?YwkJZA==?="    | "c  d"     | true
}

table Gap       | written: Str | columns: Int {
  space         | " "          | 1
  tab           | "\t"         | 1
  fold          | "\n "        | 1
  tab_fold      | "\n\t"       | 1
  deep_fold     | "\n\t\t "    | 3
  late_fold     | " \t\n\t"    | 3
  fold_and_fold | "\n\t\n\t"   | 2
}

// Each word has a gap before it. With no more than these, a subject isn't cut short.
type Words = List<(Gap, Word)> where it.size <= 20

data Subject { words: Words }

fn Subject.written(self) -> Text {
  @words.map(((gap, word)) => gap.written + word.written).join("")
}

fn Subject.shown(self) -> Text {
  var shown = ""
  for index, (gap, word) in @words {
    // RFC 2047 drops the gap between two encoded words.
    if index > 0 and not (word.is_encoded and @words[index - 1].1.is_encoded) {
      shown.add(" ".repeat(gap.columns))
    }

    shown.add(word.shown)
  }

  shown
}

test "ordinary text is readable after scan and merge, however it's folded" (
  subject: Subject,
  has_crlf: Bool,
  has_long_header: Bool,
) with scenarios {
  filler = "x".repeat(if has_long_header { header.max_piece_bytes } else { 1 })
  mailbox =
    message("15 Jan", "a", subject.written(), ["From: ann@x.org", "To: bo@x.org", "X: {filler}"])
  shown = subject.shown()
  stdout = report_showing([(shown, "a")])
  with_tool(() => {
    write_file("a", if has_crlf { mailbox.replace("\n", "\r\n") } else { mailbox })
    expect run_command("scan a --save a.ull").stdout == stdout
    expect run_command("merge a.ull").stdout == stdout
  })
}
