import csv
import ./identity
import ./mail { Mail }
import ./samples { Sample, Samples, census_of }

fn report_of(counted: Census) -> Text {
  var out = List<u8>()
  write(counted, line => out.extend(line))
  out.utf8_lossy()
}

fn one_thread(subject: Str, id: Str) -> Census {
  var counted = Census.new()
  counted.add(Mail { senders: [], recipients: [], sent_at: none, thread: id, subject })
  counted
}

test "lists months by date, and threads by size" {
  expect report_of(census_of([
    Sample { from: :ann, to: none, when: :undated, thread: :jam, subject: :jam },
    Sample { from: :ann, to: :bo, when: :january, thread: :tea, subject: :jam },
    Sample { from: :cy, to: :bo, when: :december, thread: :tea, subject: :tea },
  ])) == """
    month       senders        95% range  participants        95% range
    2023-12           1              1-2             2              2-3
    2024-01           1              1-2             2              2-3
    undated           1              1-2             1              1-2
    all               2              2-3             3              3-4

    thread      senders        95% range  participants        95% range  subject                                   id
    2023-12-31        2              2-3             3              3-4  tea                                       <tea@id>
    undated           1              1-2             1              1-2  jam                                       <jam@id>

    """
}

test "a subject or an ID can't add a line, or control the terminal" {
  hostile = "a\nb\u{1b}[2J"
  report = report_of(one_thread(hostile, hostile))
  expect report.lines().size == 6 and not report.has('\u{1b}')
}

// Control characters, the line and paragraph separators, and marks that change the direction.
fn is_control(c: Char) -> Bool {
  Int(c) is 0..=0x1f | 0x7f..=0x9f | 0x61c | 0x200e | 0x200f | 0x2028..=0x202e | 0x2066..=0x2069
}

test "only control characters are replaced, and a tab in a subject is a space" {
  set_time_limit(120s)
  for code in 0..0x3000 {
    c = Char.of(u32(code)) else panic("the surrogates come later")
    label = "a{c}{c}b"
    id = if is_control(c) { "a\u{fffd}\u{fffd}b" } else { label }
    subject = if c == '\t' { "a  b" } else { id }
    lines = report_of(one_thread(label, label)).lines().map(line => copy line)
    expect lines.size == 6 and lines[5].ends_with("  {unicode.pad_end(subject, 40)}  <{id}>")
  }
}

fn csv_of(counted: Census) -> Text {
  var out = List<u8>()
  write_csv(counted, line => out.extend(line))
  out.into_text() else panic("the CSV is UTF-8")
}

fn last_fields(subject: Str, id: Str) -> Text {
  csv_of(one_thread(subject, id)).lines()[3].trim_prefix("thread,undated,0,0,0,0,0,0,")
}

test last_fields {
  "", "a"                    => ",<a>"
  `"`, `"a"@b`               => `"""","<""a""@b>"`
  `=HYPERLINK("x","y")`, "=" => `"'=HYPERLINK(""x"",""y"")",<=>`
  "'=1", "a;b"               => "'=1,<a;b>"
  "a\tb ", "a\r\nb"          => "a b ,<a\u{fffd}\u{fffd}b>"
  "\u{feff}a", `a\`          => "\u{feff}a,<a\\>"
}

// Splits the printed report into the CSV's columns, as one would by hand.
fn split_by_hand(report: Str) -> List<List<Text>> {
  var rows = List<List<Text>>(), kind = "month"
  for line in report.lines() {
    words = line.words().list()
    if words is [] | ["month", ..] { continue }
    if words[0] == "thread" {
      kind = "thread"
      continue
    }

    var row: List<Text> = if words[0] == "all" { ["all", ""] } else { [kind, words[0]] }
    for word in words[1..5] { row.append(word.split('-').map(number => copy number)) }
    row.append(if kind == "thread" { [words[5], words[6]] } else { ["", ""] })
    rows.push(row)
  }

  rows
}

test "the CSV has the report's rows and numbers, in its order" (some_mail: Samples, crowd: u16) {
  var counted = census_of(some_mail)

  // With enough people, a row's six numbers all differ, and some have four digits.
  people = List.filled_by(Int(crowd) % 3000, n => identity.hash("{n}@x"))
  counted.add(Mail {
    senders: copy people[..people.size / 2],
    recipients: people,
    sent_at: none,
    thread: "jam@id",
    subject: "jam",
  })

  expect csv.rows(csv_of(counted), ',')[1..] == split_by_hand(report_of(counted))
}

table Piece | written: Str | shown: Str {
  comma     | ","          | ","
  quote     | `"`          | `"`
  backslash | `\`          | `\`
  equals    | "="          | "="
  plus      | "+"          | "+"
  minus     | "-"          | "-"
  at        | "@"          | "@"
  tick      | "'"          | "'"
  space     | " "          | " "
  wide      | "日"         | "日"
  lf        | "\n"         | "\u{fffd}"
  cr        | "\r"         | "\u{fffd}"
  separator | "\u{2028}"   | "\u{fffd}"
}

type Pieces = List<Piece> where it.size <= 8

fn written(pieces: Pieces) -> Text { pieces.map(piece => piece.written).join("") }

fn shown(pieces: Pieces) -> Text { pieces.map(piece => piece.shown).join("") }

test "a subject and an ID are read back from the CSV as one field each" (
  subject: Pieces,
  id: Pieces,
) {
  text = csv_of(one_thread(written(subject), written(id)))
  rows = csv.rows(text, ',')
  expect rows.map(row => row.size) == [10, 10, 10, 10] and text.count("\n") == 4

  tick = if subject is [:equals | :plus | :minus | :at, ..] { "'" } else { "" }
  expect rows[3][8] == tick + shown(subject) and rows[3][9] == "<{shown(id)}>"
}
