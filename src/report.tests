import ./mail { Mail }
import ./samples { Sample, census_of }

fn report_of(counted: Census) -> Text {
  var out = List<u8>()
  write(counted, line => out.extend(line))
  out.utf8_lossy()
}

test "lists months by date, and threads by size" {
  expect report_of(census_of([
    Sample { from: :ann, to: none, when: :undated, thread: :jam, subject: :jam },
    Sample { from: :ann, to: :bo, when: :january, thread: :tea, subject: :jam },
    Sample { from: :cy, to: :bo, when: :december, thread: :tea, subject: :tea },
  ])) == """
    month       senders        95% range  participants        95% range
    2023-12           1              1-2             2              2-3
    2024-01           1              1-2             2              2-3
    undated           1              1-2             1              1-2
    all               2              2-3             3              3-4

    thread      senders        95% range  participants        95% range  subject                                   id
    2023-12-31        2              2-3             3              3-4  tea                                       <tea@id>
    undated           1              1-2             1              1-2  jam                                       <jam@id>

    """
}

test "a subject or an ID can't add a line, or control the terminal" {
  var counted = Census.new()
  hostile = "a\nb\u{1b}[2J"
  counted.add(Mail {
    senders: [],
    recipients: [],
    sent_at: none,
    thread: hostile,
    subject: hostile,
  })

  report = report_of(counted)
  expect report.lines().size == 6 and not report.has('\u{1b}')
}

// Control characters, the line and paragraph separators, and marks that change the direction.
fn is_control(c: Char) -> Bool {
  Int(c) is 0..=0x1f | 0x7f..=0x9f | 0x61c | 0x200e | 0x200f | 0x2028..=0x202e | 0x2066..=0x2069
}

test "only control characters are replaced, and a tab in a subject is a space" {
  for code in 0..0x3000 {
    c = Char.of(u32(code)) else panic("the surrogates come later")
    var counted = Census.new()
    label = "a{c}{c}b"
    counted.add(Mail { senders: [], recipients: [], sent_at: none, thread: label, subject: label })

    id = if is_control(c) { "a\u{fffd}\u{fffd}b" } else { label }
    subject = if c == '\t' { "a  b" } else { id }
    lines = report_of(counted).lines().map(line => copy line)
    expect lines.size == 6 and lines[5].ends_with("  {unicode.pad_end(subject, 40)}  <{id}>")
  }
}
