// Lays out a census as two tables, or as CSV. They're written a line at a time, since there may be
// millions of threads, so the tables' columns have fixed widths.
import printf
import time
import unicode
import ./census { Census, Tally }
import ./estimate { Estimate }

const headings = "  senders        95% range  participants        95% range"

pub const csv_headings = "kind,date,senders,senders_low,senders_high,participants,participants_low,participants_high,subject,id"

const subject_width = 40

type Counts { senders: Estimate, participants: Estimate }

type Kind = month | all | thread

// The text is as it's shown. `all` has no date, and only a thread has a subject and an ID.
type Row { kind: Kind, date: Text = "", counts: Counts, subject: Text = "", id: Text = "" }

pub fn write<E>(counted: Census, add: fn([u8]) fails E) {
  add("month     {headings}\n")
  each_row(counted, row => match row.kind {
    :month => add("{columns(row.date, row.counts)}\n")
    :all => {
      add("{columns("all", row.counts)}\n")
      add("\nthread    {headings}  {"subject".pad_end(subject_width)}  id\n")
    }
    :thread => {
      subject = unicode.pad_end(row.subject, subject_width)
      add("{columns(row.date, row.counts)}  {subject}  {row.id}\n")
    }
  })
}

pub fn write_csv<E>(counted: Census, add: fn([u8]) fails E) {
  add("{csv_headings}\n")
  each_row(counted, row => {
    numbers = "{csv_numbers(row.counts.senders)},{csv_numbers(row.counts.participants)}"
    labels = "{csv_field(without_formula(row.subject))},{csv_field(row.id)}"
    add("{row.kind.name},{row.date},{numbers},{labels}\n")
  })
}

fn each_row<E>(counted: Census, visit: fn(Row) fails E) {
  for month in counted.sorted_months() {
    date = month.map(known => "{known}") else "undated"
    visit(Row { kind: :month, date, counts: Counts.of(counted.months[month]) })
  }

  visit(Row { kind: :all, counts: Counts.of(counted.all_months()) })

  for (id, counts) in largest_first(counted) {
    opening = counted.threads[id].opening
    visit(Row {
      kind: :thread,
      date: opening.sent_at.map(moment => "{time.date(moment)}") else "undated",
      counts,
      subject: shown_subject(opening.subject),
      id: "<{printf.replace_control_chars(id)}>",
    })
  }
}

// Tabs are kept until now, since they're in saved files and can decide a tie between subjects.
fn shown_subject(subject: Str) -> Text { printf.replace_control_chars(subject.replace("\t", " ")) }

fn largest_first(counted: Census) -> List<(Str, Counts)> {
  var rows = List<(Str, Counts)>()
  for id, thread in counted.threads { rows.push((id, Counts.of(thread.tally))) }
  rows.sort_by(((id, counts)) => (-counts.participants.count, -counts.senders.count, id))
  rows
}

fn Counts.of<size>(tally: Tally<size>) -> Counts {
  Counts {
    senders: estimate.estimate(tally.senders.registers),
    participants: estimate.estimate(tally.participants.registers),
  }
}

fn columns(name: Str, counts: Counts) -> Text {
  "{name.pad_end(10)} {cells(counts.senders, 8)} {cells(counts.participants, 13)}"
}

fn cells(people: Estimate, width: Int) -> Text {
  "{"{people.count}".pad_start(width)} {"{people.low}-{people.high}".pad_start(16)}"
}

fn csv_numbers(people: Estimate) -> Text { "{people.count},{people.low},{people.high}" }

// A spreadsheet would run a cell that begins with one of these.
fn without_formula(subject: Str) -> Text {
  claim result.size == 0 or not "=+-@".bytes.has(result[0])

  if subject.get(0) is some('=' | '+' | '-' | '@') { "'{subject}" } else { subject }
}

// The csv library would also quote a field that begins with a byte-order mark.
fn csv_field(shown: Str) -> Text {
  claim is_one_field(result.bytes)

  if not shown.has(',') and not shown.has('"') { return shown }

  proof doubling_pairs_quotes(shown.bytes)
  doubled = shown.replace("\"", "\"\"")
  "\"{doubled}\""
}

// Whether a reader of CSV that starts here would take all of this as one field, line breaks aside.
spec fn is_one_field(field: [u8]) -> Bool {
  (not field.has(',') and not field.has('"'))
    or (field.size >= 2
      and field[0] == '"'
      and field[field.size - 1] == '"'
      and has_paired_quotes(field[1..field.size - 1]))
}

// A quote by itself would end the field.
spec fn has_paired_quotes(inside: [u8]) -> Bool {
  decreases inside.size

  at = inside.find('"') else return true
  inside.get(at + 1) == '"' and has_paired_quotes(inside[at + 2..])
}

proof fn doubling_pairs_quotes(text: [u8]) {
  claim has_paired_quotes(text.replace(['"'], ['"', '"']))
  decreases text.size

  if text.find_bytes(['"']) is some(at) {
    doubling_pairs_quotes(text[at + 1..])
    prove every i in 0..at { text[i] != '"' } by { prove text[i..i + 1] == [text[i]] }
  } else {
    prove not text.has('"')
  }
}
