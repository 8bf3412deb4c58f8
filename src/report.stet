// Lays out a census as two tables. They're written a line at a time, since there may be millions of
// threads, so the columns have fixed widths.
import printf
import time
import unicode
import ./census { Census, Tally }
import ./estimate { Estimate }
import ./mail

const headings = "  senders        95% range  participants        95% range"

const subject_width = 40

type Counts { senders: Estimate, participants: Estimate }

pub fn write<E>(counted: Census, add: fn([u8]) fails E) {
  add("month     {headings}\n")
  for month in counted.sorted_months() {
    name = month.map(known => "{known}") else "undated"
    add("{row(name, Counts.of(counted.months[month]))}\n")
  }

  add("{row("all", Counts.of(counted.all_months()))}\n")

  add("\nthread    {headings}  {"subject".pad_end(subject_width)}  id\n")
  for (id, counts) in largest_first(counted) {
    opening = counted.threads[id].opening
    began = opening.sent_at.map(moment => "{time.date(moment)}") else "undated"
    subject = unicode.pad_end(shown_subject(opening.subject), subject_width)
    add("{row(began, counts)}  {subject}  <{printf.replace_control_chars(id)}>\n")
  }
}

// Tabs are kept until now, since they're in saved files and can decide a tie between subjects.
fn shown_subject(subject: Str) -> Text { printf.replace_control_chars(mail.untabbed(subject)) }

fn largest_first(counted: Census) -> List<(Str, Counts)> {
  var rows = List<(Str, Counts)>()
  for id, thread in counted.threads { rows.push((id, Counts.of(thread.tally))) }
  rows.sort_by(((id, counts)) => (-counts.participants.count, -counts.senders.count, id))
  rows
}

fn Counts.of<size>(tally: Tally<size>) -> Counts {
  Counts {
    senders: estimate.estimate(tally.senders.registers),
    participants: estimate.estimate(tally.participants.registers),
  }
}

fn row(name: Str, counts: Counts) -> Text {
  "{name.pad_end(10)} {cells(counts.senders, 8)} {cells(counts.participants, 13)}"
}

fn cells(people: Estimate, width: Int) -> Text {
  "{"{people.count}".pad_start(width)} {"{people.low}-{people.high}".pad_start(16)}"
}
