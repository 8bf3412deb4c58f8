// Reads when a message was sent, from its Date field.
import zone
import ./header { Header }

pub fn sent_at(headers: Header) -> Moment? {
  value = try headers.get("date")
  parsed = try (zone.parse_email_date(value) else parse_without_last_words(value))
  if parsed.offset is not none { return parsed.moment() }

  written = parsed.local_time()
  written.date.at(written.time)  // With no zone that we know, it's taken as UTC.
}

// A zone such as `Pacific Standard Time` or `--500` makes the whole date unreadable. Two words
// after the time are kept if they can be, for `10:00 PM -0500` and `10:00:00 EST 2020`.
fn parse_without_last_words(date_field: Str) -> zone.ParsedTime? {
  words = date_field.words().list()
  time_at = try words.find_where(word => word.has(':'))
  for kept in reverse 0..=2 {
    start = words.first_items(time_at + 1 + kept).join(" ")
    if zone.parse_email_date(start) is some(parsed) { return parsed }
  }

  none
}
