import time
import ./mail { read_header }

fn utc_of(date: Str) -> Text {
  read_header(["Date: {date}"], Moment.epoch()).sent_at.map(moment => time.format(moment))
    else "none"
}

// The separator line's date, which is 1970 here, stands in for one that can't be read.
test utc_of {
  "Wed, 31 Jan 2024 23:30:00 -0500" => "2024-02-01T04:30:00.000Z"
  "31 Jan 2024 23:30:00"            => "2024-01-31T23:30:00.000Z"
  "31 Dec 9999 23:30:00 -0500"      => "1970-01-01T00:00:00.000Z"
  "31 Feb 2024 10:00:00 +0000"      => "1970-01-01T00:00:00.000Z"
  "yesterday"                       => "1970-01-01T00:00:00.000Z"
}

test "a date whose zone is spelled out keeps its month" {
  expect utc_of("Mon, 3 Feb 2020 10:00:00 Pacific Standard Time") == "2020-02-03T10:00:00.000Z"
}

table Written  | text: Str                      | utc: Str {
  plain        | "Mon, 3 Feb 2020 22:00:00"     | "2020-02-03T22:00:00.000Z"
  evening      | "3 Feb 2020 10:00 PM"          | "2020-02-03T22:00:00.000Z"
  with_offset  | "3 Feb 2020 22:00:00 -0500"    | "2020-02-04T03:00:00.000Z"
  both         | "3 Feb 2020 10:00 PM -0500"    | "2020-02-04T03:00:00.000Z"
  asctime      | "Mon Feb  3 22:00:00 EST 2020" | "2020-02-04T03:00:00.000Z"
  no_such_day  | "31 Feb 2020 22:00:00"         | "1970-01-01T00:00:00.000Z"
  no_such_hour | "3 Feb 2020 25:00:00"          | "1970-01-01T00:00:00.000Z"
  no_year      | "Mon Feb  3 22:00:00"          | "1970-01-01T00:00:00.000Z"
}

table Unknown | text: Str {
  name        | "Pacific"
  kind        | "Standard"
  foreign     | "Mitteleuropäische"
  quoted      | `"GMT"`
  two_signs   | "--500"
  too_far     | "+9999"
}

test "a zone that isn't known never changes a date" (written: Written, zone_words: List<Unknown>) {
  expect utc_of("{written.text} {zone_words.map(word => word.text).join(" ")}") == written.utc
}
