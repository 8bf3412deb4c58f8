import xxh
import extra/mbox
import ./mail { Mail }

fn addresses_in(line: Str) -> Text { (parse_line(line)?.addresses else []).join(" ") }

test addresses_in {
  "Ann Lee <ann@x.org> <alee@old.example>   # moved"   => "ann@x.org alee@old.example"
  "<alee at old.example> Annie <Annie+a@Home.example>" => "alee@old.example annie@home.example"
  "<ann@x><bo@x># never <cy@x> or <"                   => "ann@x bo@x"
  "<ann#1@x> <bo@x>"                                   => "ann#1@x bo@x"
  `Ann "Lee > (Jörg <ann@x> cy@x <bo@x>`               => "ann@x bo@x"
  "< ann@x\t> <bo@laptop.(none)>"                      => "ann@x bo@laptop."
  `<ann@x\> <bo@x>`                                    => "ann@x bo@x"
}

test "a line with only spaces, tabs or a comment is skipped" {
  expect parse_line(each("", " \t ", "#", "\t # <ann@x> <", "#! <ann@x>")) is none
  expect parse_line(concat(["# J", [u8(0xf6)], "rg"])) is none
}

test "a line names robots only if it begins with !" {
  expect parse_line(each("!<ci@x>", " \t! Builds <ci@x>"))?.names_robots == true
  expect parse_line(each("Yahoo! <ci@x>", "<!ci@x>", "<ci@x> !"))?.names_robots == false
}

test "a bad line is refused, with the reason" {
  expect parse_line(each("ann@x", "!", "! # <ci@x>", "C# Team <c@x>", ">")) fails :no_address
  expect parse_line(each("<>", "<ann@x> < \t>", `<"">`, "! <ci@x> <>")) fails :empty_address
  expect parse_line(each("<ann@x", "<ann@x <bo@x>", "<ann@x> <", "<<ann@x>>")) fails :unclosed

  (before, after) = each(("J", "rg <j@x>"), ("<j", "rg@x>"), ("<j@x> # J", "rg"))
  expect parse_line(concat([before, [u8(0xf6)], after])) fails :not_utf8
}

table Part | text: Str {
  name     | "Änn"
  domain   | "x.org"
  space    | " "
  tab      | "\t"
  mask     | " at "
  at_sign  | "@"
  plus     | "+"
  dot      | "."
  comma    | ","
  number   | "#"
  comment  | "(none)"
  quoted   | `"a b"`
}

test "an address is the same person here as in a message's From" (parts: List<Part>) {
  written = "Ann <{parts.map(part => part.text).join("")}>"
  senders = Mail.read(mbox.Message { bytes: concat(["From: {written}\n\n"]) }).senders
  if senders.is_empty() {
    expect parse_line(written) fails :empty_address
  } else {
    expect (parse_line(written)?.addresses else []).map(normal => xxh.xxh64(normal)) == senders
  }
}
