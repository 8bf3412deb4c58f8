import ./header { Header, addresses }
import ./mail { hashes, read_header }

// Masks

test "a masked address is counted when a named one follows it" {
  expect read_header(["To: ann at example.org, Bo <bo@example.org>"]).recipients
    == hashes(["ann@example.org", "bo@example.org"])
}

test "a masked address keeps its domain when its tag ends in a dot" {
  expect read_header(["From: ann+jr. at example.org"]).senders == hashes(["ann@example.org"])
}

table Recipient | text: Str                          | person: Str {
  bare          | "ann@x.org"                        | "ann@x.org"
  tagged        | "Ann+jr.@x.org"                    | "ann@x.org"
  quoted        | `"ann+me at y.org, too"@x.org`     | "ann@x.org"
  dotted        | "bo.@x.co.jp"                      | "bo.@x.co.jp"
  commented     | "cy@x.org (Cy at y.org, and Di)"   | "cy@x.org"
  named         | "Di <di@x.org>"                    | "di@x.org"
  name_with_at  | "Eva at Work, Lee <eva@x.org>"     | "eva@x.org"
  name_and_site | "Lee, Flo at y.org <flo@x.org>"    | "flo@x.org"
  name_and_note | "Lee (at y.org, too), Gus <gus@x>" | "gus@x"
  group         | "Team: hal@x.org;"                 | "hal@x.org"
}

table Mask | text: Str {
  unmasked | "@"
  mailman  | " at "
  capitals | " AT "
  folded   | "\r\n\tat "
  spaced   | "  at  "
}

test "a list names the same people, whichever of them are masked" (
  recipients: List<(Recipient, Mask)>,
) {
  // Only a domain with a dot tells a masked address from a name.
  list = recipients.map(((recipient, mask)) => recipient.text.replace("@x.", "{mask.text}x."))
  expect read_header(["To: {list.join(", ")}"]).recipients
    == hashes(recipients.map(((recipient, _)) => recipient.person))
}

// Cutting a long list

table ListItem   | text: Str {
  bare           | "ann@x"
  named          | "Bo <bo@x>"
  quoted_name    | `"cy@y, \"Cy, C\\" <cy@x>`
  unquoted_name  | "Lee, Di <di@x>"
  encoded_name   | "=?utf-8?Q?Lee,_Eva?= <eva@x>"
  quoted_address | `"flo@y,f"@x`
  comment        | `gus@x (a@y, (b@y, c), \), "d)`
  escaped        | `kit@y\,k@x`
  route          | "<@y,@z:hal@x>"
  group          | "Team: ida@x, jo@x;"
  masked         | "lu at x.org"
}

test "where a list is cut doesn't change its addresses" (items: List<ListItem>, room: u8) {
  list = items.map(item => item.text).join(each(",", ",\n ", "; "))
  message = "To: {list}\n\n"
  piece_bytes = 40 + Int(room) % 64  // Any one item fits.
  expect addresses(Header.of(message, piece_bytes), "to") == addresses(Header.of(message), "to")
}

fn addresses_in_pieces(list: Str) -> List<Text> { addresses(Header.of("To:{list}\n\n", 12), "to") }

test addresses_in_pieces {
  "root,ann,bo,cy,di"     => ["root", "ann", "bo", "cy", "di"]
  `root,"ann,bo,cy"`      => ["root", `"ann,bo,cy"`]
  "a at x (,),b at x (,)" => ["a at x", "b at x"]
  "a@x,(b@x,c@x,d@x,e@x"  => ["a@x", "'b@x", "c@x", "d@x", "e@x"]
  "a@x,1234567890@x,b@x"  => ["a@x", "1234567890@x", "b@x"]
  "a@x,1234567890a@x,b@x" => ["a@x", "b@x"]
  "a@x,1234567890a@x"     => ["a@x"]
}
