import ./mail { read_header }

test "a thread is named by its first reference, or else the parent, or else the message" {
  own = "Message-ID: <3@x>"
  parent = "In-Reply-To: Bo's message <2@x>"
  expect read_header([own, parent, "References: <1@x>", " <2@x>"]).thread == "1@x"
  expect read_header([own, parent, "References: <>"]).thread == "2@x"
  expect read_header([own]).thread == "3@x"
}

test "a reply from MH joins its parent's thread" {
  expect read_header([
    "In-Reply-To: Message from Bo Diaz <bo@example.org>",
    `   of "Mon, 15 Jan 2024 10:00:00 GMT." <tea@example.org>`,
  ]).thread == "tea@example.org"
}

// How mail programs have described a parent. Some leave out its ID.
table Description | text: Str {
  mh              | `Message from WHO of "WHEN" ID`
  mh_with_no_id   | `Message from WHO of "WHEN"`
  mush            | "Mail from WHO dated WHEN ID"
  rmail           | "WHO's message of WHEN ID"
  gnus_with_no_id | `WHO's message of "WHEN"`
  gnus            | `ID (WHO's message of "WHEN")`
  quoted          | `"WHO" ID`
  elm             | `ID from "WHO" at WHEN`
  mutt            | "ID; from WHO on WHEN"
  id_in_words     | "Your message ID of WHEN"
  id_then_author  | "Message ID from WHO of WHEN"
  quoted_id       | `Your message "ID"`
}

test "a reply's thread is its parent's or its own, however the parent is described" {
  description = each(Description.all).text
  who = each("Bo", "bo@x (Bo)", "Bo <bo@x>", "<bo@x>")
  described = description
    .replace("WHO", who)
    .replace("WHEN", "Mon, 15 Jan 2024 10:00:00 GMT")
    .replace("ID", "<parent@x>")
    .replace(" ", each(" ", "\r\n\t"))

  // A reply to this reply may copy the words into its References.
  field = each("In-Reply-To", "References")
  expect read_header(["{field}: {described}", "Message-ID: <own@x>"]).thread
    == if description.contains("ID") { "parent@x" } else { "own@x" }
}
