// Who is counted in the posts of a mailing list.
import server/scenarios
import ../main { expect_scan, expected_report, message }

// The fields that a list adds to a post. This one's replies go back to the list.
const on_dev =
  "To: dev@lists.example\nList-Post: <mailto:dev@lists.example>\nReply-To: dev@lists.example"

const on_commits = "List-Post: <mailto:commits@x.org>"

// Each post is given by its fields.
type Posts = List<List<Str>>

fn expect_thread(posts: Posts, senders: Int, participants: Int, summary: Str) {
  messages = List.filled_by(posts.size, at => {
    message(id: "post{at}", fields: posts[at] + ["References: <plan@id>"])
  })

  report = expected_report(
    [("2024-01", senders, participants), ("all", senders, participants)],
    [("2024-01-15", senders, participants, "Plan", "plan")],
  )

  expect_scan(messages, report, summary)
}

test "authors whom a list moved to Cc are its senders" with scenarios {
  posts: Posts = [
    ["From: Ann via Dev <dev@lists.example>", "Cc: Ann <ann@x.org>", on_dev],
    ["From: Bo via Dev <dev@lists.example>", "Cc: Bo <bo@x.org>", on_dev],
    ["From: Cy via Dev <dev@lists.example>", "Cc: Cy <cy@x.org>", on_dev],
  ]
  expect_thread(posts, senders: 3, participants: 3, summary: "read 3 messages")
}

test "an author is found anywhere in Cc, however the name is written" with scenarios {
  joerg = "From: =?utf-8?q?J=C3=B6rg_via_Dev?= <dev@lists.example>"
  posts: Posts = [
    [
      `From: "Lee, Ann via Dev" <dev@lists.example>`,
      `Cc: Bo <bo@x.org>, "Lee, Ann" <Ann+dev@X.org>, Cy <cy@x.org>`,
      on_dev,
    ],
    [joerg, "Cc: =?iso-8859-1?q?J=F6rg?= <joerg@x.org>, Bo <bo@x.org>", on_dev],
    [joerg, "Cc: Cy <cy@x.org>", "Cc: Jörg <joerg@x.org>", on_dev],
    ["From: Ann Lee <ann@x.org>", on_dev],
  ]
  expect_thread(posts, senders: 2, participants: 4, summary: "read 4 messages")
}

test "a name in Reply-To comes before one in Cc, and a name runs to its last via" with scenarios {
  posts: Posts = [
    [
      "From: Ann via Dev <dev@lists.example>",
      "Reply-To: Ann <ann@x.org>",
      "Cc: Ann <ann@work.example>",
      "To: dev@lists.example",
      "List-Post: <mailto:dev@lists.example>",
    ],
    ["From: Ann <ann@x.org>", on_dev],
    [
      "From: Bo via Phone via Dev <dev@lists.example>",
      "Cc: Bo <ann@x.org>, Bo via Phone <bo@x.org>",
      on_dev,
    ],
  ]
  expect_thread(posts, senders: 2, participants: 3, summary: "read 3 messages")
}

test "a list that sends replies elsewhere has its authors for senders" with scenarios {
  posts: Posts = [
    [
      "From: Ann Lee via Commits <commits@x.org>",
      "Reply-To: dev@x.org",
      "Cc: Ann Lee <ann@y.org>",
      on_commits,
    ],
    [
      "From: Bo via Commits <commits@x.org>",
      "Reply-To: dev@x.org",
      "Cc: Ann Lee <ann@y.org>, Bo <bo@y.org>",
      on_commits,
    ],
    ["From: Cy via Commits <commits@x.org>", "Reply-To: dev@x.org, Cy <cy@y.org>", on_commits],
  ]
  expect_thread(posts, senders: 3, participants: 3, summary: "read 3 messages")
}

test "X-Original-From comes before a name, and a nameless Reply-To after it" with scenarios {
  posts: Posts = [
    ["From: di@y.org"],
    [
      "From: Di via Commits <commits@x.org>",
      "Reply-To: Di <di@y.org>",
      "Cc: Di <di@home.example>",
      on_commits,
    ],
    ["From: Di via Commits <commits@x.org>", "Reply-To: di@y.org", "Cc: Bo <bo@y.org>", on_commits],
    [
      "From: Di via Commits <commits@x.org>",
      "X-Original-From: di@y.org",
      "Reply-To: Di <di@work.example>",
      "Cc: Di <di@home.example>",
      on_commits,
    ],
  ]
  expect_thread(posts, senders: 1, participants: 3, summary: "read 4 messages")
}

const two_links =
  "List-Post: <mailto:dev@lists.x.org>, <https://x.org/post>,\n <mailto:Dev@x.org?subject=hi>"

test "a list is recognized by its second address" with scenarios {
  posts: Posts = [
    ["From: Ann <dev@x.org>", "Reply-To: ann@y.org", "To: dev@x.org", two_links],
    [
      "From: Bo <dev@x.org>",
      "Reply-To: dev@lists.x.org, bo@y.org",
      "To: dev@lists.x.org",
      two_links,
    ],
    ["From: Ed <dev@x.org>", "Reply-To: dev@lists.x.org", two_links],
  ]
  expect_thread(
    posts,
    senders: 3,
    participants: 3,
    summary: "read 3 messages, 1 with a hidden author",
  )
}

test "a list is recognized by a masked link, or a folded one" with scenarios {
  masked = "To: dev at x.org\nList-Post: <mailto:dev at x.org>"
  posts: Posts = [
    ["From: Cy <dev at x.org>", "Reply-To: cy at y.org", masked],
    ["From: Di <dev at x.org>", "Reply-To: di at y.org", masked],
    ["From: ann@y.org", "To: dev@x.org", "List-Post: <mailto:dev@\n x.org>"],
  ]
  expect_thread(posts, senders: 3, participants: 3, summary: "read 3 messages")
}

test "a link may be escaped or name two lists, but a bare address isn't a link" with scenarios {
  messages = [
    message("15 Jan", "a", "Escaped", [
      "From: ann@y.org",
      "To: c++@x.org, bo@y.org",
      "List-Post: <mailto:c%2B%2B@x.org>",
    ]),
    message("15 Jan", "b", "Two in one link", [
      "From: ann@y.org",
      "To: dev@x.org, users@x.org",
      "List-Post: <mailto:dev@x.org,users@x.org>",
    ]),
    message("15 Jan", "c", "Another mask", [
      "From: Cy <lista en x.org>",
      "Reply-To: cy@y.org",
      "To: lista en x.org",
      "List-Post: <mailto:lista en x.org>",
    ]),
    message("15 Jan", "d", "No link", [
      "From: ann@y.org",
      "To: news@x.org",
      "List-Post: news@x.org",
    ]),
  ]
  report = expected_report(
    [("2024-01", 2, 4), ("all", 2, 4)],
    [
      ("2024-01-15", 1, 2, "Escaped", "a"),
      ("2024-01-15", 1, 2, "No link", "d"),
      ("2024-01-15", 1, 1, "Two in one link", "b"),
      ("2024-01-15", 1, 1, "Another mask", "c"),
    ],
  )

  expect_scan(messages, report, "read 4 messages")
}

test "says how many of a list's posts have an author who isn't named in Cc" with scenarios {
  posts: Posts = [
    ["From: Dev <dev@lists.example>", "Cc: Bo <bo@x.org>", on_dev],
    ["From: Ann via Dev <dev@lists.example>", "Cc: Cy <cy@x.org>", on_dev],
    ["From: Ann via Dev <dev@lists.example>", "Cc: Ann <dev@lists.example>", on_dev],
  ]
  expect_thread(
    posts,
    senders: 1,
    participants: 3,
    summary: "read 3 messages, 3 with a hidden author",
  )
}

test "says how many authors are hidden in a downloaded archive" with scenarios {
  posts: Posts = [
    ["From: dev at lists.example (Ann via Dev)"],
    ["From: dev at lists.example (=?utf-8?q?J=C3=B6rg_via_Dev?=)"],
    ["From: Maria Via Lee <maria@x.org>"],
  ]
  expect_thread(
    posts,
    senders: 2,
    participants: 2,
    summary: "read 3 messages, 2 with a hidden author",
  )
}
