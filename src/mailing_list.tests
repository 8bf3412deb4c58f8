import ./mail { hashes, read_header }
import ./posts { Post }

test "a list isn't a recipient, and doesn't hide an author" {
  post = "List-Post: <https://example.org/post>, <mailto:Dev@example.org?subject=hi>"
  expect read_header([post, "To: dev@example.org, bo@example.org"]).recipients
    == hashes(["bo@example.org"])

  sender = each("X-Original-From: ann@example.org", "Reply-To: dev@example.org, ann@example.org")
  expect read_header([post, "From: Ann via Dev <dev@example.org>", sender]).senders
    == hashes(["ann@example.org"])
  expect read_header([post, "From: bo@example.org", sender]).senders == hashes(["bo@example.org"])
  expect read_header([post, "From: dev@example.org"]).senders == hashes(["dev@example.org"])
}

// Finding the author

fn senders_of(post: Post) -> List<identity.Person> { read_header([post.header()]).senders }

test "a post's senders are those of a plain model" (drawn: List<Post>) {
  for post in drawn { expect senders_of(post) == hashes(post.senders()) }
}

// Few of the posts above get as far as comparing names, but all of these do.
test "Reply-To and Cc give a list's post the sender whom From names" (
  from: posts.NamedAddress,
  reply_to: posts.NamedAddresses,
  cc: posts.NamedAddresses,
) {
  name = each(posts.Name.all)
  post = Post { from: posts.NamedAddress { ..from, name, address: :list }, reply_to, cc }
  expect senders_of(post) == hashes(post.senders())

  to_list = Post { ..post, reply_to: [post.from] }
  expect senders_of(to_list) == hashes(to_list.senders())
}

test "wherever replies go, an author who's named is the sender" (others: List<posts.Address>) {
  name = each("", "Dev", "Zoe")
  strangers = others.map(address => "Reply-To: {name} <{address.written}>\n")
  expect read_header([
    "From: Cy via Dev <dev@x.org>",
    "List-Post: <mailto:dev@x.org>",
    "{strangers.join("")}{each("Reply-To", "Cc")}: Cy <cy@x.org>",
  ]).senders == hashes(["cy@x.org"])
}

test "others in Cc never change a sender" (post: Post, cc: List<posts.Address>) {
  name = each("", "Dev", "Zoe")
  strangers = cc.map(address => "Cc: {name} <{address.written}>\n").join("")
  expect read_header([strangers + post.header() + strangers]).senders == senders_of(post)
}

test "a name in a comment, or one that's only alike, isn't the author's" {
  (from, cc) = each(
    ("dev@x (Ann via Dev)", "Ann <ann@x>"),
    ("Ann via Dev <dev@x>", "ann@x (Ann)"),
    ("'Ann' via Dev <dev@x>", "Ann <ann@x>"),
    ("Ann Lee via Dev <dev@x>", "Ann  Lee <ann@x>"),
    ("=?utf-8?q?_via_Dev?= <dev@x>", "ann@x"),
  )
  expect read_header(["List-Post: <mailto:dev@x>", "From: {from}", "Cc: {cc}"]).senders
    == hashes(["dev@x"])
}

test "a blank name in From doesn't hide the next one, however it's written" {
  expect read_header([
    "List-Post: <mailto:dev@x>",
    "From: {each(`" via Dev"`, "=?utf-8?q?_via_Dev?=")} <dev@x>, Ann via Dev <dev@x>",
    "Cc: bo@x, Ann <ann@x>",
  ]).senders == hashes(["ann@x"])
}

test "an author is found at the end of a Cc field that's read in pieces" {
  others = "Bo <bo@x>, ".repeat(header.max_piece_bytes / 10)
  expect read_header([
    "List-Post: <mailto:dev@x>",
    `From: "Lee, Ann via Dev" <dev@x>`,
    "Cc: {others}Lee, Ann <ann@x>",
  ]).senders == hashes(["ann@x"])
}

// Reading List-Post

table ListLink  | link: Str          | address: Str {
  escaped       | "c%2B%2B@x"        | "c++@x"
  not_ascii     | "%C3%89quipe@x"    | "équipe@x"
  question_mark | "why%3F@x?body=hi" | "why?@x"
  never_escaped | "dev%relay@x"      | "dev%relay@x"
  only_looks_so | "dev%de@x"         | "dev%de@x"
}

test "a list isn't a recipient when its link has escapes" {
  list = each(ListLink.all)
  expect read_header(["List-Post: <mailto:{list.link}>", "To: {list.address}, bo@x"]).recipients
    == hashes(["bo@x"])
}

// A link can be folded at a space, and also at a ~.
table Link     | text: Str                                  | address: Str {
  plain        | "<~mail~to:~d~ev~@~x.~org~>"               | "dev@x.org"
  with_query   | "<MAILTO:Dev@lists.x.org~?subject=a at b>" | "dev@lists.x.org"
  at_in_name   | "<mailto:ch~at~@x.org>"                    | "chat@x.org"
  escaped      | "<mailto:c%2~B%2B~%40x.org>"               | "c++@x.org"
  local        | "<mailto:lo~c~al>"                         | "local"
  masked       | "<mailto:~us~ers at ~x.~org~>"             | "users@x.org"
  capitals     | "<mailto:News+a AT x.org?subject=hi>"      | "news at x.org"
  escaped_mask | "<mailto:bugs%20at%20~x.org>"              | "bugs at x.org"
  translated   | "<mailto:lista en x.org>"                  | "lista en x.org"
  spelled_out  | "<mailto:help at x dot org>"               | "help at x dot org"
  commented    | "<mailto:jobs@x.org (Our jobs)> (or else)" | "jobs@x.org"
  two_in_one   | "<mailto:a@x.org,~b@x.org>"                | "a@x.org, b@x.org"
}

test "every link gives an address of the list, and nothing else does" (
  links: List<Link>,
  folds: [Bool; 7],
) {
  others = "<https://x.org/post>, <mailto:>, (<mailto:bo@x.org>) <news:bo@x.org>"
  fold = each("\r\n ", "\r\n\t", "\r\n    ")
  var field = "List-Post:"
  for at, c in " {others}, {links.first_items(20).map(link => link.text).join(", ")}".char_list() {
    if c is ' ' | '~' and folds[at % 7] { field.add(fold) } else if c != '~' { field.push_char(c) }
  }

  for link in Link.all {
    from = "From: Ann <{link.address.cut(',').0}>"
    sent = read_header([field, from, "To: {link.address}, bo@x.org"])
    moved = read_header([field, from, "Reply-To: {link.address}, ann@y.org"])
    if links.first_items(20).has(link) {
      expect sent.recipients == hashes(["bo@x.org"]) and sent.has_hidden_author
      expect moved.senders == hashes(["ann@y.org"]) and not moved.has_hidden_author
    } else {
      expect sent == read_header([from, "To: {link.address}, bo@x.org"])
      expect moved == read_header([from])
    }
  }
}

test "a list is recognized by a link that's masked just as its address is" {
  list = "dev{each(" en ", " на ", "(a)", " (at) ", "[at]", " [at] ", " _at_ ", "  at  ")}x.org"
  expect read_header(["List-Post: <mailto:{list}>", "To: {list}, bo@x"]).recipients
    == hashes(["bo@x"])
}
