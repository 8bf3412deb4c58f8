// Generated posts to a mailing list, and who sent each one, worked out without reading a header.
import codec

pub table Name | text: Str {
  nameless     | ""
  ann          | "Ann"
  lower_case   | "ann"
  longer       | "Ann Lee"
  with_comma   | "Lee, Jörg"
  with_quotes  | `Ann "Lee"`
  capital_via  | "Ann Via Lee"
  with_via     | "Ann via Phone"
}

pub table Address | written: Str     | normal: Str? {
  list            | "dev@x.org"      | "dev@x.org"
  respelled_list  | "Dev+a at X.org" | "dev@x.org"
  lists_other     | "dev@l.x.org"    | "dev@l.x.org"
  ann             | "ann@x.org"      | "ann@x.org"
  bo              | "Bo+dev@x.org"   | "bo@x.org"
  empty           | ""               | none
}

pub type Spelling = quoted | encoded | folded

pub data NamedAddress { name: Name, address: Address, spelling: Spelling }

pub type NamedAddresses = List<NamedAddress> where it.size <= 6

pub data Post {
  has_list_post: Bool = true,
  from: NamedAddress,
  is_via_list: Bool = true,         // whether " via Dev" follows the name in From
  co_author: NamedAddress? = none,  // in a second From field
  original_from: Address? = none,
  reply_to: NamedAddresses = [],
  cc: NamedAddresses = [],
}

fn NamedAddress.text(self, suffix: Str = "") -> Text {
  name = "{@name.text}{suffix}"
  quoted = "\"{name.replace(`"`, `\"`)}\""
  spelled = match @spelling {
    :quoted => quoted
    :encoded => "=?utf-8?B?{codec.base64(name)}?="
    :folded => quoted.replace(" ", "\n\t")
  }

  "{spelled} <{@address.written}>"
}

pub fn Post.header(self) -> Text {
  var header = "From: {@from.text(if @is_via_list { " via Dev" } else { "" })}\n"
  if @co_author is some(named) { header.add("From: {named.text()}\n") }
  if @has_list_post {
    header.add("List-Post: <mailto:dev@x.org>, <mailto:dev at l.x.org>\n")
  }

  if @original_from is some(address) { header.add("X-Original-From: <{address.written}>\n") }
  for (field, addresses) in [("Reply-To", @reply_to), ("Cc", @cc)] {
    for pair in addresses.chunks(2) {
      header.add("{field}: {pair.map(named => named.text()).join(", ")}\n")
    }
  }

  header
}

fn Address.is_list(self) -> Bool { @normal == "dev@x.org" or @normal == "dev@l.x.org" }

fn Address.is_person(self) -> Bool { @normal is not none and not @is_list() }

fn Name.words(self) -> List<Text> { @text.words().map(word => word.trim_chars(`"`)) }

// Each address in From, with the words of its name.
fn Post.in_from(self) -> List<(Address, List<Text>)> {
  var addresses: List<(Address, List<Text>)> = [(@from.address, @from.name.words())]
  if @is_via_list { addresses[0].1.append(["via", "Dev"]) }
  if @co_author is some(named) { addresses.push((named.address, named.name.words())) }
  addresses
}

// The author whom the list took out of From, if the header says who that is.
fn Post.moved_author(self) -> Address? {
  list_names = @in_from().filter(named => named.0.is_list()).map(named => named.1)
  if not @has_list_post or list_names.is_empty() { return none }

  if @original_from is some(address) and address.is_person() { return address }

  for words in list_names {
    if words.find_last_where(word => word == "via") is some(at) and at > 0 {
      for named in @reply_to + @cc {
        if named.address.is_person() and named.name.words() == words[..at] { return named.address }
      }

      break
    }
  }

  @reply_to.first_where(named => named.address.is_person())?.address
}

// Returns their addresses in normal form.
pub fn Post.senders(self) -> List<Str> {
  if @moved_author()?.normal is some(author) { return [author] }
  @in_from().filter_map(named => named.0.normal)
}

pub fn Post.has_hidden_author(self) -> Bool {
  @moved_author() is none and not @senders().is_empty() and @in_from()
    .any(((address, words)) => { (@has_list_post and address.is_list()) or words.has("via") })
}
