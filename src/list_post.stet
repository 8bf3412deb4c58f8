// Reads a list's addresses from the links in its List-Post field (RFC 2369).
import extra/mime

// The addresses aren't normalized, and a masked one may be there in several spellings.
pub fn addresses(field: Str) -> List<Text> {
  var found = List<Text>()
  for link in links(field) {
    (scheme, some(rest)) = link.cut(':') else continue
    if not scheme.replace(" ", "").equals_no_case_ascii("mailto") { continue }

    for written in rest.cut('?').0.split(',') {
      for spelling in spellings(written.trim()) { found.push(unescaped(spelling)) }
    }
  }

  found
}

// extra/mime would drop a link's blank space, and so a mask's. Escaping it gets it through.
fn links(field: Str) -> List<Text> {
  if not field.has(' ') and not field.has('\t') { return mime.parse_message_ids(field) }

  escaped = field.replace("%", "%25").replace(" ", "%20").replace("\t", "%20")
  mime.parse_message_ids(escaped).map(link => link.percent_decode() else panic("it's escaped"))
}

// A space in a link was left by folding, unless it's part of a mask.
fn spellings(written: Str) -> List<Text> {
  if not written.has(' ') { return [written] }

  words = written.words().list()
  joined = words.join("")
  if unescaped(joined).has('@') { return [joined] }

  unfolded = if words.find_last_where(word => word.equals_no_case_ascii("at")) is some(at)
      and 0 < at < words.size - 1 {
    "{words[..at].join("")}@{words[at + 1..].join("")}"
  } else {
    joined
  }

  // Masks vary, and there's no telling which spaces are another's, as in `dev en x.org`.
  [unfolded, words.join(" "), written]
}

// Some lists don't escape their address, so a % may be just a %.
fn unescaped(written: Str) -> Text { written.percent_decode() else written }
