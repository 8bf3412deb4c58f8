// Gives each person's address one spelling, so that it always has the same hash.
//
// Archives often mask an @ as " at ". Three places undo that, since each has different doubts:
// - `unmask`, here, is given one whole address, so any " at " will do if there's no @. This is the
//   rule that says who is who, and what the other two find still goes through it.
// - `address_list.with_sure_masks_undone` comes earlier, while addresses are still mixed with names
//   such as `Eva at Work`. It only undoes a mask that can't be part of a name.
// - `mailing_list.spellings` is given a link, where a space may have been left by folding. It can't
//   tell which spaces are the mask's, so it keeps several guesses.
import unicode { fold_char }

// Folds case, drops quoting, undoes Mailman's mask and drops the plus-tag, so that both
// `"Ann+Lists"@Example.org` and `ann at example.org` are `ann@example.org`.
pub fn normalize(address: [Char]) -> List<Char> {
  claim result == normal_form(address)

  // The quoting has to go first, or dropping it could leave a mask behind.
  plain = unmask(address.map(c => fold_char(c)).filter(c => not is_quoting(c)))

  // Other masks vary, as in `ann en example.org`, so the first space is taken to begin one.
  name_end =
    plain.find_last_where(c => c == '@') else plain.find_where(c => c == ' ') else plain.size

  // A plus that comes first is part of the name, or +15550100@sms.example and every other phone
  // number at that gateway would be one person.
  if name_end > 0 and plain[1..name_end].find_where(c => c == '+') is some(at) {
    return plain[..at + 1] + plain[name_end..]
  }

  plain
}

fn is_quoting(c: Char) -> Bool { c == '"' or c == '\\' }

// Mailman's public archives write an @ as " at ". It's the last one, since a tag may have its own.
fn unmask(take address: List<Char>) -> List<Char> {
  claim result == unmasked(old address)

  if address.has('@') { return address }

  for at in reverse 0..address.size {
    if address[at..] is [' ', 'a', 't', ' ', ..] {
      return address[..at] + ['@'] + address[at + 4..]
    }
  }

  address
}

pub spec fn normal_form(address: [Char]) -> [Char] { untagged(unmasked(respelled(address))) }

spec fn respelled(address: [Char]) -> [Char] {
  address.map(c => fold_char(c)).filter(c => not is_quoting(c))
}

spec fn has_mask_at(address: [Char], at: Int) -> Bool {
  0 <= at <= address.size - 4
    and address[at] == ' '
    and address[at + 1] == 'a'
    and address[at + 2] == 't'
    and address[at + 3] == ' '
}

spec fn is_masked(address: [Char]) -> Bool {
  not address.has('@') and any at in 0..address.size { has_mask_at(address, at) }
}

// Where the last mask before `end` begins.
spec fn last_mask(address: [Char], end: Int) -> Int? {
  claim if result is some(at) { at < end and has_mask_at(address, at) }
  claim every later in (result else -1) + 1..end { not has_mask_at(address, later) }

  if end <= 0 { return none }
  if has_mask_at(address, end - 1) { end - 1 } else { last_mask(address, end - 1) }
}

spec fn unmasked(address: [Char]) -> [Char] {
  if not address.has('@') and last_mask(address, address.size) is some(at) {
    address[..at] + ['@'] + address[at + 4..]
  } else {
    address
  }
}

spec fn untagged(address: [Char]) -> [Char] {
  name_end =
    address.find_last_where(c => c == '@') else address.find_where(c => c == ' ') else address.size
  if name_end > 0 and address[1..name_end].find_where(c => c == '+') is some(at) {
    address[..at + 1] + address[name_end..]
  } else {
    address
  }
}

// What the proofs below take for granted about Unicode's table of cases. The prover can't see into
// the table, so a test tries every character.
pub fn folds_cleanly(c: Char) -> Bool {
  folded = fold_char(c)
  fold_char(folded) == folded
    and (folded == '@') == (c == '@')
    and (folded == '+') == (c == '+')
    and (folded == ' ') == (c == ' ')
    and is_quoting(folded) == is_quoting(c)
}

pub proof fn normalizing_twice_changes_nothing(address: [Char]) {
  require every c in address { folds_cleanly(c) }
  claim normal_form(normal_form(address)) == normal_form(address)

  spec plain = respelled(address)
  spec whole = unmasked(plain)
  prove every c in whole { fold_char(c) == c and not is_quoting(c) }
  spec normal = untagged(whole)
  prove respelled(normal) == normal
}

pub proof fn case_is_ignored(a: [Char], b: [Char]) {
  require a.size == b.size, every i in 0..a.size { fold_char(a[i]) == fold_char(b[i]) }
  claim normal_form(a) == normal_form(b)

  prove a.map(c => fold_char(c)) == b.map(c => fold_char(c))
}

pub proof fn a_tag_is_ignored(name: [Char], tag: [Char], domain: [Char]) {
  require every c in name { folds_cleanly(c) }, every c in domain { folds_cleanly(c) }
  require any c in name { not is_quoting(c) }, not domain.has('@')
  claim normal_form(name + ['+'] + tag + ['@'] + domain) == normal_form(name + ['@'] + domain)

  prove respelled(['+']) == ['+'] and respelled(['@']) == ['@']

  // Each address is respelled a piece at a time.
  respelled_join(name, ['+'])
  respelled_join(name + ['+'], tag)
  respelled_join(name + ['+'] + tag, ['@'])
  respelled_join(name, ['@'])

  // Respelling gives the domain no @ of its own, and leaves something of the name.
  respelling_adds_no_at(domain)
  prove respelled(name).size > 0
  untagged_ignores_tag(respelled(name), respelled(tag), respelled(domain))
}

// A local address, such as root, has no domain. With a space, it could be a masked one.
pub proof fn a_local_tag_is_ignored(name: [Char], tag: [Char]) {
  require every c in name + tag { folds_cleanly(c) and c != '@' and c != ' ' }
  require any c in name { not is_quoting(c) }
  claim normal_form(name + ['+'] + tag) == normal_form(name)

  prove respelled(['+']) == ['+']

  respelled_join(name, ['+'])
  prove every c in respelled(tag) { c != '@' and c != ' ' }
  local_tag_is_dropped(respelled(name), respelled(tag))
}

proof fn local_tag_is_dropped(name: [Char], tag: [Char]) {
  require name.size > 0, every c in name + tag { c != '@' and c != ' ' }
  claim untagged(unmasked(name + ['+'] + tag)) == untagged(unmasked(name))
}

// Under any other mask that begins with a space, as in `ann+tag en x.org`, a tag is dropped and
// nothing else is. So the address is the same person as without it, and keeps its domain.
pub proof fn a_tag_before_a_space_is_ignored(name: [Char], tag: [Char], rest: [Char]) {
  require every c in name + tag { folds_cleanly(c) and c != '@' and c != ' ' }
  require any c in name { not is_quoting(c) }
  require every c in rest { folds_cleanly(c) }, not rest.has('@')
  require not is_masked([' '] + respelled(rest))
  claim normal_form(name + ['+'] + tag + [' '] + rest) == normal_form(name + [' '] + rest)
  claim normal_form(name + [' '] + rest) == normal_form(name) + [' '] + respelled(rest)

  prove respelled(['+']) == ['+'] and respelled([' ']) == [' ']

  // Each address is respelled a piece at a time.
  respelled_join(name, ['+'])
  respelled_join(name + ['+'], tag)
  respelled_join(name + ['+'] + tag, [' '])
  respelled_join(name, [' '])

  prove every c in respelled(name) { c != '@' and c != ' ' }
  prove every c in respelled(tag) { c != '@' and c != ' ' }
  prove respelled(name).size > 0
  respelling_adds_no_at(rest)
  only_the_first_word_changes(respelled(name), respelled(rest))
  only_the_first_word_changes(respelled(name) + ['+'] + respelled(tag), respelled(rest))
  local_tag_is_dropped(respelled(name), respelled(tag))
}

proof fn only_the_first_word_changes(word: [Char], rest: [Char]) {
  require every c in word { c != '@' and c != ' ' }
  require not rest.has('@'), not is_masked([' '] + rest)
  claim untagged(unmasked(word + [' '] + rest)) == untagged(unmasked(word)) + [' '] + rest

  // The word has no space, so no mask begins in it.
  spec whole = word + [' '] + rest
  prove every at in 0..whole.size { not has_mask_at(whole, at) }
}

// `name` may have a tag, so by `a_tag_is_ignored`, a masked address's tag is ignored too.
pub proof fn a_mask_is_ignored(name: [Char], domain: [Char]) {
  require every c in name { folds_cleanly(c) }, every c in domain { folds_cleanly(c) }
  require not name.has('@'), not domain.has('@'), not domain.has(' ')
  claim normal_form(name + [' ', 'a', 't', ' '] + domain) == normal_form(name + ['@'] + domain)

  prove respelled(['@']) == ['@']
  prove respelled([' ', 'a', 't', ' ']) == [' ', 'a', 't', ' ']

  respelled_join(name, [' ', 'a', 't', ' '])
  respelled_join(name, ['@'])
  unmasked_restores_at(respelled(name), respelled(domain))
}

proof fn unmasked_restores_at(name: [Char], domain: [Char]) {
  require not name.has('@'), not domain.has('@'), not domain.has(' ')
  claim unmasked(name + [' ', 'a', 't', ' '] + domain) == name + ['@'] + domain
  claim unmasked(name + ['@'] + domain) == name + ['@'] + domain
}

proof fn respelling_adds_no_at(text: [Char]) {
  require every c in text { folds_cleanly(c) }, not text.has('@')
  claim not respelled(text).has('@')
}

proof fn respelled_join(a: [Char], b: [Char]) {
  claim respelled(a + b) == respelled(a) + respelled(b)
}

proof fn untagged_ignores_tag(name: [Char], tag: [Char], domain: [Char]) {
  require name.size > 0, not domain.has('@')
  claim untagged(name + ['+'] + tag + ['@'] + domain) == untagged(name + ['@'] + domain)
}

// The harm on the other side: normalizing mustn't make two people one.
pub proof fn different_people_stay_different(a: [Char], b: [Char]) {
  require is_bare(a), is_bare(b), normal_form(a) == normal_form(b)
  claim a.size == b.size and every i in 0..a.size { fold_char(a[i]) == fold_char(b[i]) }

  bare_is_only_folded(a)
  bare_is_only_folded(b)
}

// Whether the address has no quoting, no tag and no mask.
pub spec fn is_bare(address: [Char]) -> Bool {
  every i, c in address {
    folds_cleanly(c) and c != '"' and c != '\\' and (c != '+' or i == 0)
  } and not is_masked(address.map(c => fold_char(c)))
}

proof fn bare_is_only_folded(address: [Char]) {
  require is_bare(address)
  claim normal_form(address) == address.map(c => fold_char(c))

  prove respelled(address) == address.map(c => fold_char(c))
}
