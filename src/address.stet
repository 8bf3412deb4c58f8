// Gives each person's address one spelling, so that it always has the same hash.
import unicode { fold_char }

// Folds case, and drops quoting and the plus-tag: `"Ann+Lists"@Example.org` is `ann@example.org`.
pub fn normalize(address: [Char]) -> List<Char> {
  claim result == normal_form(address)

  plain = address.map(c => fold_char(c)).filter(c => not is_quoting(c))
  name_end = plain.find_last_where(c => c == '@') else plain.size

  // A plus that comes first is part of the name, or +15550100@sms.example and every other phone
  // number at that gateway would be one person.
  if name_end > 0 and plain[1..name_end].find_where(c => c == '+') is some(at) {
    return plain[..at + 1] + plain[name_end..]
  }

  plain
}

fn is_quoting(c: Char) -> Bool { c == '"' or c == '\\' }

pub spec fn normal_form(address: [Char]) -> [Char] { untagged(respelled(address)) }

spec fn respelled(address: [Char]) -> [Char] {
  address.map(c => fold_char(c)).filter(c => not is_quoting(c))
}

spec fn untagged(address: [Char]) -> [Char] {
  name_end = address.find_last_where(c => c == '@') else address.size
  if name_end > 0 and address[1..name_end].find_where(c => c == '+') is some(at) {
    address[..at + 1] + address[name_end..]
  } else {
    address
  }
}

// What the proofs below take for granted about Unicode's table of cases. The prover can't see into
// the table, so a test tries every character.
pub fn folds_cleanly(c: Char) -> Bool {
  folded = fold_char(c)
  fold_char(folded) == folded
    and (folded == '@') == (c == '@')
    and (folded == '+') == (c == '+')
    and is_quoting(folded) == is_quoting(c)
}

pub proof fn normalizing_twice_changes_nothing(address: [Char]) {
  require every c in address { folds_cleanly(c) }
  claim normal_form(normal_form(address)) == normal_form(address)

  spec plain = respelled(address)
  prove every c in plain { fold_char(c) == c and not is_quoting(c) }
  spec normal = untagged(plain)
  prove normal.map(c => fold_char(c)) == normal
  prove respelled(normal) == normal
}

pub proof fn case_is_ignored(a: [Char], b: [Char]) {
  require a.size == b.size, every i in 0..a.size { fold_char(a[i]) == fold_char(b[i]) }
  claim normal_form(a) == normal_form(b)

  prove a.map(c => fold_char(c)) == b.map(c => fold_char(c))
}

pub proof fn a_tag_is_ignored(name: [Char], tag: [Char], domain: [Char]) {
  require every c in name { folds_cleanly(c) }, every c in domain { folds_cleanly(c) }
  require any c in name { not is_quoting(c) }, not domain.has('@')
  claim normal_form(name + ['+'] + tag + ['@'] + domain) == normal_form(name + ['@'] + domain)

  prove respelled(['+']) == ['+'] and respelled(['@']) == ['@']

  // Each address is respelled a piece at a time.
  respelled_join(name, ['+'])
  respelled_join(name + ['+'], tag)
  respelled_join(name + ['+'] + tag, ['@'])
  respelled_join(name + ['+'] + tag + ['@'], domain)
  respelled_join(name, ['@'])
  respelled_join(name + ['@'], domain)
  untagged_ignores_tag(respelled(name), respelled(tag), respelled(domain))
}

proof fn respelled_join(a: [Char], b: [Char]) {
  claim respelled(a + b) == respelled(a) + respelled(b)
}

proof fn untagged_ignores_tag(name: [Char], tag: [Char], domain: [Char]) {
  require name.size > 0, not domain.has('@')
  claim untagged(name + ['+'] + tag + ['@'] + domain) == untagged(name + ['@'] + domain)
}

// The harm on the other side: normalizing mustn't make two people one.
pub proof fn different_people_stay_different(a: [Char], b: [Char]) {
  require is_bare(a), is_bare(b), normal_form(a) == normal_form(b)
  claim a.size == b.size and every i in 0..a.size { fold_char(a[i]) == fold_char(b[i]) }

  bare_is_only_folded(a)
  bare_is_only_folded(b)
}

// Whether the address has no quoting and no tag.
pub spec fn is_bare(address: [Char]) -> Bool {
  every i, c in address {
    folds_cleanly(c) and c != '"' and c != '\\' and (c != '+' or i == 0)
  }
}

proof fn bare_is_only_folded(address: [Char]) {
  require is_bare(address)
  claim normal_form(address) == address.map(c => fold_char(c))

  prove respelled(address) == address.map(c => fold_char(c))
}
