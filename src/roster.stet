// Who is who: whom each address counts as, by the lines of the people files.
import graph { UnionFind }
import sha256 { Sha256 }
import ./identity { Person }
import ./mail { Mail }
import ./people_file { Line }

// An address that counts as itself is in neither field, and a robot has no alias.
pub type Roster { aliases: Map<Person, Person>, robots: Set<Person> }

pub fn Roster.of(lines: [Line]) -> Roster {
  // The addresses on a line count alike, and so do those of a chain. A robot is nobody.
  claim every line in lines {
    every normal in line.addresses {
      result.counts_as(identity.hash(normal)) == result.counts_as(identity.hash(line.addresses[0]))
        and if line.names_robots { result.counts_as(identity.hash(normal)) is none }
    }
  }

  // Nobody is counted as someone whom no chain leads to, or is dropped unless one leads to a robot.
  claim every group: Set<Person> {
    if is_apart(group, lines) {
      every person in group {
        if result.counts_as(person) is some(counted) {
          group.has(counted)
        } else {
          any line in lines {
            line.names_robots and group.has(identity.hash(line.addresses[0]))
          }
        }
      }
    }
  }

  firsts = first_addresses(lines)
  var robot_firsts = Set<Person>()
  for at, line in lines {
    invariant every done in lines[..at] {
      if done.names_robots { robot_firsts.has(firsts[identity.hash(done.addresses[0])]) }
    }

    invariant every first in robot_firsts {
      any done in lines {
        done.names_robots and firsts.get(identity.hash(done.addresses[0])) == first
      }
    }

    if line.names_robots { robot_firsts.add(firsts[identity.hash(line.addresses[0])]) }
  }

  var aliases = Map<Person, Person>(), robots = Set<Person>()
  for person, first in firsts {
    invariant every other: Person {
      if firsts.get(other) is some(its_first) and not _rest.has(other) {
        robots.has(other) == robot_firsts.has(its_first)
          and (robots.has(other) or (aliases.get(other) else other) == its_first)
      } else {
        not robots.has(other) and not aliases.has(other)
      }
    }

    if robot_firsts.has(first) {
      robots.add(person)
    } else if person != first {
      aliases[person] = first
    }
  }

  Roster { aliases, robots }
}

// Whether no line joins an address in the group to one outside it.
pub spec fn is_apart(group: Set<Person>, lines: [Line]) -> Bool {
  every line in lines {
    every normal in line.addresses {
      group.has(identity.hash(normal)) == group.has(identity.hash(line.addresses[0]))
    }
  }
}

// For each address, finds the first in byte order of those that it's joined to, itself included.
fn first_addresses(lines: [Line]) -> Map<Person, Person> {
  claim every line in lines {
    every normal in line.addresses {
      result.has(identity.hash(normal))
        and result.get(identity.hash(normal)) == result.get(identity.hash(line.addresses[0]))
    }
  }

  claim every group: Set<Person> {
    if is_apart(group, lines) {
      every person, first in result { group.has(person) == group.has(first) }
    }
  }

  // A group is known by its smallest number, so the addresses are numbered in order.
  named = in_byte_order(lines)
  roots = join(lines, named).labels(named.size)
  var firsts = Map<Person, Person>()
  for number, root in roots {
    invariant every done in 0..number {
      firsts.get(named.key_at(done)) == named.key_at(roots[done])
    }

    firsts[named.key_at(number)] = named.key_at(root)
  }

  firsts
}

fn in_byte_order(lines: [Line]) -> Set<Person> {
  Set.of(lines.flat_map(line => line.addresses).sorted().map(normal => identity.hash(normal)))
}

fn join(lines: [Line], named: Set<Person>) -> UnionFind {
  claim every line in lines { is_joined(result, line.addresses, named) }
  claim every group: Set<Person> {
    if is_apart(group, lines) { keeps_apart(result, group, named) }
  }

  var groups = UnionFind.new()
  for at, line in lines {
    for count, normal in line.addresses {
      invariant every done in lines[..at] { is_joined(groups, done.addresses, named) }
      invariant is_joined(groups, line.addresses[..count], named)
      invariant every group: Set<Person> {
        if is_apart(group, lines) { keeps_apart(groups, group, named) }
      }

      _ = groups.union(number_of(line.addresses[0], named), number_of(normal, named))
    }
  }

  groups
}

spec fn is_joined(groups: UnionFind, addresses: [Text], named: Set<Person>) -> Bool {
  every normal in addresses {
    named.position(identity.hash(normal)) is some(number)
      and named.position(identity.hash(addresses[0])) is some(first)
      and groups.smallest_in_set(number) == groups.smallest_in_set(first)
  }
}

spec fn keeps_apart(groups: UnionFind, group: Set<Person>, named: Set<Person>) -> Bool {
  every number in 0..named.size {
    0 <= groups.smallest_in_set(number) <= number
      and group.has(named.key_at(groups.smallest_in_set(number))) == group.has(named.key_at(number))
  }
}

fn number_of(normal: Str, named: Set<Person>) -> Size {
  named.position(identity.hash(normal)) else panic("every address has a number")
}

// Returns none for a robot.
pub fn Roster.counts_as(self, person: Person) -> Person? {
  if @robots.has(person) { none } else { @aliases.get(person) else person }
}

// Returns the message as it's to be counted, or none if only robots sent it.
pub fn Roster.apply(self, take message: Mail) -> Mail? {
  claim (result is none)
    == ((old message).senders.size > 0
      and every sender in (old message).senders { @counts_as(sender) is none })

  // Only the people change.
  claim if result is some(kept) {
    kept == Mail { ..old message, senders: kept.senders, recipients: kept.recipients }
      and @is_renaming(kept.senders, (old message).senders)
      and @is_renaming(kept.recipients, (old message).recipients)
  }

  had_senders = not message.senders.is_empty()
  @rename(edit message.senders)
  if had_senders and message.senders.is_empty() { return none }

  @rename(edit message.recipients)
  message
}

// It works in place, since one message can name millions of addresses.
fn Roster.rename(self, edit named: List<Person>) {
  claim @is_renaming(named, old named)

  named.retain(person => not @robots.has(person))
  for edit person in named { person = @aliases.get(person) else person }
}

// Whether `after` has whomever the addresses in `before` count as, and nobody else.
pub spec fn Roster.is_renaming(self, after: [Person], before: [Person]) -> Bool {
  (every person in before {
    if @counts_as(person) is some(counted) { after.has(counted) }
  })
    and every counted in after {
      any person in before { @counts_as(person) == counted }
    }
}

pub type Fingerprint = [u8; 32]

// Rosters that treat every address alike have one fingerprint, which is none if they change
// nothing. Saved files hold it, so the way that it's made must never change.
pub fn Roster.fingerprint(self) -> Fingerprint? {
  if @aliases.is_empty() and @robots.is_empty() { return none }

  var digest = Sha256.new()
  digest.add(u64(@robots.size).le_bytes())
  for robot in @robots.keys().sorted() { digest.add(robot.le_bytes()) }
  for alias in @aliases.keys().sorted() {
    digest.add(alias.le_bytes())
    digest.add(@aliases[alias].le_bytes())
  }

  digest.digest()
}
