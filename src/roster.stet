// Who is who: whom each address counts as, by the lines of the people files.
import graph { UnionFind }
import sha256 { Sha256 }
import ./mail { Mail, Person }
import ./people_file { Line }

// An address that counts as itself is in neither field, and a robot has no alias.
pub type Roster { aliases: Map<Person, Person>, robots: Set<Person> }

pub fn Roster.of(lines: [Line]) -> Roster {
  firsts = first_addresses(lines)
  var robot_firsts = Set<Person>()
  for line in lines {
    if line.names_robots { robot_firsts.add(firsts[mail.hash(line.addresses[0])]) }
  }

  var aliases = Map<Person, Person>(), robots = Set<Person>()
  for person, first in firsts {
    if robot_firsts.has(first) {
      robots.add(person)
    } else if person != first {
      aliases[person] = first
    }
  }

  Roster { aliases, robots }
}

// For each address, finds the first in byte order of those that it's joined to, itself included.
fn first_addresses(lines: [Line]) -> Map<Person, Person> {
  // A group is known by its smallest number, so the addresses are numbered in order.
  named = Set.of(lines.flat_map(line => line.addresses).sorted().map(normal => mail.hash(normal)))
  var groups = UnionFind.new()
  for line in lines {
    for normal in line.addresses {
      _ = groups.union(number_of(line.addresses[0], named), number_of(normal, named))
    }
  }

  var firsts = Map<Person, Person>()
  for number, first in groups.labels(named.size) {
    firsts[named.key_at(number)] = named.key_at(first)
  }

  firsts
}

fn number_of(normal: Str, named: Set<Person>) -> Size {
  named.position(mail.hash(normal)) else panic("every address has a number")
}

// Returns none for a robot.
pub fn Roster.counts_as(self, person: Person) -> Person? {
  if @robots.has(person) { none } else { @aliases.get(person) else person }
}

// Returns the message as it's to be counted, or none if only robots sent it.
pub fn Roster.apply(self, take message: Mail) -> Mail? {
  had_senders = not message.senders.is_empty()
  @rename(edit message.senders)
  if had_senders and message.senders.is_empty() { return none }

  @rename(edit message.recipients)
  message
}

// It works in place, since one message can name millions of addresses.
fn Roster.rename(self, edit named: List<Person>) {
  named.retain(person => not @robots.has(person))
  for edit person in named { person = @aliases.get(person) else person }
}

pub type Fingerprint = [u8; 32]

// Rosters that treat every address alike have one fingerprint, which is none if they change
// nothing. Saved files hold it, so the way that it's made must never change.
pub fn Roster.fingerprint(self) -> Fingerprint? {
  if @aliases.is_empty() and @robots.is_empty() { return none }

  var digest = Sha256.new()
  digest.add(u64(@robots.size).le_bytes())
  for robot in @robots.keys().sorted() { digest.add(robot.le_bytes()) }
  for alias in @aliases.keys().sorted() {
    digest.add(alias.le_bytes())
    digest.add(@aliases[alias].le_bytes())
  }

  digest.digest()
}
