import ./people_model { Name, Names, PeopleFile, PeopleLine, counted_as, roster_of, treatment }

fn line(addresses: List<Text>) -> Line { Line { addresses, names_robots: false } }

test "every address counts as a plain model says" (file: PeopleFile) {
  people = roster_of(file)
  for name in Name.all {
    expect people.counts_as(identity.hash(name.address))
      == counted_as(file, name.address).map(normal => identity.hash(normal))
  }
}

test "a long chain is one person, or all robots, in whichever order it's written" {
  var lines = List.filled_by(500, n => line(["{n.zero_pad(3)}@x", "{(n + 1).zero_pad(3)}@x"]))
  has_robot = each(false, true)
  lines[499].names_robots = has_robot
  match each(0..3) {
    0 => {}
    1 => lines.reverse()
    else => lines.sort_by(link => identity.hash(link.addresses[0]))
  }

  people = Roster.of(lines)
  expected = if has_robot { none } else { some(identity.hash("000@x")) }
  for n in 0..=500 {
    expect people.counts_as(identity.hash("{n.zero_pad(3)}@x")) == expected
  }

  expect people.counts_as(identity.hash("501@x")) == identity.hash("501@x")
}

// Few enough that two different files often treat everyone alike.
fn small_files() -> List<List<PeopleLine>> {
  groups: List<Names> = [[:ann], [:bo], [:ann, :bo], [:cy, :bo], [:cy, :ann], [:bo, :ann, :cy]]
  lines = groups.flat_map(names => [
    PeopleLine { names, kind: :person },
    PeopleLine { names, kind: :robots },
  ])
  lines.flat_map(first => lines.map(second => [first, second]))
}

test "small files have one fingerprint just when they treat everyone alike" {
  files = small_files().map(file => (treatment(file), roster_of(file).fingerprint()))
  for a in files {
    for b in files { expect (a.1 == b.1) == (a.0 == b.0) }
  }
}

test "a line changes the fingerprint just when it changes someone" (
  file: PeopleFile,
  more: PeopleLine,
) {
  longer = file + [more]
  fingerprint = roster_of(file).fingerprint()
  expect (roster_of(longer.reversed()).fingerprint() == fingerprint)
    == (treatment(longer) == treatment(file))
  expect (fingerprint is none) == (treatment(file) == treatment([]))
}
