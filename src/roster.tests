import ./directories { Directory, Name, counted_as, roster_of }

fn line(addresses: List<Text>) -> Line { Line { addresses, names_robots: false } }

test "every address counts as a plain model says" (directory: Directory) {
  people = roster_of(directory)
  for name in Name.all {
    expect people.counts_as(mail.hash(name.address))
      == counted_as(directory, name.address).map(normal => mail.hash(normal))
  }
}

test "a long chain is one person, or all robots, in whichever order it's written" {
  var lines = List.filled_by(500, n => line(["{n.zero_pad(3)}@x", "{(n + 1).zero_pad(3)}@x"]))
  has_robot = each(false, true)
  lines[499].names_robots = has_robot
  match each(0..3) {
    0 => {}
    1 => lines.reverse()
    else => lines.sort_by(link => mail.hash(link.addresses[0]))
  }

  people = Roster.of(lines)
  expected = if has_robot { none } else { some(mail.hash("000@x")) }
  for n in 0..=500 {
    expect people.counts_as(mail.hash("{n.zero_pad(3)}@x")) == expected
  }

  expect people.counts_as(mail.hash("501@x")) == mail.hash("501@x")
}
