// Generated people files, and whom they make each address, worked out slowly and plainly.
import ./people_file { Line }
import ./roster { Roster }

// The last three aren't in any generated mail. In byte order, one comes before all the others, and
// the accent comes after the z.
pub table Name | address: Str {
  ann          | "ann@example.org"
  bo           | "bo@example.org"
  cy           | "cy@example.net"
  di           | "di@example.net"
  initial      | "a.lee@example.org"
  accent       | "éva@example.org"
  zoe          | "zoe@example.org"
}

pub type Names = List<Name> where 1 <= it.size <= 3

// Robots are rarer than people, or most files would make everyone one.
pub type Kind = person | commented | respelled | robots

pub data PeopleLine { names: Names, kind: Kind }

pub type PeopleFile = List<PeopleLine> where it.size <= 6

pub fn roster_of(file: [PeopleLine]) -> Roster {
  Roster.of(file.map(line => Line {
    addresses: line.names.map(name => copy name.address),
    names_robots: line.kind is :robots,
  }))
}

// Returns none for a robot.
pub fn counted_as(file: [PeopleLine], address: Str) -> Text? {
  var joined: List<Text> = [address]
  for _ in file {
    for line in file {
      if line.names.any(name => joined.has(name.address)) {
        if line.kind is :robots { return none }
        for name in line.names { _ = joined.push_unique(name.address) }
      }
    }
  }

  joined.min_by(normal => copy normal.bytes)
}

pub fn treatment(file: [PeopleLine]) -> List<Text?> {
  Name.all.map(name => counted_as(file, name.address))
}

pub fn text_of(file: [PeopleLine]) -> Text {
  var text = ""
  for line in file {
    addresses = line.names.map(name => "<{name.address}>").join(" ")
    text.add(match line.kind {
      :person => "{addresses}\n"
      :commented => "# <bo@example.org>\n\nAnn! {addresses} # <cy@example.net>\n"
      :respelled => "{addresses.upper_ascii().replace("@", "+tag at ")}\r\n \t\r\n"
      :robots => "\t! {addresses}\r\n"
    })
  }

  text
}
