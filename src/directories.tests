// Generated people files, and whom they make each address, worked out slowly and plainly.
import ./people_file { Line }
import ./roster { Roster }

// The last three aren't in any generated mail. In byte order, one comes before all the others, and
// the accent comes after the z.
pub table Name | address: Str {
  ann          | "ann@example.org"
  bo           | "bo@example.org"
  cy           | "cy@example.net"
  di           | "di@example.net"
  initial      | "a.lee@example.org"
  accent       | "éva@example.org"
  zoe          | "zoe@example.org"
}

pub type Names = List<Name> where 1 <= it.size <= 3

// Robots are rarer than people, or most files would make everyone one.
pub type Kind = person | commented | respelled | robots

pub data Entry { names: Names, kind: Kind }

pub type Directory = List<Entry> where it.size <= 6

pub fn roster_of(directory: [Entry]) -> Roster {
  Roster.of(directory.map(entry => Line {
    addresses: entry.names.map(name => copy name.address),
    names_robots: entry.kind is :robots,
  }))
}

// Returns none for a robot.
pub fn counted_as(directory: [Entry], address: Str) -> Text? {
  var joined: List<Text> = [address]
  for _ in directory {
    for entry in directory {
      if entry.names.any(name => joined.has(name.address)) {
        if entry.kind is :robots { return none }
        for name in entry.names { _ = joined.push_unique(name.address) }
      }
    }
  }

  joined.min_by(normal => copy normal.bytes)
}

pub fn treatment(directory: [Entry]) -> List<Text?> {
  Name.all.map(name => counted_as(directory, name.address))
}

pub fn file_of(directory: [Entry]) -> Text {
  var file = ""
  for entry in directory {
    addresses = entry.names.map(name => "<{name.address}>").join(" ")
    file.add(match entry.kind {
      :person => "{addresses}\n"
      :commented => "# <bo@example.org>\n\nAnn! {addresses} # <cy@example.net>\n"
      :respelled => "{addresses.upper_ascii().replace("@", "+tag at ")}\r\n \t\r\n"
      :robots => "\t! {addresses}\r\n"
    })
  }

  file
}
