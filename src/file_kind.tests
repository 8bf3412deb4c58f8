import codec
import ./people_model { PeopleFile }
import ./report
import ./samples { Samples, census_of, mailbox_of }

// Takes a file in which HEADINGS stands for the CSV's first line.
fn kind_of(file: Str) -> FileKind {
  FileKind.of(file.replace("HEADINGS", csv_headings).bytes.first_items(start_bytes))
}

test kind_of {
  ""                                        => :empty
  "HEADINGS"                                => :csv
  "HEADINGS\r\nFrom ann@x\n"                => :csv
  "HEADINGS\r"                              => :other
  "HEADINGS\r\r\n"                          => :other
  "HEADINGS,notes\n"                        => :other
  "\"HEADINGS\"\n"                          => :other
  "\nHEADINGS\n"                            => :other
  "\u{feff}\"kind\";\"id\"\r\nthread;<a@x>" => :other
  "kind,id\rthread,<a@x>\r"                 => :other
}

test "any other text isn't the program's, however little of it there is" {
  start = each(
    "\n",
    "\u{feff}",
    "old counts\n",
    "# old counts\n",
    "From,To\nann,<bo@x>\n",
    "From ann@x Mon Ja",
    "From ann@x Mon Jan 15 10:00:00 2024\n",
    "\u{feff}\r\n\nFrom -\r\n",
    "\u{feff}# Who\r\n\r\n! <ci@x>\r\n",
    "Ann <ann@x> <alee@old.exa",
    "<ann@x> <alee@x>\r<bo@x> <bob@x>\r",
    "<ann@x>\nand a bad line\n",
    "mailbox census registers 1",
  )
  expect FileKind.of(start) == :other
}

test "a binary file isn't the program's" {
  hex = each("1f8b0800", "425a6839", "fd377a585a000004", "28b52ffd04", "504b03041400")
  start = codec.from_hex(hex) else panic("it's hex")
  expect FileKind.of(start) == :other
}

test "of all that the program reads and writes, only its registers and its CSV are known" (
  mail: Samples,
  people: PeopleFile,
) {
  var registers = List<u8>(), csv = List<u8>(), tables = List<u8>()
  saved.write(census_of(mail), none, piece => registers.extend(piece))
  report.write_csv(census_of(mail), piece => csv.extend(piece))
  report.write(census_of(mail), piece => tables.extend(piece))

  expect FileKind.of(registers) == :registers and FileKind.of(csv) == :csv
  expect FileKind.of(tables) == :other
  expect FileKind.of(mailbox_of(mail)) == if mail.is_empty() { :empty } else { :other }
  expect FileKind.of(people_model.text_of(people))
    == if people.is_empty() { :empty } else { :other }
}
