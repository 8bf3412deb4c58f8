import codec
import ./directories { Directory }
import ./report
import ./samples { Samples, census_of, mailbox_of }

test kind_of {
  "From ann@x Mon Jan 15 10:00:00 2024\n"   => :mailbox
  "\u{feff}\r\n\nFrom -\r\n"                => :mailbox
  "From ann@x Mon Ja"                       => :mailbox
  "\u{feff}# Who\r\n\r\n! <ci@x>\r\n"       => :people
  "Ann <ann@x> <alee@old.exa"               => :people
  "<ann@x> <alee@x>\r<bo@x> <bob@x>\r"      => :people
  "<ann@x>\nand a bad line\n"               => :people
  ""                                        => none
  "old counts\n"                            => none
  "# old counts\n"                          => none
  "From,To\nann,<bo@x>\n"                   => none
  "\u{feff}\"kind\";\"id\"\r\nthread;<a@x>" => none
  "kind,id\rthread,<a@x>\r"                 => none
}

// These are the first bytes that gzip, bzip2, xz, zstd and zip write.
test "a compressed file is protected" {
  start = each("1f8b0800", "425a6839", "fd377a585a000004", "28b52ffd04", "504b03041400")
  expect kind_of(codec.from_hex(start) else panic("it's hex")) == :compressed
}

test "what the program reads is protected, and what it prints isn't" (
  mail: Samples,
  people: Directory,
) {
  var registers = List<u8>(), csv = List<u8>(), tables = List<u8>()
  saved.write(census_of(mail), none, piece => registers.extend(piece))
  report.write_csv(census_of(mail), piece => csv.extend(piece))
  report.write(census_of(mail), piece => tables.extend(piece))

  expect mail.is_empty() or kind_of(mailbox_of(mail)) == :mailbox
  expect people.is_empty() or kind_of(directories.file_of(people)) == :people
  expect kind_of(registers) == :registers
  expect kind_of(csv) is none and kind_of(tables) is none
}
