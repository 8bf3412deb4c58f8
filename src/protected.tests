import codec
import ./people_model { PeopleFile }
import ./report
import ./samples { Samples, census_of, mailbox_of }
import ./saved

// Takes a file in which HEADINGS stands for the CSV's first line.
fn is_replaced(file: Str) -> Bool {
  may_replace(file.replace("HEADINGS", csv_headings).bytes.first_items(start_bytes))
}

test is_replaced {
  ""                                        => true
  "HEADINGS"                                => true
  "HEADINGS\r\nFrom ann@x\n"                => true
  "HEADINGS\r"                              => false
  "HEADINGS\r\r\n"                          => false
  "HEADINGS,notes\n"                        => false
  "\"HEADINGS\"\n"                          => false
  "\nHEADINGS\n"                            => false
  "\n"                                      => false
  "\u{feff}"                                => false
  "From ann@x Mon Jan 15 10:00:00 2024\n"   => false
  "\u{feff}\r\n\nFrom -\r\n"                => false
  "From ann@x Mon Ja"                       => false
  "\u{feff}# Who\r\n\r\n! <ci@x>\r\n"       => false
  "Ann <ann@x> <alee@old.exa"               => false
  "<ann@x> <alee@x>\r<bo@x> <bob@x>\r"      => false
  "<ann@x>\nand a bad line\n"               => false
  "old counts\n"                            => false
  "# old counts\n"                          => false
  "From,To\nann,<bo@x>\n"                   => false
  "\u{feff}\"kind\";\"id\"\r\nthread;<a@x>" => false
  "kind,id\rthread,<a@x>\r"                 => false
}

// These are the first bytes that gzip, bzip2, xz, zstd and zip write.
test "a compressed file is protected" {
  start = each("1f8b0800", "425a6839", "fd377a585a000004", "28b52ffd04", "504b03041400")
  expect not may_replace(codec.from_hex(start) else panic("it's hex"))
}

test "of all that the program reads and writes, only its CSV may be replaced" (
  mail: Samples,
  people: PeopleFile,
) {
  var registers = List<u8>(), csv = List<u8>(), tables = List<u8>()
  saved.write(census_of(mail), none, piece => registers.extend(piece))
  report.write_csv(census_of(mail), piece => csv.extend(piece))
  report.write(census_of(mail), piece => tables.extend(piece))

  expect mail.is_empty() or not may_replace(mailbox_of(mail))
  expect people.is_empty() or not may_replace(people_model.text_of(people))
  expect not may_replace(registers) and not may_replace(tables)
  expect may_replace(csv)
}
