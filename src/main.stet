// The command line, and all of the program's input and output.
import cli
import io
import system
import extra/mbox
import ./census { Census }
import ./file_kind { FileKind }
import ./people_file
import ./report
import ./roster { Fingerprint, Roster }
import ./saved
import ./scan

// Estimates how many people wrote, and took part, in each month and thread of a mail archive.
data Options {
  save: cli.File?,       // also save the registers in this file, for a later merge
  csv: cli.FileOrDash?,  // write the counts to this file as CSV
  command: Command,
}

Options is cli.Cli {
  save as "--save FILE", csv as "--csv FILE", command as "COMMAND"
}

type Command =
  | scan(mailboxes: Inputs, ScanOptions)  // read mbox files, or - for standard input
  | merge(saved: Inputs)                  // combine files that --save wrote

data ScanOptions {
  people: List<cli.File>,  // count people by this file of aliases and robots
}

ScanOptions is cli.Cli { people as "--people FILE" }

type Inputs = List<cli.FileOrDash> where it.size > 0

// A census, and the fingerprint of the people files that it was counted with.
type Outcome { counted: Census, fingerprint: Fingerprint? }

// Why the run stopped at a file, in words for the user.
type Refusal { file: Text, reason: Text }

fn Refusal.new(file: Str, reason: Str) -> Refusal { Refusal { file, reason } }

// The program has one way to change a file, and only uses it on a path that has passed a check. So
// it is with the lock, which makes an empty file if there's none.
claim never uses files except [files.read, io.save_with, io.lock]

claim before io.lock(path, _, _) {
  any check_save_may_replace(out, _) returned _ { out.path() == path }
}

claim before io.save_with(path, _, _) {
  (last check_save_may_replace(out, _) returned _ and out.path() == path)
    or (last check_csv_may_replace(out, _) returned _ and out.path() == path)
}

// Nothing is saved or printed unless the whole count has succeeded.
claim before saved.write(_, _, _) { take_census returned _ }
claim before report.write(_, _) { take_census returned _ }
claim before report.write_csv(_, _) { take_census returned _ }

// Nothing is printed once a file has failed to be written.
claim before io.with_stdout(_) { io.save_with never failed }

// What's saved remembers how it was counted.
claim before saved.write(_, fingerprint, _) {
  last take_census returned outcome and outcome.fingerprint == fingerprint
}

// Reading the inputs

fn read_people(files: [cli.File]) -> Roster {
  claim if succeeds { io.reader.calls.size == files.size }

  var lines = List<people_file.Line>()
  for file in files {
    var input = io.reader(file.path()), number = 0

    // `each_line` drops a CR before an LF, so a line that ends in two would seem to end in one.
    while input.read_until('\n') is some(written) {
      number += 1
      line = if number == 1 { written.strip_prefix("\u{feff}") else written } else { written[..] }
      parsed = people_file.parse_line(line) catch problem {
        fail Refusal(file.text(), "line {number}: {problem.message}")
      }

      lines.push(parsed else continue)
    }
  }

  Roster.of(lines)
}

fn scan_mailboxes(mailboxes: Inputs, people: Roster) -> Outcome {
  claim if succeeds { scan.count_mailbox.calls.size == mailboxes.size }

  var counted = Census.new(), summary = scan.Summary {}
  for mailbox in mailboxes {
    var input = io.reader_or_stdin(mailbox.path())
    ending = scan.count_mailbox(edit counted, edit summary, people, () => input.next()) catch e {
      match e {
        io.Error(failure) => fail failure
        mbox.FormatError(_) => fail Refusal(mailbox.text(), "not an mbox file")
        mbox.TooLargeError(_) => panic("messages have no size limit")
      }
    }

    if ending is :mid_line {
      io.print_error("census: {system.unquoted_line(mailbox.text())}: may be cut short")
    }
  }

  io.print_error("census: {summary.text()}")
  Outcome { counted, fingerprint: people.fingerprint() }
}

fn merge_files(files: Inputs) -> Outcome {
  claim if succeeds { saved.merge_into.calls.size == files.size }

  // Runs that disagree are never merged, and the merge remembers what they agreed on.
  claim if succeeds {
    every saved.merge_into(_, _) returned found { found == result.fingerprint }
  }

  var counted = Census.new(), first: Fingerprint? = none
  for index, file in files {
    input = io.reader_or_stdin(file.path())
    fingerprint = read_saved(file.text(), input, read => saved.merge_into(edit counted, read))
    if index == 0 { first = fingerprint }
    check_agrees(file.text(), fingerprint, first)
  }

  Outcome { counted, fingerprint: first }
}

// Hands a saved file to one of saved.stet's readers, and refuses the file if that finds a problem.
fn read_saved<T>(
  name: Str,
  take input: io.Reader,
  parse: fn(fn(Size) -> List<u8> fails io.Error) -> T fails io.Error | saved.Problem,
) -> T {
  parse(size => read_up_to(edit input, size)) catch saved.Problem(problem) {
    fail Refusal(name, problem.message)
  }
}

fn check_agrees(name: Str, found: Fingerprint?, expected: Fingerprint?) {
  if found != expected { fail Refusal(name, "saved with a different people file") }
}

fn read_up_to(edit input: io.Reader, size: Size) -> List<u8> {
  _ = input.fill(size)
  piece = copy input.buffered().first_items(size)
  input.skip(piece.size)
  piece
}

fn take_census(command: Command) -> Outcome {
  // No failure to open or read an input is passed over.
  claim if succeeds {
    io.reader_or_stdin never failed
      and io.reader never failed
      and io.Reader.read_until never failed
      and people_file.parse_line never failed
      and scan.count_mailbox never failed
      and saved.merge_into never failed
  }

  // No mail is read until the people files have been.
  claim before io.reader_or_stdin(_) { command is :merge(_) or read_people returned _ }

  match command {
    :scan(mailboxes, options) => scan_mailboxes(mailboxes, read_people(options.people))
    :merge(files) => merge_files(files)
  }
}

// May this file be replaced?

// --save only replaces saved registers or an empty file. Otherwise `scan --save *.mbox` would
// destroy the first mailbox.
fn check_save_may_replace(out: cli.File, command: Command) {
  claim if succeeds {
    any io.stat(path) returned found {
      path == out.path()
        and if found is some(existing) {
          existing.kind is :file
            and (existing.size <= 0 or any read_kind(file) returned :registers { file == out })
        }
    }
  }

  existing = io.stat(out.path()) else return
  check_not_input(out, "--save", command)
  if existing.kind is not :file or (existing.size > 0 and read_kind(out) is not :registers) {
    fail Refusal(out.text(), "--save only replaces a file of saved registers")
  }
}

// --csv only replaces an earlier CSV or an empty file, for the same reason.
fn check_csv_may_replace(out: cli.File, options: Options) {
  claim if succeeds {
    any io.stat(path) returned found {
      path == out.path()
        and if found is some(existing) and existing.kind is :file {
          any read_kind(file) returned kind { file == out and kind is :empty | :csv }
        }
    }
  }

  check_not_input(out, "--csv", options.command)

  // Unlike `is_same_file`, this compares files that aren't there yet.
  if options.save is some(registers) and io.is_within(out.path(), registers.path()) {
    fail Refusal(out.text(), "--csv and --save can't share a file")
  }

  // Reading a pipe would wait for its writer. The save itself refuses one, or a folder.
  if io.stat(out.path())?.kind == :file and read_kind(out) is not :empty | :csv {
    fail Refusal(out.text(), "--csv only replaces an empty file or an earlier CSV")
  }
}

// No input is ever replaced. Its kind isn't enough for that, since it may be empty or be registers.
fn check_not_input(out: cli.File, option: Str, command: Command) {
  inputs = match command {
    :scan(mailboxes, options) => mailboxes.filter_map(input => input.file()) + options.people
    :merge(files) => files.filter_map(input => input.file())
  }

  if inputs.any(input => io.is_same_file(input.path(), out.path())) {
    fail Refusal(out.text(), "{option} can't replace one of the inputs")
  }
}

fn read_kind(file: cli.File) -> FileKind {
  claim if succeeds {
    any io.open(path) returned _ { path == file.path() }
      and any io.File.read_at(_, at, buffer) returned size {
        at == 0 and buffer.size == file_kind.start_bytes and result == FileKind.of(buffer[..size])
      }
  }

  var start = List.filled(file_kind.start_bytes, u8(0))
  size = io.open(file.path()).read_at(0, edit start)
  FileKind.of(start[..size])
}

// A merge only replaces registers that it includes. Otherwise `merge --save *.ull` would destroy
// the first file.
fn check_nothing_lost(out: cli.File, merged: Outcome) {
  claim if succeeds {
    any io.stat(path) returned found {
      path == out.path()
        and if found is some(existing) and existing.size > 0 {
          any io.reader(opened) returned _ { opened == path }
            and any saved.compare(counted, _) returned compared {
              counted == merged.counted and compared == (merged.fingerprint, true)
            }
        }
    }
  }

  existing = io.stat(out.path()) else return
  if existing.size == 0 { return }

  input = io.reader(out.path())
  (fingerprint, is_included) =
    read_saved(out.text(), input, read => saved.compare(merged.counted, read))
  check_agrees(out.text(), fingerprint, merged.fingerprint)
  if not is_included {
    fail Refusal(
      out.text(),
      "--save would lose what's in this file, since the merge doesn't include it",
    )
  }
}

// Writing the outputs

// Like `io.save_with`, but passes on what `fill` returns, once the file has been replaced.
fn save_returning<T>(
  out: cli.File,
  fill: fn(fn([u8]) fails io.Error) -> T fails io.Error | Refusal,
) -> T {
  var made: T? = none
  io.save_with(out.path(), add => { made = fill(add) })
  made else panic("a save that succeeds has called fill")
}

// Counting inside a save finds a folder that can't be written before the long part begins. The file
// is checked again afterward, since an archive may have been put there meanwhile.
fn count_into_registers(out: cli.File, command: Command, add: fn([u8]) fails io.Error) -> Outcome {
  outcome = take_census(command)
  saved.write(outcome.counted, outcome.fingerprint, add)
  check_save_may_replace(out, command)
  outcome
}

fn save_scan(out: cli.File, command: Command) -> Outcome {
  save_returning(out, add => count_into_registers(out, command, add))
}

// The turn lasts until the file has been replaced, so no other merge can save after the comparison.
fn save_merge(out: cli.File, command: Command) -> Outcome {
  (merged, _turn) = save_returning(out, add => {
    outcome = count_into_registers(out, command, add)
    turn = take_turn(out)
    check_nothing_lost(out, outcome)
    (outcome, turn)
  })

  merged
}

// Keeps other merges from replacing the file until the result is dropped.
fn take_turn(out: cli.File) -> io.Lock {
  loop {
    before = io.stat(out.path())
    lock = io.lock(out.path())

    // The merge that had the lock may have put another file at that name.
    if io.stat(out.path()) == before { return lock }
  }
}

// Takes the census, and with --save also saves its registers.
fn count(options: Options) -> Census {
  claim before io.save_with(path, _, _) {
    last check_save_may_replace(file, _) returned _ and file.path() == path
  }

  // The check is made again once the count is written, just before the file is replaced.
  claim if succeeds {
    after saved.write returned _ { check_save_may_replace returned _ }
  }

  // What a merge has written is then compared with the file that it's about to replace.
  claim if succeeds and options.command is :merge(_) {
    after saved.write(written, fingerprint, _) returned _ {
      any check_nothing_lost(file, merged) returned _ {
        options.save == file and merged.counted == written and merged.fingerprint == fingerprint
      }
    }
  }

  out = options.save else return take_census(options.command).counted
  check_save_may_replace(out, options.command)
  match options.command {
    :scan(_, _) => save_scan(out, options.command).counted
    :merge(_) => save_merge(out, options.command).counted
  }
}

fn count_into_csv(out: cli.File, options: Options) -> Census {
  claim if succeeds {
    after report.write_csv returned _ { check_csv_may_replace returned _ }
  }

  check_csv_may_replace(out, options)

  // As with --save, the count is made inside the save, and the check is made again after it.
  save_returning(out, add => {
    counted = count(options)
    report.write_csv(counted, add)
    check_csv_may_replace(out, options)
    counted
  })
}

fn run(options: Options) {
  claim if options.csv is none { report.write_csv never called }

  csv_file = options.csv?.file()
  counted = if csv_file is some(out) { count_into_csv(out, options) } else { count(options) }

  // This comes last, since `| head` ends the program.
  if options.csv is not none and csv_file is none {
    io.with_stdout(add => report.write_csv(counted, add))
  } else {
    io.with_stdout(add => report.write(counted, add))
  }
}

fn main() -> u8 {
  options = cli.read<Options>("census") catch e { return cli.report(e) }
  run(options) catch e {
    message = match e {
      Refusal(refusal) => "{refusal.file}: {refusal.reason}"
      io.Error(failure) => failure.unquoted()
    }

    return io.report(1, "census: {system.unquoted_line(message)}")
  }

  0
}
