// The command line, and all of the program's input and output.
import cli
import io
import system
import extra/mbox
import ./census { Census }
import ./report
import ./scan

// Estimates how many people wrote, and took part, in each month and thread of a mail archive.
type Command =
  | scan(mailboxes: Inputs)  // read mbox files, or - for standard input

Command is cli.Cli

type Inputs = List<cli.FileOrDash> where it.size > 0

// Why the run stopped, in words for the user.
type Failure { message: Text }

fn scan_mailboxes(mailboxes: Inputs) -> Census {
  var counted = Census.new(), summary = scan.Summary {}
  for mailbox in mailboxes {
    var input = io.reader_or_stdin(mailbox.path())
    scan.count_mailbox(edit counted, edit summary, () => input.next()) catch e {
      match e {
        io.Error(failure) => fail failure
        mbox.FormatError(_) => fail Failure { message: "{mailbox.text()}: not an mbox file" }
        mbox.TooLargeError(_) => panic("messages have no size limit")
      }
    }
  }

  io.print_error("census: {summary.text()}")
  counted
}

fn run(command: Command) {
  counted = match command {
    :scan(mailboxes) => scan_mailboxes(mailboxes)
  }

  io.with_stdout(add => report.write(counted, add))
}

fn main() -> u8 {
  command = cli.read<Command>("census") catch e { return cli.report(e) }
  run(command) catch e {
    message = match e {
      Failure(failure) => failure.message
      io.Error(failure) => failure.unquoted()
    }

    return io.report(1, "census: {system.unquoted_line(message)}")
  }

  0
}
