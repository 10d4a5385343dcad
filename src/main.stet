// The gamebook command. This is the only module that reads or prints.
import cli
import io
import system
import ./book { Book, Unreadable }
import ./findings { Findings }
import ./report

const mistakes_found: u8 = 1
const bad_input: u8 = 2
const output_lost: u8 = 3

// Finds a gamebook's unreachable passages and inescapable loops.
type Command =
  | check(book: cli.FileOrDash)  // report on a book, or on standard input for -

Command is cli.Cli

fn main() -> u8 {
  command = cli.read<Command>("gamebook") catch e { return cli.report(e) }
  match command {
    :check(file) => check(file)
  }
}

fn check(file: cli.FileOrDash) -> u8 {
  bytes = io.reader_or_stdin(file.path()).read_all() catch e {
    return io.report(bad_input, "gamebook: {e}")
  }

  // Bytes that aren't UTF-8 can only spoil a title or some prose, since a number has to be digits.
  book = Book.parse(bytes.utf8_lossy()) catch unreadable { return refuse(file.text(), unreadable) }
  findings = Findings.of(book)
  io.with_stdout(add => {
    add(report.mistakes(book, findings))
    add("\n{report.verdict(findings)}")
  }) catch e {
    return io.report(output_lost, "gamebook: the report is incomplete: {e}")
  }

  if findings.has_mistakes() { mistakes_found } else { 0 }
}

// Prints each fault as FILE:LINE: MESSAGE, which editors can jump to.
fn refuse(name: Str, unreadable: Unreadable) -> u8 {
  for fault in unreadable.faults {
    place = if fault.line is some(line) { "{name}:{line}" } else { "{name}" }
    Log.line(system.unquoted_line("{place}: {fault.reason.message()}"))
  }

  bad_input
}
