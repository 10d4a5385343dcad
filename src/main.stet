// The gamebook command. This is the only module that reads or prints.
import cli
import io
import system
import ./book { Book, Unreadable }
import ./bottlenecks { Bottlenecks }
import ./draft { Draft }
import ./findings { Findings }
import ./generator
import ./goals
import ./mistakes { is_sound }
import ./report
import ./route_report
import ./shortest { Shortest }

const mistakes_found: u8 = 1
const route_missing: u8 = 1
const bad_input: u8 = 2
const output_lost: u8 = 3

// Finds a gamebook's unreachable passages and inescapable loops, lists the endings that are
// still open after every choice, and shows the route to each ending and each trap.
type Command =
  | check(book: cli.FileOrDash, CheckOptions)  // report on a book, or on standard input for -
  | route(book: cli.FileOrDash, RouteOptions)  // show the shortest route to each ending and trap
  | generate(GenerateOptions)  // print a made-up book, with a few mistakes planted in it

data CheckOptions {
  brief: Bool,          // report only the mistakes
  passages: List<Int>,  // list the choices of only this passage
} where not brief or passages.is_empty(), "--brief lists no choices, so it can't go with --passage"

data RouteOptions {
  to: List<Int>,     // show the route to this passage instead
  from: Int?,        // begin at this passage, and not at the start
  avoid: List<Int>,  // keep out of this passage
}

data GenerateOptions {
  passages: generator.PassageCount = 5000,  // how many passages it has
  seed: Int = 1,                            // the same seed gives the same book
}

Command is cli.Cli
GenerateOptions is cli.Cli
CheckOptions is cli.Cli { brief as "-b --brief", passages as "-p --passage NUMBER" }

RouteOptions is cli.Cli {
  to as "--to NUMBER", from as "--from NUMBER", avoid as "--avoid NUMBER"
}

fn main() -> u8 {
  command = cli.read<Command>("gamebook") catch e { return cli.report(e) }
  match command {
    :check(file, options) => check(file, options)
    :route(file, options) => route(file, options)
    :generate(options) => generate(options)
  }
}

fn generate(options: GenerateOptions) -> u8 {
  io.with_stdout(add => add(generator.generate(options.passages, options.seed))) catch e {
    return io.report(output_lost, "gamebook: the book is incomplete: {e}")
  }

  0
}

fn check(file: cli.FileOrDash, options: CheckOptions) -> u8 {
  // It exits with 0 only for a sound book, and with 1 only for one that has a mistake.
  claim if result == 0 { last Draft.finish returned book and is_sound(book) }
  claim if result == mistakes_found { last Draft.finish returned book and not is_sound(book) }

  book = read_book(file) else return bad_input
  listing = listing_for(book, options) catch missing { return refuse_number(missing) }
  findings = Findings.of(book)
  io.with_stdout(add => report.write(findings, listing, add)) catch e {
    return io.report(output_lost, "gamebook: the report is incomplete: {e}")
  }

  if findings.has_mistakes() { mistakes_found } else { 0 }
}

fn route(file: cli.FileOrDash, options: RouteOptions) -> u8 {
  book = read_book(file) else return bad_input
  trip = trip_for(book, options) catch missing { return refuse_number(missing) }
  findings = Findings.of(book)
  all_goals = goals.of(findings, trip.wanted)
  routes = Shortest(book.links, trip.origin, trip.is_avoided)
  bottlenecks = Bottlenecks(book.links, trip.origin, trip.is_avoided)
  io.with_stdout(add => route_report.write(findings, routes, bottlenecks, all_goals, add)) catch e {
    return io.report(output_lost, "gamebook: the routes are incomplete: {e}")
  }

  if all_goals.all(goal => routes.reaches(goal.passages)) { 0 } else { route_missing }
}

// Returns none, once it has said why, if the book can't be read.
fn read_book(file: cli.FileOrDash) -> Book? {
  draft = read_draft(file) catch e {
    _ = io.report(bad_input, "gamebook: {e}")
    return none
  }

  draft.finish() catch unreadable {
    print_faults(file.text(), unreadable)
    return none
  }
}

// Most of a book is prose, so it's read in pieces, and never held whole.
fn read_draft(file: cli.FileOrDash) -> Draft {
  var reader = io.reader_or_stdin(file.path()), draft = Draft.new(), wanted = 1
  while reader.fill(wanted) >= wanted {
    end = (reader.buffered().find_last('\n') else -1) + 1
    draft.add_lines(reader.buffered()[..end])
    reader.skip(end)

    // Doubling keeps a very long line from being searched over and over.
    wanted = 2 * reader.buffered().size + 1
  }

  draft.add_lines(reader.buffered())
  draft
}

type NoSuchPassage { number: Int }

fn find_passage(book: Book, number: Int) -> Size {
  book.position_of(number) else fail NoSuchPassage { number }
}

fn refuse_number(missing: NoSuchPassage) -> u8 {
  io.report(bad_input, "gamebook: the book has no passage {missing.number}")
}

fn listing_for(book: Book, options: CheckOptions) -> report.Listing {
  if options.passages.is_empty() and not options.brief { return :all_with_choices }
  :only(options.passages.map(number => find_passage(book, number)))
}

// The options of `route`, with passages in place of their numbers.
data Trip { wanted: List<Size>, origin: Size, is_avoided: List<Bool> }

fn trip_for(book: Book, options: RouteOptions) -> Trip {
  wanted = options.to.map(number => find_passage(book, number))
  origin = if options.from is some(number) { find_passage(book, number) } else { book.start }
  var is_avoided = List.filled(book.numbers.size, false)
  for number in options.avoid { is_avoided[find_passage(book, number)] = true }

  Trip { wanted, origin, is_avoided }
}

// Prints each fault as FILE:LINE: MESSAGE, which editors can jump to.
fn print_faults(name: Str, unreadable: Unreadable) {
  for fault in unreadable.faults {
    place = if fault.line is some(line) { "{name}:{line}" } else { "{name}" }
    Log.line(system.unquoted_line("{place}: {fault.reason.message()}"))
  }
}
