// The check and route commands, written plainly and with no thought for speed. The tests compare
// all that the real ones print with this. It shares nothing with them but the words of a fault.
import unicode
import ./book { Reason }
import ./search
import ./sketches

pub data Outcome { exit_code: Int, stdout: Text = "", stderr: Text = "" }

type Choice { line: Int, number: Int, words: Text }

type Passage {
  line: Int,
  number: Int,
  title: Text,
  is_ending: Bool = false,
  choices: List<Choice> = [],
}

type Draft {
  passages: List<Passage> = [],
  start: (Int, Int)? = none,  // a line and a number
  excused: Set<Int> = Set(),  // the numbers that refused headers begin with
}

// The number of a passage whose header is refused.
const no_number = -1

// Returns what `gamebook check book` does, if the file has these bytes.
pub fn check(bytes: [u8]) -> Outcome { with_book(bytes, report) }

// The options of `route`, as positions among the book's passages in order of their numbers.
pub data Trip { to: List<Size>, from: Size?, avoid: List<Size> }

// Returns what `gamebook route book` does.
pub fn route(bytes: [u8], trip: Trip) -> Outcome {
  with_book(bytes, (passages, targets, start) => routes(passages, targets, start, trip))
}

fn with_book(bytes: [u8], command: fn([Passage], [List<Size>], Size) -> Outcome) -> Outcome {
  for index, line in bytes.split('\n').list() {
    if line.utf8() is none or line.contains("\u{1b}$") {
      return Outcome { exit_code: 2, stderr: "book:{index + 1}: {Reason.not_utf8.message()}\n" }
    }
  }

  var draft = Draft {}, faults = List<(Int, Reason)>()
  for index, line in bytes.utf8_lossy().lines() {
    text = trimmed(line)
    var reasons = List<Reason>()
    if hidden_mark(text) is some(reason) { reasons.push(reason) }
    draft.add_line(index + 1, text) catch reason { reasons.push(reason) }
    is_refused = reasons.any(r => r is not :outside_passage)
    if has_near_mark(text) and not is_refused { reasons.push(:near_mark) }
    if text.contains("@ending") and text != "@ending" and reasons.all(r => r is :outside_passage) {
      reasons.push(:ending_not_alone)
    }

    for reason in reasons { faults.push((index + 1, reason)) }
  }

  passages = draft.passages.sorted_by(passage => passage.number)
  var positions = Map<Int, Size>()
  for at, passage in passages {
    first = positions.get_or_insert(passage.number, at)
    if first != at and passage.number != no_number {
      faults.push((passage.line, :repeated_number(passage.number, passages[first].line)))
    }
  }

  for choice in passages.flat_map(passage => passage.choices) {
    if not positions.has(choice.number) and not draft.excused.has(choice.number) {
      faults.push((choice.line, :missing_target(choice.number)))
    }
  }

  var stderr = ""
  for (line, reason) in faults.sorted_by(fault => fault.0) {
    stderr.add("book:{line}: {reason.message()}\n")
  }

  (_, start) = draft.start
    else return Outcome { exit_code: 2, stderr: "{stderr}book: {Reason.no_start.message()}\n" }

  if not faults.is_empty() { return Outcome { exit_code: 2, stderr } }

  targets = passages.map(passage => passage.choices.map(choice => find(positions, choice.number)))
  command(passages, targets, find(positions, start))
}

fn trimmed(line: Str) -> Str {
  (_, rest) = unicode.split_prefix_where(line, c => c.is_space() or unicode.is_default_ignorable(c))
  unicode.trim(rest)
}

fn has_mark(text: Str) -> Bool {
  ["==", "->", "@start", "@ending"].any(mark => trimmed(text).starts_with(mark))
}

fn hidden_mark(text: Str) -> Reason? {
  var shown = ""
  for c in text.chars {
    if c is '\r' | '\u{b}' | '\u{c}' | '\u{85}' | '\u{2028}' | '\u{2029}' {
      shown.push('\n')
    } else if c.is_space() {
      shown.push(' ')
    } else if unicode.is_printable(c) and not unicode.is_default_ignorable(c) and c != '\u{fffd}' {
      shown.push_char(c)
    }
  }

  if shown.split('\n').list()[1..].any(line => has_mark(line)) { return :other_break }
  if has_mark(shown.replace("\n", "")) and not has_mark(text) { :garbled_mark } else { none }
}

fn has_near_mark(text: Str) -> Bool {
  for (at, char) in unicode.char_indices(text) {
    rest = text[at + char.utf8_size()..]
    after = match char {
      '→' | '⇒' => some(rest)
      '-' if at == 0 and rest.starts_with(">") => none
      '=' if at > 0 and rest.starts_with("=") => some(rest[1..])
      '-' | '=' | '–' | '—' => unicode.trim(rest).strip_prefix(">")
      else => none
    }

    if after is some(words) and begins_with_digit(words) { return true }
  }

  text.starts_with("=") and begins_with_digit(text[1..])
}

fn begins_with_digit(text: Str) -> Bool { unicode.trim(text).get(0) is some('0'..='9') }

fn find(positions: Map<Int, Size>, number: Int) -> Size {
  positions.get(number) else panic("the book has no faults")
}

fn Draft.add_line(edit self, line: Int, text: Str) {
  if text.strip_prefix("==") is some(rest) {
    (number, title) = numbered(rest) catch reason {
      @add_refused(line, rest)
      fail reason
    }

    @passages.push(Passage { line, number, title })
  } else if text.starts_with("=") and begins_with_digit(text[1..]) {
    @add_refused(line, text[1..])
  } else if text.strip_prefix("->") is some(rest) {
    (number, words) = numbered(rest)
    @current().choices.push(Choice { line, number, words })
  } else if text == "@ending" {
    @current().is_ending = true
  } else if text == "@start" {
    number = @current().number
    if @start is some((first_line, _)) { fail Reason.second_start(first_line) }
    @start = (line, number)
  } else if text.starts_with("@") {
    fail Reason.unknown_mark
  }
}

fn Draft.add_refused(edit self, line: Int, rest: Str) {
  @passages.push(Passage { line, number: no_number, title: "" })
  (digits, _) = unicode.split_prefix_where(unicode.trim(rest), c => c is '0'..='9')
  if digits.parse_digits(10) is some(number) { @excused.add(number) }
}

fn Draft.current(self) -> edit Passage fails Reason {
  if @passages.is_empty() { fail Reason.outside_passage }
  @passages[@passages.size - 1]
}

const blank = ascii_set(" \t")

fn numbered(text: Str) -> (Int, Str) {
  trimmed = text.trim_start()
  end = trimmed.find_in(blank) else trimmed.size
  number = trimmed[..end].parse_digits(10) else fail number_fault(text)
  (number, trimmed[end..].trim_start())
}

fn number_fault(text: Str) -> Reason {
  var retyped = copy text
  for space in sketches.unusual_spaces.chars { retyped = retyped.replace("{space}", " ") }
  if first_word(retyped).parse_digits(10) is not none { return :unusual_space }

  word = first_word(text)
  if word != "" and word.bytes.all(c => c.is_digit()) { :number_too_large } else { :bad_number }
}

fn first_word(text: Str) -> Str { text.trim_start().cut(' ').0.cut('\t').0 }

fn report(passages: [Passage], targets: [List<Size>], start: Size) -> Outcome {
  all = List.filled_by(passages.size, at => Size(at))
  leads = all.map(from => search.reached_from(targets, from))
  endings = all.filter(at => passages[at].is_ending)
  open = all.map(from => numbers(passages, endings.filter(to => leads[from][to])))
  stuck = all.filter(at => open[at].is_empty())
  looping = stuck.filter(at => targets[at].any(to => leads[to][at]))
  unreachable = all.filter(at => not leads[start][at])
  dead_ends = stuck.filter(at => targets[at].is_empty())
  doomed = stuck.filter(at => not looping.has(at) and not dead_ends.has(at))
  var loops = List<List<Size>>()
  for at in looping {
    loops.push_unique(looping.filter(to => leads[at][to] and leads[to][at]))
  }

  var out = "{all.size.with_noun("passage")}, {targets.flatten().size.with_noun("choice")} and "
  out.add("{endings.size.with_noun("ending")}. Readers start at {passages[start].number}.\n")
  if not unreachable.is_empty() { out.add("\nPassages that no reader can reach:\n") }
  for head in unreachable.filter(at => all.all(from => from == at or not targets[from].has(at))) {
    behind = unreachable.filter(at => at != head and leads[head][at])
    label = "  {passages[head].number}{if behind.is_empty() { "" } else { ", and behind it" }}"
    out.add(list(label, numbers(passages, behind)))
  }

  for first in unreachable {
    members = all.filter(at => leads[first][at] and leads[at][first])
    if members.size < 2 or members[0] != first { continue }
    if all.any(from => not members.has(from) and targets[from].any(to => members.has(to))) {
      continue
    }

    out.add(list("  Loop with no way in:", numbers(passages, members)))
    behind = unreachable.filter(at => not members.has(at) and leads[first][at])
    if not behind.is_empty() {
      out.add(list("    and behind it", numbers(passages, behind)))
    }
  }

  if not loops.is_empty() { out.add("\nLoops with no way out to an ending:\n") }
  for trap in loops {
    out.add(list("  Loop of", numbers(passages, trap)))
    entrances = all.filter(at => not trap.has(at) and targets[at].any(to => trap.has(to)))
    if not entrances.is_empty() {
      out.add(list("    entered from", numbers(passages, entrances)))
    }
  }

  out.add(section("Dead ends, with no choice and no @ending", numbers(passages, dead_ends)))
  out.add(section("Passages that lead only to loops and dead ends", numbers(passages, doomed)))
  if not targets.flatten().is_empty() {
    out.add("\nEndings still open from each passage, and after each of its choices:\n")
  }

  for at, passage in passages {
    if passage.choices.is_empty() { continue }

    label = caption(passage.number, passage.title)
      + if passage.is_ending { " (an ending):" } else { ":" }
    if open[at].is_empty() {
      out.add("{label} NO ENDING\n")
    } else {
      out.add(list("{label} can end at", open[at]))
    }

    for k, choice in passage.choices {
      out.add(
        outlook("  -> {caption(choice.number, choice.words)}:", open[at], open[targets[at][k]])
      )
    }
  }

  if unreachable.is_empty() and stuck.is_empty() {
    return Outcome { exit_code: 0, stdout: "{out}\nNo mistakes found.\n" }
  }

  out.add("\nFound {unreachable.size.with_noun("unreachable passage")}, ")
  out.add("{loops.size.with_noun("inescapable loop")} and ")
  Outcome { exit_code: 1, stdout: "{out}{dead_ends.size.with_noun("dead end")}.\n" }
}

fn routes(passages: [Passage], targets: [List<Size>], start: Size, trip: Trip) -> Outcome {
  all = List.filled_by(passages.size, at => Size(at))
  leads = all.map(from => search.reached_from(targets, from))
  stuck = all.filter(at => not all.any(to => leads[at][to] and passages[to].is_ending))
  var goals = List<(Text, List<Size>)>()
  for at in trip.to { goals.push(("To", [at])) }
  if trip.to.is_empty() {
    for at in all.filter(at => passages[at].is_ending) { goals.push(("To ending", [at])) }
    for at in stuck.filter(at => targets[at].any(to => leads[to][at])) {
      goals.push_unique(("To the loop with", all.filter(to => leads[at][to] and leads[to][at])))
    }

    for at in stuck.filter(at => targets[at].is_empty()) { goals.push(("To dead end", [at])) }
  }

  from = trip.from else start
  var entries = List<Text>(), exit_code = 0
  for (heading, goal) in goals {
    name = "{heading} {caption(passages[goal[0]].number, passages[goal[0]].title)}"
    picks = search.best_route(targets, from, trip.avoid, goal) else {
      entries.push("{name}: NO ROUTE\n")
      exit_code = 1
      continue
    }

    var entry = "{name}: {picks.size.with_noun("choice")}\n", at = from
    for pick in picks {
      (here, choice) = (passages[at], passages[at].choices[pick])
      at = targets[at][pick]
      entry.add("  {caption(here.number, here.title)} -> {caption(choice.number, choice.words)}")
      entry.add(if stuck.has(at) { ": NO ENDING\n" } else { "\n" })
    }

    needed = numbers(passages, search.on_every_route(targets, from, trip.avoid, goal))
    if not needed.is_empty() { entry.add(list("  every route passes through", needed)) }
    entries.push(entry)
  }

  Outcome { exit_code, stdout: entries.join("\n") }
}

fn numbers(passages: [Passage], positions: [Size]) -> List<Int> {
  positions.map(at => passages[at].number)
}

fn outlook(label: Str, before: [Int], after: [Int]) -> Text {
  if after.is_empty() { return "{label} NO ENDING\n" }
  if after == before { return "{label} the same\n" }
  if 2 * after.size <= before.size { return list("{label} only", after) }

  kept = Set.of(after)
  list("{label} the same except", before.filter(ending => not kept.has(ending)))
}

fn caption(number: Int, words: Str) -> Text {
  if words.is_empty() { return "{number}" }

  var shown = ""
  for c in words.replace("\t", " ").chars {
    is_kept = not c.is_unsafe_to_print() or Int(c) is 0x200e | 0x200f | 0x61c
    shown.push_char(if is_kept { c } else { '\u{fffd}' })
  }

  "{number} \"{shown}\""
}

fn section(heading: Str, members: [Int]) -> Text {
  if members.is_empty() { "" } else { "\n{heading}:\n{list(" ", members)}" }
}

// Returns "LABEL 3, 7-12, 40, 41", in lines of at most 100 characters.
pub fn list(label: Str, members: [Int]) -> Text {
  var out = "{label}", column = label.char_count(), at = 0
  while at < members.size {
    var length = 1
    while at + length < members.size and members[at + length] - members[at] == length {
      length += 1
    }

    var item = " {members[at]}"
    if length >= 3 { item.add("-{members[at + length - 1]}") }
    at += if length >= 3 { length } else { 1 }
    if at < members.size { item.push(',') }

    if column + item.size > 100 {
      out.add("\n     ")
      column = 5
    }

    out.add(item)
    column += item.size
  }

  out + "\n"
}
