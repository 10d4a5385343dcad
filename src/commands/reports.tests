// What `check` prints for a book that it can read.
import server/scenarios { CommandResult, run_command, write_file }
import ../main { expect_bad_usage, expect_output, fork, lighthouse, with_tool }

const readme: [u8] = embed "../../README.md"
const cave: [u8] = embed "../../books/cave.txt"

// Returns the text as README.md shows it, indented and with a blank line on each side.
fn as_block(text: Str) -> Text {
  lines = text.lines().map(line => if line.is_empty() { "" } else { "    {line}" })
  "\n\n{lines.join("\n")}\n\n"
}

test "README.md's first example runs as shown" with scenarios {
  expect readme.contains(as_block(cave.utf8_lossy()))
  with_tool(() => expect readme.contains(as_block(run_command("check -", input: cave).stdout)))
}

const lighthouse_mistakes = """
  12 passages, 14 choices and 3 endings. Readers start at 1.

  Passages that no reader can reach:
    9

  Loops with no way out to an ending:
    Loop of 7, 8
      entered from 6

  Dead ends, with no choice and no @ending:
    5

  Passages that lead only to loops and dead ends:
    6
  """

const lighthouse_verdict = "Found 1 unreachable passage, 1 inescapable loop and 1 dead end."

const lighthouse_choices = """
  1 "The Harbor": can end at 10-12
    -> 2 "Row out to the rock": only 10
    -> 3 "Take the cliff path": the same
    -> 12 "Go back to bed": only 12
  2 "The Rock": can end at 10
    -> 4 "Climb the stairs": the same
    -> 5 "Lift the hatch": NO ENDING
  3 "The Cliff Path": can end at 10-12
    -> 11 "Build a bonfire": only 11
    -> 6 "Follow the track": NO ENDING
    -> 1 "Turn back": the same
  4 "The Lamp Room": can end at 10
    -> 10 "If you roll a 4 or more": the same
    -> 2 "If you don't": the same
  6 "The Marsh": NO ENDING
    -> 7 "Wade on": NO ENDING
  7 "The Reeds": NO ENDING
    -> 8 "Follow the lantern": NO ENDING
  8 "The Lantern": NO ENDING
    -> 7 "Turn back": NO ENDING
  9 "The Keeper": can end at 10
    -> 4 "Hurry upstairs": the same
  """

fn lighthouse_report(choices: Str) -> Text {
  heading = "Endings still open from each passage, and after each of its choices:"
  middle = if choices.is_empty() { "" } else { "{heading}\n{choices}\n\n" }
  "{lighthouse_mistakes}\n\n{middle}{lighthouse_verdict}"
}

test "a book with mistakes exits with 1" with scenarios {
  expect_output("check", lighthouse, 1, lighthouse_report(lighthouse_choices))
}

test "options shorten the list of choices, and leave the mistakes" with scenarios {
  expect_output("check --brief", lighthouse, 1, lighthouse_report(""))
  expect_output("check -p 12 --passage 6", lighthouse, 1, lighthouse_report("""
    12 "Morning" (an ending): can end at 12
    6 "The Marsh": NO ENDING
      -> 7 "Wade on": NO ENDING
    """))
}

test "--passage is refused for a number that isn't in the book, or with --brief" with scenarios {
  with_tool(() => {
    expect run_command("check lighthouse.txt -p 13")
      == CommandResult { exit_code: 2, stderr: "gamebook: the book has no passage 13\n" }
  })

  expect_bad_usage("check lighthouse.txt --brief -p 1", "--brief lists no choices")
}

fn fork_report(choices: Str) -> Text {
  """
    9 passages, 10 choices and 4 endings. Readers start at 1.

    Dead ends, with no choice and no @ending:
      5

    Passages that lead only to loops and dead ends:
      4

    Endings still open from each passage, and after each of its choices:
    {choices}

    Found 0 unreachable passages, 0 inescapable loops and 1 dead end.
    """
}

test "each way to describe a choice" with scenarios {
  expect_output("check", fork, 1, fork_report("""
    1 "The Fork": can end at 10-13
      -> 2 "Left": the same except 13
      -> 3 "Right": only 12, 13
      -> 4 "Down": NO ENDING
    2 "The Wood": can end at 10-12
      -> 10: only 10
      -> 11: the same except 12
      -> 12: only 12
    3 "The Road": can end at 12, 13
      -> 12: only 12
      -> 13: only 13
    4 "The Slope": NO ENDING
      -> 5 "Slide": NO ENDING
    11 "Sleep" (an ending): can end at 10, 11
      -> 10 "Dream": only 10
    """))
}

test "--passage may be repeated, and may name a passage with no choices" with scenarios {
  expect_output("check -p 13 --passage 5 -p 13", fork, 1, fork_report("""
    13 "Home" (an ending): can end at 13
    5 "The Pit": NO ENDING
    13 "Home" (an ending): can end at 13
    """))
}

test "an untidy book gets a tidy report" with scenarios {
  book = "\u{feff}== 007 The\tGate\r\n  @start\r\n->0\tGo in \r\n\r\n==00\r\n@ending\r\n@ending"
  expect_output("check", book, 0, """
    2 passages, 1 choice and 1 ending. Readers start at 7.

    Endings still open from each passage, and after each of its choices:
    7 "The Gate": can end at 0
      -> 0 "Go in": the same

    No mistakes found.
    """)
}

test "a sound book exits with 0" with scenarios {
  expect_output("check", "== 5\n@start\n@ending", 0, """
    1 passage, 0 choices and 1 ending. Readers start at 5.

    No mistakes found.
    """)
}

test "a chapter that was saved with a byte-order mark keeps its first passage" with scenarios {
  first = "\u{feff}== 1\n@start\n-> 2\n-> 3\n== 2\n@ending\n== 3 The Pit\n"
  second = "\u{feff}== 4 The Attic\n-> 2\n"
  with_tool(() => {
    result = run_command("check - --brief", input: first + second)
    expect result.stdout.lines().last()
      == "Found 1 unreachable passage, 0 inescapable loops and 1 dead end."
    expect result.exit_code == 1
  })
}

test "other dashes, signs and arrows are still prose" with scenarios {
  book = "== 1 The Ledge ==\n@start\n- 3 coins\n> 3 knocks\n— 3 o’clock, he says.\nSKILL = 7\n"
    + "--- 2 ---\nNorth → the river\nOr turn to 9.\n-> 2 Roll >= 7\n== 2 Home\n@ending\n"
  expect_output("check", book, 0, """
    2 passages, 1 choice and 1 ending. Readers start at 1.

    Endings still open from each passage, and after each of its choices:
    1 "The Ledge ==": can end at 2
      -> 2 "Roll >= 7": the same

    No mistakes found.
    """)
}

test "direction marks are printed as written" with scenarios {
  book = "== 1 שער\u{200f}!\n@start\nA smudge: \u{fffd}\n"
    + "-> 2 A\u{200e}B\u{61c}C\u{202e}D\n== 2\n@ending\n"
  (title, choice) = ("1 \"שער\u{200f}!\"", "2 \"A\u{200e}B\u{61c}C\u{fffd}D\"")
  expect_output("check", book, 0, """
    2 passages, 1 choice and 1 ending. Readers start at 1.

    Endings still open from each passage, and after each of its choices:
    {title}: can end at 2
      -> {choice}: the same

    No mistakes found.
    """)

  expect_output("route", book, 0, "To ending 2: 1 choice\n  {title} -> {choice}")
}
