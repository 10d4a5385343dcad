// These tests run the real main on a simulated machine.
import random
import server/scenarios { CommandResult, run_command, start_command, write_file }
import ./plain
import ./sketches { Count, Sketch }

const lighthouse: [u8] = embed "../books/lighthouse.txt"

fn with_tool(scene: fn()) {
  scenarios.run(main, autostart: false, () => {
    write_file("lighthouse.txt", lighthouse)
    scene()
  })
}

const lighthouse_mistakes = """
  12 passages, 14 choices and 3 endings. Readers start at 1.

  Passages that no reader can reach:
    9

  Loops with no way out to an ending:
    Loop of 7, 8
      entered from 6

  Dead ends, with no choice and no @ending:
    5

  Passages that lead only to loops and dead ends:
    6
  """

const lighthouse_verdict = "Found 1 unreachable passage, 1 inescapable loop and 1 dead end."

const lighthouse_choices = """
  1 "The Harbor": can end at 10-12
    -> 2 "Row out to the rock": only 10
    -> 3 "Take the cliff path": the same
    -> 12 "Go back to bed": only 12
  2 "The Rock": can end at 10
    -> 4 "Climb the stairs": the same
    -> 5 "Lift the hatch": NO ENDING
  3 "The Cliff Path": can end at 10-12
    -> 11 "Build a bonfire": only 11
    -> 6 "Follow the track": NO ENDING
    -> 1 "Turn back": the same
  4 "The Lamp Room": can end at 10
    -> 10 "If you roll a 4 or more": the same
    -> 2 "If you don't": the same
  6 "The Marsh": NO ENDING
    -> 7 "Wade on": NO ENDING
  7 "The Reeds": NO ENDING
    -> 8 "Follow the lantern": NO ENDING
  8 "The Lantern": NO ENDING
    -> 7 "Turn back": NO ENDING
  9 "The Keeper": can end at 10
    -> 4 "Hurry upstairs": the same
  """

fn lighthouse_result(choices: Str) -> CommandResult {
  heading = "Endings still open from each passage, and after each of its choices:"
  middle = if choices.is_empty() { "" } else { "{heading}\n{choices}\n\n" }
  CommandResult { exit_code: 1, stdout: "{lighthouse_mistakes}\n\n{middle}{lighthouse_verdict}\n" }
}

test "a book with mistakes exits with 1" with scenarios {
  with_tool(() => {
    expect run_command("check lighthouse.txt") == lighthouse_result(lighthouse_choices)
  })
}

test "options shorten the list of choices, and leave the mistakes" with scenarios {
  with_tool(() => {
    expect run_command("check lighthouse.txt --brief") == lighthouse_result("")
    expect run_command("check lighthouse.txt -p 12 --passage 6") == lighthouse_result("""
      12 "Morning" (an ending): can end at 12
      6 "The Marsh": NO ENDING
        -> 7 "Wade on": NO ENDING
      """)

    expect run_command("check lighthouse.txt -p 13")
      == CommandResult { exit_code: 2, stderr: "gamebook: the book has no passage 13\n" }
    expect run_command("check lighthouse.txt --brief -p 1").exit_code == 2
  })
}

test "a sound book exits with 0" with scenarios {
  with_tool(() => {
    expect run_command("check -", input: "== 5\n@start\n@ending") == CommandResult {
      stdout: "1 passage, 0 choices and 1 ending. Readers start at 5.\n\nNo mistakes found.\n",
    }
  })
}

const gate_and_home = "== 1 The Gate\n@start\n-> 2 Go in\n== 2 Home\n@ending\n"

// Checks the whole report on a book that has these passages too.
fn expect_report(passages: Str, options: Str, exit_code: Int, report: Str) {
  with_tool(() => {
    write_file("book", gate_and_home + passages)
    expected = CommandResult { exit_code, stdout: "{report}\n" }
    expect run_command("check book {options}") == expected
    expect run_command("check - {options}", input: gate_and_home + passages) == expected
  })
}

test "each head has a line, with what's behind it" with scenarios {
  passages = "== 4 The Roof\n-> 2 Slide down\n== 9 The Keeper\n-> 1 Hurry back\n"
    + "== 20 The Attic\n-> 21 Open the trunk\n-> 22 Try the window\n"
    + "== 21 The Trunk\n-> 23 Take the rope\n== 22 The Window\n-> 23 Lean out\n"
    + "== 23 The Ledge\n-> 4 Climb\n"
  expect_report(passages, "", 1, """
    8 passages, 8 choices and 1 ending. Readers start at 1.

    Passages that no reader can reach:
      9
      20, and behind it 4, 21-23

    Endings still open from each passage, and after each of its choices:
    1 "The Gate": can end at 2
      -> 2 "Go in": the same
    4 "The Roof": can end at 2
      -> 2 "Slide down": the same
    9 "The Keeper": can end at 2
      -> 1 "Hurry back": the same
    20 "The Attic": can end at 2
      -> 21 "Open the trunk": the same
      -> 22 "Try the window": the same
    21 "The Trunk": can end at 2
      -> 23 "Take the rope": the same
    22 "The Window": can end at 2
      -> 23 "Lean out": the same
    23 "The Ledge": can end at 2
      -> 4 "Climb": the same

    Found 6 unreachable passages, 0 inescapable loops and 0 dead ends.
    """)
}

test "a passage that's behind two heads is listed for each" with scenarios {
  passages = "== 30\n-> 11\n-> 31\n== 31\n-> 2\n== 10\n-> 11\n-> 11\n== 11\n-> 12\n== 12\n-> 1\n"
  expect_report(passages, "--brief", 1, """
    7 passages, 8 choices and 1 ending. Readers start at 1.

    Passages that no reader can reach:
      10, and behind it 11, 12
      30, and behind it 11, 12, 31

    Found 5 unreachable passages, 0 inescapable loops and 0 dead ends.
    """)
}

test "heads are never joined into a range" with scenarios {
  expect_report("== 5 Lost Ending\n@ending\n== 6 Blank\n== 7 Stray\n-> 2\n", "--brief", 1, """
    5 passages, 2 choices and 2 endings. Readers start at 1.

    Passages that no reader can reach:
      5
      6
      7

    Dead ends, with no choice and no @ending:
      6

    Found 3 unreachable passages, 0 inescapable loops and 1 dead end.
    """)
}

test "a head may offer itself, and lead on through an ending" with scenarios {
  passages = "== 3 The Wait\n-> 3 Wait again\n-> 5 Give up\n== 5 Asleep\n@ending\n-> 6 Dream\n"
    + "== 6 The Dream\n@ending\n== 8 The Echo\n-> 8 Shout\n"
  expect_report(passages, "--brief", 1, """
    6 passages, 5 choices and 3 endings. Readers start at 1.

    Passages that no reader can reach:
      3, and behind it 5, 6
      8

    Loops with no way out to an ending:
      Loop of 8

    Found 4 unreachable passages, 1 inescapable loop and 0 dead ends.
    """)
}

test "a long list behind a head is wrapped" with scenarios {
  var passages = "== 500\n"
  for number in 1001..=1049 by 2 { passages.add("-> {number}\n== {number}\n") }
  expect_report("{passages}-> 2\n", "--brief", 1, """
    28 passages, 27 choices and 1 ending. Readers start at 1.

    Passages that no reader can reach:
      500, and behind it 1001, 1003, 1005, 1007, 1009, 1011, 1013, 1015, 1017, 1019, 1021, 1023, 1025,
          1027, 1029, 1031, 1033, 1035, 1037, 1039, 1041, 1043, 1045, 1047, 1049

    Found 26 unreachable passages, 0 inescapable loops and 0 dead ends.
    """)
}

test "heads are shown with --passage too" with scenarios {
  passages = "== 40 The Marsh\n-> 6 Wade on\n-> 2 Go home\n"
    + "== 6 The Reeds\n-> 7 Follow the lantern\n== 7 The Lantern\n-> 6 Turn back\n"
  expect_report(passages, "--passage 40", 1, """
    5 passages, 5 choices and 1 ending. Readers start at 1.

    Passages that no reader can reach:
      40, and behind it 6, 7

    Loops with no way out to an ending:
      Loop of 6, 7
        entered from 40

    Endings still open from each passage, and after each of its choices:
    40 "The Marsh": can end at 2
      -> 6 "Wade on": NO ENDING
      -> 2 "Go home": the same

    Found 3 unreachable passages, 1 inescapable loop and 0 dead ends.
    """)
}

test "the start isn't a head" with scenarios {
  expect_report("", "--brief", 0, """
    2 passages, 1 choice and 1 ending. Readers start at 1.

    No mistakes found.
    """)
}

test "a loop with no way in has an entry, with what's behind it" with scenarios {
  ring = "== 5\n-> 6\n== 6\n-> 5\n-> 7\n== 7\n-> 8\n== 8\n-> 2\n"
  expect_report(ring, "--brief", 1, """
    6 passages, 6 choices and 1 ending. Readers start at 1.

    Passages that no reader can reach:
      Loop with no way in: 5, 6
        and behind it 7, 8

    Found 4 unreachable passages, 0 inescapable loops and 0 dead ends.
    """)

  expect_report("{ring}== 9\n-> 8\n", "--brief", 1, """
    7 passages, 7 choices and 1 ending. Readers start at 1.

    Passages that no reader can reach:
      9, and behind it 8
      Loop with no way in: 5, 6
        and behind it 7, 8

    Found 5 unreachable passages, 0 inescapable loops and 0 dead ends.
    """)
}

test "such loops come by their lowest numbers, and one that's entered has no entry" with scenarios {
  passages = "== 4\n-> 2\n== 5\n-> 6\n== 6\n-> 5\n-> 2\n== 7\n-> 50\n== 50\n-> 7\n-> 2\n"
    + "== 40\n-> 4\n== 30\n-> 31\n== 31\n-> 32\n== 32\n-> 30\n-> 33\n== 33\n-> 4\n-> 5\n"
  expect_report(passages, "--brief", 1, """
    12 passages, 15 choices and 1 ending. Readers start at 1.

    Passages that no reader can reach:
      40, and behind it 4
      Loop with no way in: 7, 50
      Loop with no way in: 30-32
        and behind it 4-6, 33

    Found 10 unreachable passages, 0 inescapable loops and 0 dead ends.
    """)
}

test "a passage that's behind two such loops is listed for each" with scenarios {
  book = "== 1\n@start\n@ending\n== 2\n-> 3\n== 3\n-> 2\n-> 8\n== 4\n-> 5\n== 5\n-> 4\n-> 8\n"
    + "== 8\n-> 8\n== 9\n-> 9\n-> 1\n"
  report = """
    7 passages, 9 choices and 1 ending. Readers start at 1.

    Passages that no reader can reach:
      9
      Loop with no way in: 2, 3
        and behind it 8
      Loop with no way in: 4, 5
        and behind it 8

    Loops with no way out to an ending:
      Loop of 2, 3
      Loop of 4, 5
      Loop of 8
        entered from 3, 5

    Found 6 unreachable passages, 3 inescapable loops and 0 dead ends.
    """

  with_tool(() => {
    expect run_command("check - --brief", input: book)
      == CommandResult { exit_code: 1, stdout: "{report}\n" }
  })
}

test "both of a loop's lists are wrapped" with scenarios {
  var passages = "== 500\n"
  for number in 1001..=1029 by 2 { passages.add("-> {number}\n== {number}\n") }
  passages.add("-> 500\n")
  for number in 2001..=2029 by 2 { passages.add("-> {number}\n== {number}\n") }
  expect_report("{passages}-> 2\n", "--brief", 1, """
    33 passages, 33 choices and 1 ending. Readers start at 1.

    Passages that no reader can reach:
      Loop with no way in: 500, 1001, 1003, 1005, 1007, 1009, 1011, 1013, 1015, 1017, 1019, 1021, 1023,
          1025, 1027, 1029
        and behind it 2001, 2003, 2005, 2007, 2009, 2011, 2013, 2015, 2017, 2019, 2021, 2023, 2025,
          2027, 2029

    Found 31 unreachable passages, 0 inescapable loops and 0 dead ends.
    """)
}

test "a book that can't be read exits with 2" with scenarios {
  with_tool(() => {
    write_file("draft", "== 1\n-> 2\n")
    expect run_command("check draft") == CommandResult {
      exit_code: 2,
      stderr: "draft:2: this choice goes to passage 2, which isn't in the book\n"
        + "draft: no passage is marked @start\n",
    }

    expect run_command("check x")
      == CommandResult { exit_code: 2, stderr: "gamebook: \"x\": no such file or folder\n" }
  })
}

test "the other faults have their own messages" with scenarios {
  with_tool(() => {
    write_file("draft", "-> 1\n== 1\n@start\n@start\n@end\n-> two\n== 1\nGo\r-> 1\n-\0> 1\n")
    expect run_command("check draft").stderr.lines() == [
      "draft:1: this comes before the first passage",
      "draft:4: the book already has a @start, on line 3",
      "draft:5: expected @start or @ending, alone on its line",
      "draft:6: expected a passage's number, in digits, and then a space or the end of the line",
      "draft:7: passage 1 already began on line 2",
      "draft:8: a mark here follows a line break that isn't LF or CR LF: type the break again",
      "draft:9: this mark has hidden characters in or before it: retype it, and save as UTF-8",
    ]
  })
}

test "a chapter that was saved with a byte-order mark keeps its first passage" with scenarios {
  first = "\u{feff}== 1\n@start\n-> 2\n-> 3\n== 2\n@ending\n== 3 The Pit\n"
  second = "\u{feff}== 4 The Attic\n-> 2\n"
  with_tool(() => {
    result = run_command("check - --brief", input: first + second)
    expect result.stdout.lines().last()
      == "Found 1 unreachable passage, 0 inescapable loops and 1 dead end."
    expect result.exit_code == 1
  })
}

test "a choice after a word processor's line break isn't passed over" with scenarios {
  with_tool(() => {
    write_file("draft", "== 1\n@start\n-> 2 Go home\u{2028}-> 9 Jump\n== 2\n@ending\n")
    result = run_command("check draft")
    expect result.exit_code == 2 and result.stderr.starts_with("draft:3: ")
  })
}

test "a choice that's indented in Windows-1252 isn't passed over" with scenarios {
  no_break_space = [u8(0xa0)]
  with_tool(() => {
    write_file("draft", concat(["== 1\n@start\n@ending\n", no_break_space, "-> 9 Jump\n"]))
    result = run_command("check draft")
    expect result.exit_code == 2 and result.stderr.starts_with("draft:4: ")
  })
}

fn refusal(faults: [Str]) -> CommandResult {
  CommandResult { exit_code: 2, stderr: faults.map(fault => "-:{fault}\n").join("") }
}

const near_mark = "this looks like a choice or a passage: begin a line with -> or ==, or reword it"

test "a choice or passage that's nearly right isn't passed over" with scenarios {
  line = each(
    "→ 9 Jump",
    "--> 9 Jump",
    "=> 9 Jump",
    "It’s a long way down, and the rope that you brought is nowhere near long enough. To jump -> 9",
    "-> 2 Climb down, or jump =>9",
    "The door shuts.== 3 The Cave",
    "  = 3 The Cave",
  )

  // The shortcuts aren't taken near the end of a text.
  prose = each("", "You hang up your coat, and put the kettle on.\n".repeat(4))
  book = "== 1 The Ledge\n@start\n-> 2 Climb down\n{line}\n== 2 Home\n{prose}@ending\n"
  with_tool(() => expect run_command("check -", input: book) == refusal(["4: {near_mark}"]))
}

test "other dashes, signs and arrows are still prose" with scenarios {
  book = "== 1 The Ledge ==\n@start\n- 3 coins\n> 3 knocks\n— 3 o’clock, he says.\nSKILL = 7\n"
    + "--- 2 ---\nNorth → the river\nOr turn to 9.\n-> 2 Roll >= 7\n== 2 Home\n@ending\n"
  report = """
    2 passages, 1 choice and 1 ending. Readers start at 1.

    Endings still open from each passage, and after each of its choices:
    1 "The Ledge ==": can end at 2
      -> 2 "Roll >= 7": the same

    No mistakes found.
    """

  with_tool(() => {
    expect run_command("check -", input: book) == CommandResult { stdout: "{report}\n" }
  })
}

test "a mistyped header doesn't get good lines blamed" with scenarios {
  bad_number = "expected a passage's number, in digits, and then a space or the end of the line"
  with_tool(() => {
    dotted = "== 1. The Ledge\n@start\n-> 2 Climb down\n== 2 Home\n-> 1 Go again\n@ending\n"
    expect run_command("check -", input: dotted) == refusal(["1: {bad_number}"])

    expect run_command("check -", input: dotted.replace("2 Climb down", "9 Jump"))
      == refusal(["1: {bad_number}", "3: this choice goes to passage 9, which isn't in the book"])

    single = "= 1 The Ledge\n@start\n-> 2 Climb down\n== 2 Home\n@start\n@ending\n"
    expect run_command("check -", input: single)
      == refusal(["1: {near_mark}", "5: the book already has a @start, on line 2"])
  })
}

const not_utf8 = "this isn't UTF-8: save the book as UTF-8"

test "another encoding doesn't hide a lost choice or an ending" with scenarios {
  line = each(
    concat([[u8(0x96)], "> 9 Jump"]),            // –> in Windows-1252
    concat([[u8(0x81), 0xa8], " 9"]),            // → in Shift JIS
    concat([[u8(0x81), 0x40], "@ending"]),       // a full-width space in Shift JIS
    concat(["\u{1b}$B\"*\u{1b}(B", " 9 Jump"]),  // the same two in ISO-2022-JP
    concat(["\u{1b}$B!!\u{1b}(B", "@ending"]),
  )

  book = concat(["== 1 The Ledge\n@start\n-> 2 Climb down\n", line, "\n== 2 Home\n@ending\n"])
  with_tool(() => {
    expect run_command("{each("check", "route")} -", input: book) == refusal(["4: {not_utf8}"])
  })
}

test "an @ending that shares its line isn't passed over" with scenarios {
  (pit, line) = each(("== 3 The Pit @ending", 5), ("== 3\nYou die. @ending", 6))
  prose = each("", "You hang up your coat, and put the kettle on.\n".repeat(4))
  book = "== 1\n@start\n-> 2\n-> 3\n{pit}\n-> 1 Start again\n== 2 Home\n{prose}@ending\n"
  with_tool(() => {
    expect run_command("{each("check", "route")} -", input: book)
      == refusal(["{line}: @ending has to be alone on its line"])
  })
}

test "direction marks are printed as written" with scenarios {
  book = "== 1 שער\u{200f}!\n@start\nA smudge: \u{fffd}\n"
    + "-> 2 A\u{200e}B\u{61c}C\u{202e}D\n== 2\n@ending\n"
  (title, choice) = ("1 \"שער\u{200f}!\"", "2 \"A\u{200e}B\u{61c}C\u{fffd}D\"")
  report = """
    2 passages, 1 choice and 1 ending. Readers start at 1.

    Endings still open from each passage, and after each of its choices:
    {title}: can end at 2
      -> {choice}: the same

    No mistakes found.
    """

  with_tool(() => {
    expect run_command("check -", input: book) == CommandResult { stdout: "{report}\n" }
    expect run_command("route -", input: book)
      == CommandResult { stdout: "To ending 2: 1 choice\n  {title} -> {choice}\n" }
  })
}

test "a number that looks right is refused with the reason" with scenarios {
  (rest, message) = each(
    ("2\u{a0}Go", "there's an unusual space beside this number: retype it as an ordinary space"),
    ("9223372036854775808 Too Far", "this number is too large: the largest is 9223372036854775807"),
  )

  book = "== 1\n@start\n{each("->", "==")} {rest}\n== 2\n@ending\n"
  with_tool(() => expect run_command("check -", input: book) == refusal(["3: {message}"]))
}

test "a generated book can be checked" with scenarios {
  with_tool(() => {
    generated = run_command("generate --passages 30 --seed 7")
    expect generated == CommandResult { stdout: generator.generate(30, 7) }
    expect run_command("check - --brief", input: generated.stdout).stdout
      .ends_with("Found 3 unreachable passages, 2 inescapable loops and 1 dead end.\n")
    expect run_command("generate --passages 19").exit_code == 2
  })
}

test "a reader that goes away ends the tool with 141" with scenarios {
  with_tool(() => {
    process = start_command("check lighthouse.txt")
    process.close_output()
    expect process.wait_for_exit(1m) == 141
  })
}

fn expect_same_as_plain(text: [u8]) {
  write_file("book", text)
  result = run_command("check book")
  expected = plain.check(text)
  expect (result.stdout, result.stderr) == (expected.stdout, expected.stderr)
  expect result.exit_code == expected.exit_code
}

test "real books get the plain version's report" with scenarios {
  with_tool(() => {
    expect_same_as_plain(lighthouse)
    expect_same_as_plain(generator.generate(700, 3))
  })
}

test "a messy book gets the plain version's report" (count: Count, seed: u32) with scenarios {
  with_tool(() => expect_same_as_plain(Sketch.new(count, seed).messy_text(seed)))
}

test "a damaged book gets the plain version's faults" (count: Count, seed: u32) with scenarios {
  var text = Sketch.new(count, seed).messy_text(seed)
  sketches.damage(edit text, seed)
  with_tool(() => expect_same_as_plain(text))
}

test "stray bytes get the plain version's fault" (count: Count, seed: u32) with scenarios {
  var text = Sketch.new(count, seed).messy_text(seed), rng = random.new(seed)
  for _ in 0..rng.between(1, 3) { text[rng.below(text.size)] = u8(rng.between(128, 255)) }
  with_tool(() => expect_same_as_plain(text))
}

test "a jumble of signs and digits gets the plain version's faults" (seed: u32) with scenarios {
  with_tool(() => expect_same_as_plain(sketches.jumbled_text(seed)))
}

test "lines that are longer than a read" with scenarios {
  words = "w".repeat(150_000)
  with_tool(() => expect_same_as_plain("== 1 {words}\n{words}\n@start\n-> 1 {words}"))
}

// Nearly every passage here has a long list of its own, and the report takes several writes.
test "a book that only runs forward gets the plain version's report" with scenarios {
  var rng = random.new(1), text = ""
  for number in 0..700 {
    text.add("== {number * 11 % 700} Title\n{if number == 0 { "@start" } else { "Prose" }}\n")
    if number == 699 or rng.chance(0.4) { text.add("@ending\n") }
    for _ in 0..if number < 699 { 3 } else { 0 } {
      text.add("-> {rng.between(number + 1, min(number + 30, 699)) * 11 % 700} Go on\n")
    }
  }

  with_tool(() => expect_same_as_plain(text))
}

fn expect_routes(book: [u8], options: Str, exit_code: Int, entries: Str) {
  with_tool(() => {
    write_file("book", book)
    expected = CommandResult { exit_code, stdout: "{entries}\n" }
    expect run_command("route book {options}") == expected
    expect run_command("route - {options}", input: book) == expected
  })
}

test "the goals are the endings, then the loops, then the dead ends" with scenarios {
  expect_routes(lighthouse, "", 0, """
    To ending 10 "The Light Returns": 3 choices
      1 "The Harbor" -> 2 "Row out to the rock"
      2 "The Rock" -> 4 "Climb the stairs"
      4 "The Lamp Room" -> 10 "If you roll a 4 or more"
      every route passes through 2, 4

    To ending 11 "The Bonfire": 2 choices
      1 "The Harbor" -> 3 "Take the cliff path"
      3 "The Cliff Path" -> 11 "Build a bonfire"
      every route passes through 3

    To ending 12 "Morning": 1 choice
      1 "The Harbor" -> 12 "Go back to bed"

    To the loop with 7 "The Reeds": 3 choices
      1 "The Harbor" -> 3 "Take the cliff path"
      3 "The Cliff Path" -> 6 "Follow the track": NO ENDING
      6 "The Marsh" -> 7 "Wade on": NO ENDING
      every route passes through 3, 6

    To dead end 5 "The Cellar": 2 choices
      1 "The Harbor" -> 2 "Row out to the rock"
      2 "The Rock" -> 5 "Lift the hatch": NO ENDING
      every route passes through 2
    """)
}

const gate = ""
  + "== 50 The Gate\n@start\n-> 60 The long way\n-> 40 Left\n-> 20 Right\n-> 40 Left again\n"
  + "== 20 East Hall\n-> 10 Down\n== 40 West Hall\n-> 50 Back\n-> 30 Up\n-> 10 Down\n"
  + "== 10 The Cellar\n-> 70 Out\n== 30\n-> 70\n== 60 The Road\n-> 20 Knock\n"
  + "== 70 The Yard\n-> 5 Home\n== 5 Home\n@ending\n"

test "goals come in the order given, and a tie goes to the earlier choice" with scenarios {
  expect_routes(gate, "--to 5 --to 50 --to 20 --to 5", 0, """
    To 5 "Home": 4 choices
      50 "The Gate" -> 40 "Left"
      40 "West Hall" -> 30 "Up"
      30 -> 70
      70 "The Yard" -> 5 "Home"
      every route passes through 70

    To 50 "The Gate": 0 choices

    To 20 "East Hall": 1 choice
      50 "The Gate" -> 20 "Right"

    To 5 "Home": 4 choices
      50 "The Gate" -> 40 "Left"
      40 "West Hall" -> 30 "Up"
      30 -> 70
      70 "The Yard" -> 5 "Home"
      every route passes through 70
    """)
}

const shore = "== 1 Shore\n@start\n-> 2 Knock\n-> 3 Sneak round\n"
  + "== 2 The Keeper\n-> 6 Take the oil\n-> 8 Stay for tea\n== 3 The Shed\n-> 4 Search\n"
  + "== 4 The Shelf\n-> 5 Take the can\n== 5 The Yard\n-> 6 Go in\n== 6 The Stairs\n-> 7 Climb\n"
  + "== 7 Light\n@ending\n== 8 Tea\n@ending\n"

test "a route keeps out of an avoided passage" with scenarios {
  expect_routes(shore, "--avoid 2", 1, """
    To ending 7 "Light": 5 choices
      1 "Shore" -> 3 "Sneak round"
      3 "The Shed" -> 4 "Search"
      4 "The Shelf" -> 5 "Take the can"
      5 "The Yard" -> 6 "Go in"
      6 "The Stairs" -> 7 "Climb"
      every route passes through 3-6

    To ending 8 "Tea": NO ROUTE
    """)
}

test "there's no route from an avoided passage, even to itself" with scenarios {
  expect_routes(shore, "--to 1 --to 7 --avoid 1", 1, """
    To 1 "Shore": NO ROUTE

    To 7 "Light": NO ROUTE
    """)
}

const marsh = "== 1 Fork\n@start\n-> 2 Left\n-> 3 Right\n-> 4 Home\n== 2 Bank\n-> 9 Wade\n"
  + "== 3 Ridge\n-> 6 Slide\n== 4 Home\n@ending\n== 6 Bog\n-> 9 On\n== 9 Mire\n-> 5 On\n"
  + "== 5 Pool\n-> 6 On\n-> 7 Sink\n== 7 Depths\n-> 7 Swim\n== 8 Lost Page\n"

test "a loop is reached at any of its passages" with scenarios {
  expect_routes(marsh, "", 1, """
    To ending 4 "Home": 1 choice
      1 "Fork" -> 4 "Home"

    To the loop with 5 "Pool": 2 choices
      1 "Fork" -> 2 "Left": NO ENDING
      2 "Bank" -> 9 "Wade": NO ENDING

    To the loop with 7 "Depths": 4 choices
      1 "Fork" -> 2 "Left": NO ENDING
      2 "Bank" -> 9 "Wade": NO ENDING
      9 "Mire" -> 5 "On": NO ENDING
      5 "Pool" -> 7 "Sink": NO ENDING
      every route passes through 5, 9

    To dead end 8 "Lost Page": NO ROUTE
    """)
}

test "avoiding passages changes neither the goals nor NO ENDING" with scenarios {
  expect_routes(marsh, "--avoid 4 --avoid 9", 1, """
    To ending 4 "Home": NO ROUTE

    To the loop with 5 "Pool": 2 choices
      1 "Fork" -> 3 "Right": NO ENDING
      3 "Ridge" -> 6 "Slide": NO ENDING
      every route passes through 3

    To the loop with 7 "Depths": NO ROUTE

    To dead end 8 "Lost Page": NO ROUTE
    """)
}

const dawn = "== 1 Dawn\n@start\n-> 2 Set out\n== 2 Road\n-> 3 Rest\n"
  + "== 3 Sleep\n@ending\n-> 1 Play again\n== 4 Cut Scene\n-> 3 Lie down\n"

test "a route may begin anywhere, and go on through an ending" with scenarios {
  expect_routes(dawn, "--from 4 --to 2 --to 4 --to 3", 0, """
    To 2 "Road": 3 choices
      4 "Cut Scene" -> 3 "Lie down"
      3 "Sleep" -> 1 "Play again"
      1 "Dawn" -> 2 "Set out"
      every route passes through 1, 3

    To 4 "Cut Scene": 0 choices

    To 3 "Sleep": 1 choice
      4 "Cut Scene" -> 3 "Lie down"
    """)
}

test "a route to a loop may begin in it, or avoid the passage that names it" with scenarios {
  expect_routes(marsh, "--from 9 --avoid 5", 1, """
    To ending 4 "Home": NO ROUTE

    To the loop with 5 "Pool": 0 choices

    To the loop with 7 "Depths": NO ROUTE

    To dead end 8 "Lost Page": NO ROUTE
    """)
}

test "route refuses a number that isn't in the book" with scenarios {
  with_tool(() => {
    expect run_command("route - --to 7 {each("--to", "--from", "--avoid")} 99", input: shore)
      == CommandResult { exit_code: 2, stderr: "gamebook: the book has no passage 99\n" }
  })
}

test "route refuses a book just as check does" with scenarios {
  with_tool(() => {
    write_file("draft", "== 1\n-> 2\n")
    file = each("draft", "missing", "-")
    result = run_command("route {file} --to 9", input: "-> 1\n")
    expect result.exit_code == 2 and result == run_command("check {file}", input: "-> 1\n")
  })
}

fn any_trip(sketch: Sketch, seed: u32) -> plain.Trip {
  var rng = random.new(seed)
  to = if rng.chance(0.5) { sketch.some_passages(4, edit rng) } else { [] }
  from = sketch.some_passages(1, edit rng).first()
  plain.Trip { to, from, avoid: sketch.some_passages(2, edit rng) }
}

fn options_for(trip: plain.Trip, numbers: [Int]) -> Text {
  var options = if trip.from is some(at) { "--from {numbers[at]}" } else { "" }
  for at in trip.to { options.add(" --to {numbers[at]}") }
  for at in trip.avoid { options.add(" --avoid {numbers[at]}") }
  options
}

test "a messy book gets the plain version's routes" (count: Count, seed: u32) with scenarios {
  sketch = Sketch.of_either_kind(count, seed)
  (text, trip) = (sketch.messy_text(seed), any_trip(sketch, seed))

  // A book that's refused is refused whatever the options' numbers are.
  numbers = draft.parse(text).numbers catch _ { List.filled(count, 0) }
  with_tool(() => {
    write_file("book", text)
    result = run_command("route book {options_for(trip, numbers)}")
    expected = plain.route(text, trip)
    expect (result.stdout, result.stderr) == (expected.stdout, expected.stderr)
    expect result.exit_code == expected.exit_code
  })
}

// Returns each goal's steps, without their numbers. A choice's words say which one it is.
fn choices_taken(sketch: Sketch, trip: plain.Trip, seed: u32) -> List<List<Text>> {
  numbers = sketch.any_numbers(seed)
  var passages = List<Text>(), rng = random.new(seed)
  for at, choices in sketch.targets {
    var text = "== {numbers[at]}\n"
    if at == sketch.start { text.add("@start\n") }
    if sketch.is_ending[at] { text.add("@ending\n") }
    for pick, to in choices { text.add("-> {numbers[to]} Choice {pick} of {at}\n") }
    passages.push(text)
  }

  rng.shuffle(edit passages)
  result = run_command("route - {options_for(trip, numbers)}", input: passages.join(""))
  expect result.stderr == ""
  entries = result.stdout.split_text("\n\n").map(entry => {
    entry.lines().filter_map(line => line.cut('"').1.map(words => "{words}"))
  })

  if trip.to.is_empty() { entries.sorted() } else { entries }
}

test "renumbering and reordering change no route" (count: Count, seed: u32) with scenarios {
  sketch = Sketch.of_either_kind(count, seed)
  trip = any_trip(sketch, seed)
  with_tool(() => expect choices_taken(sketch, trip, seed) == choices_taken(sketch, trip, ~seed))
}
