// How `check` shows the passages that no reader can reach.
import server/scenarios
import ../main { expect_output }

const gate_and_home = "== 1 The Gate\n@start\n-> 2 Go in\n== 2 Home\n@ending\n"

test "each head has a line, with what's behind it" with scenarios {
  passages = "== 4 The Roof\n-> 2 Slide down\n== 9 The Keeper\n-> 1 Hurry back\n"
    + "== 20 The Attic\n-> 21 Open the trunk\n-> 22 Try the window\n"
    + "== 21 The Trunk\n-> 23 Take the rope\n== 22 The Window\n-> 23 Lean out\n"
    + "== 23 The Ledge\n-> 4 Climb\n"
  expect_output("check", gate_and_home + passages, 1, """
    8 passages, 8 choices and 1 ending. Readers start at 1.

    Passages that no reader can reach:
      9
      20, and behind it 4, 21-23

    Endings still open from each passage, and after each of its choices:
    1 "The Gate": can end at 2
      -> 2 "Go in": the same
    4 "The Roof": can end at 2
      -> 2 "Slide down": the same
    9 "The Keeper": can end at 2
      -> 1 "Hurry back": the same
    20 "The Attic": can end at 2
      -> 21 "Open the trunk": the same
      -> 22 "Try the window": the same
    21 "The Trunk": can end at 2
      -> 23 "Take the rope": the same
    22 "The Window": can end at 2
      -> 23 "Lean out": the same
    23 "The Ledge": can end at 2
      -> 4 "Climb": the same

    Found 6 unreachable passages, 0 inescapable loops and 0 dead ends.
    """)
}

test "a passage that's behind two heads is listed for each" with scenarios {
  passages = "== 30\n-> 11\n-> 31\n== 31\n-> 2\n== 10\n-> 11\n-> 11\n== 11\n-> 12\n== 12\n-> 1\n"
  expect_output("check --brief", gate_and_home + passages, 1, """
    7 passages, 8 choices and 1 ending. Readers start at 1.

    Passages that no reader can reach:
      10, and behind it 11, 12
      30, and behind it 11, 12, 31

    Found 5 unreachable passages, 0 inescapable loops and 0 dead ends.
    """)
}

test "heads are never joined into a range" with scenarios {
  passages = "== 5 Lost Ending\n@ending\n== 6 Blank\n== 7 Stray\n-> 2\n"
  expect_output("check --brief", gate_and_home + passages, 1, """
    5 passages, 2 choices and 2 endings. Readers start at 1.

    Passages that no reader can reach:
      5
      6
      7

    Dead ends, with no choice and no @ending:
      6

    Found 3 unreachable passages, 0 inescapable loops and 1 dead end.
    """)
}

test "a head may offer itself, and lead on through an ending" with scenarios {
  passages = "== 3 The Wait\n-> 3 Wait again\n-> 5 Give up\n== 5 Asleep\n@ending\n-> 6 Dream\n"
    + "== 6 The Dream\n@ending\n== 8 The Echo\n-> 8 Shout\n"
  expect_output("check --brief", gate_and_home + passages, 1, """
    6 passages, 5 choices and 3 endings. Readers start at 1.

    Passages that no reader can reach:
      3, and behind it 5, 6
      8

    Loops with no way out to an ending:
      Loop of 8

    Found 4 unreachable passages, 1 inescapable loop and 0 dead ends.
    """)
}

test "a long list behind a head is wrapped" with scenarios {
  var passages = "== 500\n"
  for number in 1001..=1049 by 2 { passages.add("-> {number}\n== {number}\n") }
  expect_output("check --brief", gate_and_home + "{passages}-> 2\n", 1, """
    28 passages, 27 choices and 1 ending. Readers start at 1.

    Passages that no reader can reach:
      500, and behind it 1001, 1003, 1005, 1007, 1009, 1011, 1013, 1015, 1017, 1019, 1021, 1023, 1025,
          1027, 1029, 1031, 1033, 1035, 1037, 1039, 1041, 1043, 1045, 1047, 1049

    Found 26 unreachable passages, 0 inescapable loops and 0 dead ends.
    """)
}

test "heads are shown with --passage too" with scenarios {
  passages = "== 40 The Marsh\n-> 6 Wade on\n-> 2 Go home\n"
    + "== 6 The Reeds\n-> 7 Follow the lantern\n== 7 The Lantern\n-> 6 Turn back\n"
  expect_output("check --passage 40", gate_and_home + passages, 1, """
    5 passages, 5 choices and 1 ending. Readers start at 1.

    Passages that no reader can reach:
      40, and behind it 6, 7

    Loops with no way out to an ending:
      Loop of 6, 7
        entered from 40

    Endings still open from each passage, and after each of its choices:
    40 "The Marsh": can end at 2
      -> 6 "Wade on": NO ENDING
      -> 2 "Go home": the same

    Found 3 unreachable passages, 1 inescapable loop and 0 dead ends.
    """)
}

test "the start isn't a head" with scenarios {
  expect_output("check --brief", gate_and_home, 0, """
    2 passages, 1 choice and 1 ending. Readers start at 1.

    No mistakes found.
    """)
}

test "a loop with no way in has an entry, with what's behind it" with scenarios {
  passages = "== 5\n-> 6\n== 6\n-> 5\n-> 7\n== 7\n-> 8\n== 8\n-> 2\n"
  expect_output("check --brief", gate_and_home + passages, 1, """
    6 passages, 6 choices and 1 ending. Readers start at 1.

    Passages that no reader can reach:
      Loop with no way in: 5, 6
        and behind it 7, 8

    Found 4 unreachable passages, 0 inescapable loops and 0 dead ends.
    """)

  expect_output("check --brief", gate_and_home + "{passages}== 9\n-> 8\n", 1, """
    7 passages, 7 choices and 1 ending. Readers start at 1.

    Passages that no reader can reach:
      9, and behind it 8
      Loop with no way in: 5, 6
        and behind it 7, 8

    Found 5 unreachable passages, 0 inescapable loops and 0 dead ends.
    """)
}

test "such loops come by their lowest numbers, and one that's entered has no entry" with scenarios {
  passages = "== 4\n-> 2\n== 5\n-> 6\n== 6\n-> 5\n-> 2\n== 7\n-> 50\n== 50\n-> 7\n-> 2\n"
    + "== 40\n-> 4\n== 30\n-> 31\n== 31\n-> 32\n== 32\n-> 30\n-> 33\n== 33\n-> 4\n-> 5\n"
  expect_output("check --brief", gate_and_home + passages, 1, """
    12 passages, 15 choices and 1 ending. Readers start at 1.

    Passages that no reader can reach:
      40, and behind it 4
      Loop with no way in: 7, 50
      Loop with no way in: 30-32
        and behind it 4-6, 33

    Found 10 unreachable passages, 0 inescapable loops and 0 dead ends.
    """)
}

test "a passage that's behind two such loops is listed for each" with scenarios {
  book = "== 1\n@start\n@ending\n== 2\n-> 3\n== 3\n-> 2\n-> 8\n== 4\n-> 5\n== 5\n-> 4\n-> 8\n"
    + "== 8\n-> 8\n== 9\n-> 9\n-> 1\n"
  expect_output("check --brief", book, 1, """
    7 passages, 9 choices and 1 ending. Readers start at 1.

    Passages that no reader can reach:
      9
      Loop with no way in: 2, 3
        and behind it 8
      Loop with no way in: 4, 5
        and behind it 8

    Loops with no way out to an ending:
      Loop of 2, 3
      Loop of 4, 5
      Loop of 8
        entered from 3, 5

    Found 6 unreachable passages, 3 inescapable loops and 0 dead ends.
    """)
}

test "both of a loop's lists are wrapped" with scenarios {
  var passages = "== 500\n"
  for number in 1001..=1029 by 2 { passages.add("-> {number}\n== {number}\n") }
  passages.add("-> 500\n")
  for number in 2001..=2029 by 2 { passages.add("-> {number}\n== {number}\n") }
  expect_output("check --brief", gate_and_home + "{passages}-> 2\n", 1, """
    33 passages, 33 choices and 1 ending. Readers start at 1.

    Passages that no reader can reach:
      Loop with no way in: 500, 1001, 1003, 1005, 1007, 1009, 1011, 1013, 1015, 1017, 1019, 1021, 1023,
          1025, 1027, 1029
        and behind it 2001, 2003, 2005, 2007, 2009, 2011, 2013, 2015, 2017, 2019, 2021, 2023, 2025,
          2027, 2029

    Found 31 unreachable passages, 0 inescapable loops and 0 dead ends.
    """)
}
