// What `route` prints.
import random
import server/scenarios { CommandResult, run_command }
import ./comparisons { expect_outcome }
import ../draft
import ../main { expect_output, fork, lighthouse, with_tool }
import ../plain
import ../sketches { Count, Sketch }

test "the goals are the endings, then the loops, then the dead ends" with scenarios {
  expect_output("route", lighthouse, 0, """
    To ending 10 "The Light Returns": 3 choices
      1 "The Harbor" -> 2 "Row out to the rock"
      2 "The Rock" -> 4 "Climb the stairs"
      4 "The Lamp Room" -> 10 "If you roll a 4 or more"
      every route passes through 2, 4

    To ending 11 "The Bonfire": 2 choices
      1 "The Harbor" -> 3 "Take the cliff path"
      3 "The Cliff Path" -> 11 "Build a bonfire"
      every route passes through 3

    To ending 12 "Morning": 1 choice
      1 "The Harbor" -> 12 "Go back to bed"

    To the loop with 7 "The Reeds": 3 choices
      1 "The Harbor" -> 3 "Take the cliff path"
      3 "The Cliff Path" -> 6 "Follow the track": NO ENDING
      6 "The Marsh" -> 7 "Wade on": NO ENDING
      every route passes through 3, 6

    To dead end 5 "The Cellar": 2 choices
      1 "The Harbor" -> 2 "Row out to the rock"
      2 "The Rock" -> 5 "Lift the hatch": NO ENDING
      every route passes through 2
    """)
}

const gate = ""
  + "== 50 The Gate\n@start\n-> 60 The long way\n-> 40 Left\n-> 20 Right\n-> 40 Left again\n"
  + "== 20 East Hall\n-> 10 Down\n== 40 West Hall\n-> 50 Back\n-> 30 Up\n-> 10 Down\n"
  + "== 10 The Cellar\n-> 70 Out\n== 30\n-> 70\n== 60 The Road\n-> 20 Knock\n"
  + "== 70 The Yard\n-> 5 Home\n== 5 Home\n@ending\n"

test "goals come in the order given, and a tie goes to the earlier choice" with scenarios {
  expect_output("route --to 5 --to 50 --to 20 --to 5", gate, 0, """
    To 5 "Home": 4 choices
      50 "The Gate" -> 40 "Left"
      40 "West Hall" -> 30 "Up"
      30 -> 70
      70 "The Yard" -> 5 "Home"
      every route passes through 70

    To 50 "The Gate": 0 choices

    To 20 "East Hall": 1 choice
      50 "The Gate" -> 20 "Right"

    To 5 "Home": 4 choices
      50 "The Gate" -> 40 "Left"
      40 "West Hall" -> 30 "Up"
      30 -> 70
      70 "The Yard" -> 5 "Home"
      every route passes through 70
    """)
}

const shore = "== 1 Shore\n@start\n-> 2 Knock\n-> 3 Sneak round\n"
  + "== 2 The Keeper\n-> 6 Take the oil\n-> 8 Stay for tea\n== 3 The Shed\n-> 4 Search\n"
  + "== 4 The Shelf\n-> 5 Take the can\n== 5 The Yard\n-> 6 Go in\n== 6 The Stairs\n-> 7 Climb\n"
  + "== 7 Light\n@ending\n== 8 Tea\n@ending\n"

test "a route keeps out of an avoided passage" with scenarios {
  expect_output("route --avoid 2", shore, 1, """
    To ending 7 "Light": 5 choices
      1 "Shore" -> 3 "Sneak round"
      3 "The Shed" -> 4 "Search"
      4 "The Shelf" -> 5 "Take the can"
      5 "The Yard" -> 6 "Go in"
      6 "The Stairs" -> 7 "Climb"
      every route passes through 3-6

    To ending 8 "Tea": NO ROUTE
    """)
}

test "there's no route from an avoided passage, even to itself" with scenarios {
  expect_output("route --to 1 --to 7 --avoid 1", shore, 1, """
    To 1 "Shore": NO ROUTE

    To 7 "Light": NO ROUTE
    """)
}

const marsh = "== 1 Fork\n@start\n-> 2 Left\n-> 3 Right\n-> 4 Home\n== 2 Bank\n-> 9 Wade\n"
  + "== 3 Ridge\n-> 6 Slide\n== 4 Home\n@ending\n== 6 Bog\n-> 9 On\n== 9 Mire\n-> 5 On\n"
  + "== 5 Pool\n-> 6 On\n-> 7 Sink\n== 7 Depths\n-> 7 Swim\n== 8 Lost Page\n"

test "a loop is reached at any of its passages" with scenarios {
  expect_output("route", marsh, 1, """
    To ending 4 "Home": 1 choice
      1 "Fork" -> 4 "Home"

    To the loop with 5 "Pool": 2 choices
      1 "Fork" -> 2 "Left": NO ENDING
      2 "Bank" -> 9 "Wade": NO ENDING

    To the loop with 7 "Depths": 4 choices
      1 "Fork" -> 2 "Left": NO ENDING
      2 "Bank" -> 9 "Wade": NO ENDING
      9 "Mire" -> 5 "On": NO ENDING
      5 "Pool" -> 7 "Sink": NO ENDING
      every route passes through 5, 9

    To dead end 8 "Lost Page": NO ROUTE
    """)
}

test "avoiding passages changes neither the goals nor NO ENDING" with scenarios {
  expect_output("route --avoid 4 --avoid 9", marsh, 1, """
    To ending 4 "Home": NO ROUTE

    To the loop with 5 "Pool": 2 choices
      1 "Fork" -> 3 "Right": NO ENDING
      3 "Ridge" -> 6 "Slide": NO ENDING
      every route passes through 3

    To the loop with 7 "Depths": NO ROUTE

    To dead end 8 "Lost Page": NO ROUTE
    """)
}

const dawn = "== 1 Dawn\n@start\n-> 2 Set out\n== 2 Road\n-> 3 Rest\n"
  + "== 3 Sleep\n@ending\n-> 1 Play again\n== 4 Cut Scene\n-> 3 Lie down\n"

test "a route may begin anywhere, and go on through an ending" with scenarios {
  expect_output("route --from 4 --to 2 --to 4 --to 3", dawn, 0, """
    To 2 "Road": 3 choices
      4 "Cut Scene" -> 3 "Lie down"
      3 "Sleep" -> 1 "Play again"
      1 "Dawn" -> 2 "Set out"
      every route passes through 1, 3

    To 4 "Cut Scene": 0 choices

    To 3 "Sleep": 1 choice
      4 "Cut Scene" -> 3 "Lie down"
    """)
}

test "a route to a loop may begin in it, or avoid the passage that names it" with scenarios {
  expect_output("route --from 9 --avoid 5", marsh, 1, """
    To ending 4 "Home": NO ROUTE

    To the loop with 5 "Pool": 0 choices

    To the loop with 7 "Depths": NO ROUTE

    To dead end 8 "Lost Page": NO ROUTE
    """)
}

test "route refuses a number that isn't in the book" with scenarios {
  with_tool(() => {
    expect run_command("route - --to 7 {each("--to", "--from", "--avoid")} 99", input: shore)
      == CommandResult { exit_code: 2, stderr: "gamebook: the book has no passage 99\n" }
  })
}

test "of several numbers that aren't in the book, a --to is named" with scenarios {
  with_tool(() => {
    expect run_command("route - --avoid 97 --from 98 --to 99", input: fork)
      == CommandResult { exit_code: 2, stderr: "gamebook: the book has no passage 99\n" }
  })
}

test "the last --from counts" with scenarios {
  expect_output("route --from 2 --from 3 --to 13 --to 10", fork, 1, """
    To 13 "Home": 1 choice
      3 "The Road" -> 13

    To 10: NO ROUTE
    """)
}

fn any_trip(sketch: Sketch, seed: u32) -> plain.Trip {
  var rng = random.new(seed)
  to = if rng.chance(0.5) { sketch.some_passages(4, edit rng) } else { [] }
  from = sketch.some_passages(1, edit rng).first()
  plain.Trip { to, from, avoid: sketch.some_passages(2, edit rng) }
}

fn options_for(trip: plain.Trip, numbers: [Int]) -> Text {
  var options = if trip.from is some(at) { "--from {numbers[at]}" } else { "" }
  for at in trip.to { options.add(" --to {numbers[at]}") }
  for at in trip.avoid { options.add(" --avoid {numbers[at]}") }
  options
}

test "a messy book gets the plain version's routes" (count: Count, seed: u32) with scenarios {
  sketch = Sketch.of_either_kind(count, seed)
  (text, trip) = (sketch.messy_text(seed), any_trip(sketch, seed))

  // A book that's refused is refused whatever the options' numbers are.
  numbers = draft.parse(text).numbers catch _ { List.filled(count, 0) }
  command = "route book {options_for(trip, numbers)}"
  expect_outcome(command, text, plain.route(text, trip))
}

// Returns each goal's steps, without their numbers. A choice's words say which one it is.
fn choices_taken(sketch: Sketch, trip: plain.Trip, seed: u32) -> List<List<Text>> {
  numbers = sketch.any_numbers(seed)
  var passages = List<Text>(), rng = random.new(seed)
  for at, choices in sketch.targets {
    var text = "== {numbers[at]}\n"
    if at == sketch.start { text.add("@start\n") }
    if sketch.is_ending[at] { text.add("@ending\n") }
    for pick, to in choices { text.add("-> {numbers[to]} Choice {pick} of {at}\n") }
    passages.push(text)
  }

  rng.shuffle(edit passages)
  result = run_command("route - {options_for(trip, numbers)}", input: passages.join(""))
  expect result.stderr == ""
  entries = result.stdout.split_text("\n\n").map(entry => {
    entry.lines().filter_map(line => line.cut('"').1.map(words => "{words}"))
  })

  if trip.to.is_empty() { entries.sorted() } else { entries }
}

test "renumbering and reordering change no route" (count: Count, seed: u32) with scenarios {
  sketch = Sketch.of_either_kind(count, seed)
  trip = any_trip(sketch, seed)
  with_tool(() => expect choices_taken(sketch, trip, seed) == choices_taken(sketch, trip, ~seed))
}
