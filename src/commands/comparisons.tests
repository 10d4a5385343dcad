// Compares all that `check` prints with the plain version of it, src/plain.tests.
import random
import server/scenarios { CommandResult, run_command, write_file }
import ../generator
import ../main { lighthouse, with_tool }
import ../plain
import ../sketches { Count, Sketch }

// Runs a command that reads the file "book", which has this text.
pub fn expect_outcome(command: Str, text: [u8], expected: plain.Outcome) {
  with_tool(() => {
    write_file("book", text)
    result = run_command(command)
    expect (result.stdout, result.stderr) == (expected.stdout, expected.stderr)
    expect result.exit_code == expected.exit_code
  })
}

fn expect_same_as_plain(text: [u8]) { expect_outcome("check book", text, plain.check(text)) }

test "real books get the plain version's report" with scenarios {
  expect_same_as_plain(lighthouse)
  expect_same_as_plain(generator.generate(700, 3))
}

test "a messy book gets the plain version's report" (count: Count, seed: u32) with scenarios {
  expect_same_as_plain(Sketch.new(count, seed).messy_text(seed))
}

test "a damaged book gets the plain version's faults" (count: Count, seed: u32) with scenarios {
  var text = Sketch.new(count, seed).messy_text(seed)
  sketches.damage(edit text, seed)
  expect_same_as_plain(text)
}

test "stray bytes get the plain version's fault" (count: Count, seed: u32) with scenarios {
  var text = Sketch.new(count, seed).messy_text(seed), rng = random.new(seed)
  for _ in 0..rng.between(1, 3) { text[rng.below(text.size)] = u8(rng.between(128, 255)) }
  expect_same_as_plain(text)
}

test "a jumble of signs and digits gets the plain version's faults" (seed: u32) with scenarios {
  expect_same_as_plain(sketches.jumbled_text(seed))
}

test "lines that are longer than a read" with scenarios {
  words = "w".repeat(150_000)
  expect_same_as_plain("== 1 {words}\n{words}\n@start\n-> 1 {words}")
}

// Nearly every passage here has a long list of its own, and the report takes several writes.
test "a book that only runs forward gets the plain version's report" with scenarios {
  var rng = random.new(1), text = ""
  for number in 0..700 {
    text.add("== {number * 11 % 700} Title\n{if number == 0 { "@start" } else { "Prose" }}\n")
    if number == 699 or rng.chance(0.4) { text.add("@ending\n") }
    for _ in 0..if number < 699 { 3 } else { 0 } {
      text.add("-> {rng.between(number + 1, min(number + 30, 699)) * 11 % 700} Go on\n")
    }
  }

  expect_same_as_plain(text)
}
