// What an author is told about a book that can't be read.
import server/scenarios { CommandResult, run_command, write_file }
import ../main { with_tool }

const near_mark = "this looks like a choice or a passage: begin a line with -> or ==, or reword it"
const bad_number = "expected a passage's number, in digits, and then a space or the end of the line"
const other_break = "a mark here follows a line break that isn't LF or CR LF: type the break again"

// Both commands refuse the book with just these faults, each of which is "LINE: MESSAGE". They're
// run on a file, and again on standard input.
fn expect_refusal(book: [u8], faults: [Str]) {
  with_tool(() => {
    write_file("book", book)
    for command in ["check", "route"] {
      expect run_command("{command} book") == refusal("book", faults)
      expect run_command("{command} -", input: book) == refusal("-", faults)
    }
  })
}

fn refusal(file: Str, faults: [Str]) -> CommandResult {
  CommandResult { exit_code: 2, stderr: faults.map(fault => "{file}:{fault}\n").join("") }
}

test "a book that can't be read exits with 2" with scenarios {
  with_tool(() => {
    write_file("draft", "== 1\n-> 2\n")
    expect run_command("check draft") == CommandResult {
      exit_code: 2,
      stderr: "draft:2: this choice goes to passage 2, which isn't in the book\n"
        + "draft: no passage is marked @start\n",
    }

    expect run_command("check x")
      == CommandResult { exit_code: 2, stderr: "gamebook: \"x\": no such file or folder\n" }
  })
}

test "the other faults have their own messages" with scenarios {
  expect_refusal("-> 1\n== 1\n@start\n@start\n@end\n-> two\n== 1\nGo\r-> 1\n-\0> 1\n", [
    "1: this comes before the first passage",
    "4: the book already has a @start, on line 3",
    "5: expected @start or @ending, alone on its line",
    "6: {bad_number}",
    "7: passage 1 already began on line 2",
    "8: {other_break}",
    "9: this mark has hidden characters in or before it: retype it, and save as UTF-8",
  ])
}

test "a leading zero doesn't make a new number" with scenarios {
  book = "== 1\n@start\n-> 2\n== 2\n@ending\n== 02 Again\n@ending\n"
  expect_refusal(book, ["6: passage 2 already began on line 4"])
}

test "a choice after a word processor's line break isn't passed over" with scenarios {
  book = "== 1\n@start\n-> 2 Go home\u{2028}-> 9 Jump\n== 2\n@ending\n"
  expect_refusal(book, ["3: {other_break}"])
}

test "a choice or passage that's nearly right isn't passed over" with scenarios {
  line = each(
    "→ 9 Jump",
    "--> 9 Jump",
    "=> 9 Jump",
    "It’s a long way down, and the rope that you brought is nowhere near long enough. To jump -> 9",
    "-> 2 Climb down, or jump =>9",
    "The door shuts.== 3 The Cave",
    "  = 3 The Cave",
  )

  // The shortcuts aren't taken near the end of a text.
  prose = each("", "You hang up your coat, and put the kettle on.\n".repeat(4))
  book = "== 1 The Ledge\n@start\n-> 2 Climb down\n{line}\n== 2 Home\n{prose}@ending\n"
  expect_refusal(book, ["4: {near_mark}"])
}

test "a mistyped header doesn't get good lines blamed" with scenarios {
  dotted = "== 1. The Ledge\n@start\n-> 2 Climb down\n== 2 Home\n-> 1 Go again\n@ending\n"
  expect_refusal(dotted, ["1: {bad_number}"])
  expect_refusal(dotted.replace("2 Climb down", "9 Jump"), [
    "1: {bad_number}",
    "3: this choice goes to passage 9, which isn't in the book",
  ])

  single = "= 1 The Ledge\n@start\n-> 2 Climb down\n== 2 Home\n@start\n@ending\n"
  expect_refusal(single, ["1: {near_mark}", "5: the book already has a @start, on line 2"])
}

test "another encoding doesn't hide a lost choice or an ending" with scenarios {
  line = each(
    concat([[u8(0x96)], "> 9 Jump"]),            // –> in Windows-1252
    concat([[u8(0xa0)], "-> 9 Jump"]),           // a no-break space in Windows-1252
    concat([[u8(0x81), 0xa8], " 9"]),            // → in Shift JIS
    concat([[u8(0x81), 0x40], "@ending"]),       // a full-width space in Shift JIS
    concat(["\u{1b}$B\"*\u{1b}(B", " 9 Jump"]),  // the same two in ISO-2022-JP
    concat(["\u{1b}$B!!\u{1b}(B", "@ending"]),
  )

  book = concat(["== 1 The Ledge\n@start\n-> 2 Climb down\n", line, "\n== 2 Home\n@ending\n"])
  expect_refusal(book, ["4: this isn't UTF-8: save the book as UTF-8"])
}

test "an @ending that shares its line isn't passed over" with scenarios {
  (pit, line) = each(("== 3 The Pit @ending", 5), ("== 3\nYou die. @ending", 6))
  prose = each("", "You hang up your coat, and put the kettle on.\n".repeat(4))
  book = "== 1\n@start\n-> 2\n-> 3\n{pit}\n-> 1 Start again\n== 2 Home\n{prose}@ending\n"
  expect_refusal(book, ["{line}: @ending has to be alone on its line"])
}

test "a number that looks right is refused with the reason" with scenarios {
  (rest, message) = each(
    ("2\u{a0}Go", "there's an unusual space beside this number: retype it as an ordinary space"),
    ("9223372036854775808 Too Far", "this number is too large: the largest is 9223372036854775807"),
  )

  book = "== 1\n@start\n{each("->", "==")} {rest}\n== 2\n@ending\n"
  expect_refusal(book, ["3: {message}"])
}

test "route refuses a book just as check does" with scenarios {
  with_tool(() => {
    write_file("draft", "== 1\n-> 2\n")
    file = each("draft", "missing", "-")
    result = run_command("route {file} --to 9", input: "-> 1\n")
    expect result.exit_code == 2 and result == run_command("check {file}", input: "-> 1\n")
  })
}
