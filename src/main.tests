// Runs the real main on a simulated machine. The tests in src/commands/ share these helpers.
import server/scenarios { CommandResult, run_command, start_command, write_file }

pub const lighthouse: [u8] = embed "../books/lighthouse.txt"

// Its choices close endings off in every way that the report has words for.
pub const fork = "== 1 The Fork\n@start\n-> 2 Left\n-> 3 Right\n-> 4 Down\n"
  + "== 2 The Wood\n-> 10\n-> 11\n-> 12\n== 3 The Road\n-> 12\n-> 13\n"
  + "== 4 The Slope\n-> 5 Slide\n== 5 The Pit\n"
  + "== 10\n@ending\n== 11 Sleep\n@ending\n-> 10 Dream\n== 12\n@ending\n== 13 Home\n@ending\n"

pub fn with_tool(scene: fn()) {
  scenarios.run(main, autostart: false, () => {
    write_file("lighthouse.txt", lighthouse)
    scene()
  })
}

// Checks all that a command, such as "check --brief", prints for a book. It's run on a file, and
// again on standard input.
pub fn expect_output(command: Str, book: [u8], exit_code: Int, lines: Str) {
  (name, options) = command.cut(' ')
  with_tool(() => {
    write_file("book", book)
    expected = CommandResult { exit_code, stdout: "{lines}\n" }
    expect run_command("{name} book {options else ""}") == expected
    expect run_command("{name} - {options else ""}", input: book) == expected
  })
}

// The command line is refused, with a message that has these words.
pub fn expect_bad_usage(command: Str, words: Str) {
  with_tool(() => {
    result = run_command(command)
    expect (result.exit_code, result.stdout) == (2, "") and result.stderr.contains(words)
  })
}

test "a generated book can be checked" with scenarios {
  with_tool(() => {
    generated = run_command("generate --passages 30 --seed 7")
    expect generated == CommandResult { stdout: generator.generate(30, 7) }
    expect run_command("check - --brief", input: generated.stdout).stdout
      .ends_with("Found 3 unreachable passages, 2 inescapable loops and 1 dead end.\n")
  })
}

test "a generated book has at least 20 passages" with scenarios {
  expect_bad_usage("generate --passages 19", "has to be at least 20")
}

test "a reader that goes away ends the tool with 141" with scenarios {
  with_tool(() => {
    process = start_command("check lighthouse.txt")
    process.close_output()
    expect process.wait_for_exit(1m) == 141
  })
}
