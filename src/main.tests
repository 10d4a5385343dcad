// Runs the real main on a simulated machine. The tests in src/commands/ share these helpers.
import server/scenarios { CommandResult, run_command, start_command, write_file }

pub const lighthouse: [u8] = embed "../books/lighthouse.txt"

pub fn with_tool(scene: fn()) {
  scenarios.run(main, autostart: false, () => {
    write_file("lighthouse.txt", lighthouse)
    scene()
  })
}

// Checks all that a command, such as "check --brief", prints for a book. It's run on a file, and
// again on standard input.
pub fn expect_output(command: Str, book: [u8], exit_code: Int, lines: Str) {
  (name, options) = command.cut(' ')
  with_tool(() => {
    write_file("book", book)
    expected = CommandResult { exit_code, stdout: "{lines}\n" }
    expect run_command("{name} book {options else ""}") == expected
    expect run_command("{name} - {options else ""}", input: book) == expected
  })
}

test "a generated book can be checked" with scenarios {
  with_tool(() => {
    generated = run_command("generate --passages 30 --seed 7")
    expect generated == CommandResult { stdout: generator.generate(30, 7) }
    expect run_command("check - --brief", input: generated.stdout).stdout
      .ends_with("Found 3 unreachable passages, 2 inescapable loops and 1 dead end.\n")
    expect run_command("generate --passages 19").exit_code == 2
  })
}

test "a reader that goes away ends the tool with 141" with scenarios {
  with_tool(() => {
    process = start_command("check lighthouse.txt")
    process.close_output()
    expect process.wait_for_exit(1m) == 141
  })
}
