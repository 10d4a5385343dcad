// These tests run the real main on a simulated machine.
import server/scenarios { CommandResult, run_command, start_command, write_file }

const lighthouse: [u8] = embed "../books/lighthouse.txt"

fn with_tool(scene: fn()) {
  scenarios.run(main, autostart: false, () => {
    write_file("lighthouse.txt", lighthouse)
    scene()
  })
}

const lighthouse_mistakes = """
  12 passages, 14 choices and 3 endings. Readers start at 1.

  Passages that no reader can reach:
    9

  Loops with no way out to an ending:
    Loop of 7, 8
      entered from 6

  Dead ends, with no choice and no @ending:
    5

  Passages that lead only to loops and dead ends:
    6
  """

const lighthouse_verdict = "Found 1 unreachable passage, 1 inescapable loop and 1 dead end."

test "a book with mistakes exits with 1" with scenarios {
  with_tool(() => {
    expect run_command("check lighthouse.txt")
      == CommandResult { exit_code: 1, stdout: "{lighthouse_mistakes}\n\n{lighthouse_verdict}\n" }
  })
}

test "a sound book exits with 0" with scenarios {
  with_tool(() => {
    expect run_command("check -", input: "== 5\n@start\n@ending") == CommandResult {
      stdout: "1 passage, 0 choices and 1 ending. Readers start at 5.\n\nNo mistakes found.\n",
    }
  })
}

test "a book that can't be read exits with 2" with scenarios {
  with_tool(() => {
    write_file("draft", "== 1\n-> 2\n")
    expect run_command("check draft") == CommandResult {
      exit_code: 2,
      stderr: "draft:2: this choice goes to passage 2, which isn't in the book\n"
        + "draft: no passage is marked @start\n",
    }

    expect run_command("check x")
      == CommandResult { exit_code: 2, stderr: "gamebook: \"x\": no such file or folder\n" }
  })
}

test "a reader that goes away ends the tool with 141" with scenarios {
  with_tool(() => {
    process = start_command("check lighthouse.txt")
    process.close_output()
    expect process.wait_for_exit(1m) == 141
  })
}
