// These tests run the real main on a simulated machine.
import server/scenarios { CommandResult, run_command }

const short_row = "square\nstart\no o . o\nfinish\n. o . .\n"

fn with_tool(scene: fn()) {
  scenarios.run(main, autostart: false, files: [("row.txt", short_row)], scene)
}

test "a puzzle is read from a file or from standard input" with scenarios {
  with_tool(() => {
    expected = CommandResult { stdout: "  1 2 3 4\n" }
    expect run_command("row.txt") == expected
    expect run_command("", input: short_row) == expected
    expect run_command("-", input: short_row) == expected
  })
}

test "bad input exits with 2" with scenarios {
  with_tool(() => {
    expect run_command("x")
      == CommandResult { exit_code: 2, stderr: "pegjump: \"x\": no such file or folder\n" }
    expect run_command("", input: "square\nstart\noo.\nfinish\n..o\n") == CommandResult {
      exit_code: 2,
      stderr: "pegjump: line 3: put a space between the holes in a row\n",
    }

    expect run_command("--fast").exit_code == 2
  })
}
