// Helpers that run the real main on a simulated machine. The tests that use them are in command/,
// with a file for each subject.
import server/scenarios { CommandResult, run_command }
import ./board { Grid }
import ./samples

pub const short_row = "square\nstart\no o . .\nfinish\n. . . o\n"

pub const full_triangle = "triangular\nstart\n    o\n   o o\n  o o o\n o o o o\no o o o o\n"

// The machine has one file, row.txt.
pub fn with_tool(scene: fn()) {
  scenarios.run(main, autostart: false, files: [("row.txt", short_row)], scene)
}

// Takes the rows of each drawing with slashes between them.
pub fn run_drawn(grid: Grid, start: Str, finish: Str, arguments: Str = "") -> CommandResult {
  run_command(arguments, input: samples.file_with(grid, start, finish))
}

pub fn printed(exit_code: u8, lines: [Str]) -> CommandResult {
  CommandResult { exit_code, stdout: lines.join("\n") + "\n" }
}

pub fn refused(message: Str) -> CommandResult {
  CommandResult { exit_code: 2, stderr: "pegjump: {message}\n" }
}

test "a survey exits with 0 if any puzzle is solved, even if others are undecided" {
  expect survey_exit_code([:undecided, :solved, :parity]) == 0
}
