// pegjump [FILE]
//
// Reads a peg-jumping puzzle, and prints its solution or the reason that it has none.
import cli
import io
import ./drawing
import ./report
import ./solver { Verdict }

const exit_trouble = 2
const memory = 1 << 30

table exit_code(verdict: Verdict) -> u8 {
  :solved(_)                   => 0
  :blocked(_) or :exhausted(_) => 1
  :undecided                   => 3
}

// Solves the peg-jumping puzzle that's drawn in FILE or on standard input, or shows that it's
// impossible. Exits with 0 if it's solved, 1 if it's impossible, 2 for bad input and 3 if it's
// undecided.
data Options { file: cli.FileOrDash? }

Options is cli.Cli { file as "FILE" }

fn main() -> u8 {
  options = cli.read<Options>("pegjump") catch e { return cli.report(e) }
  file = io.reader_or_stdin(options.file?.path()).read_all() catch e {
    return io.report(exit_trouble, "pegjump: {e}")
  }

  puzzle = drawing.parse(file.utf8_lossy()) catch e {
    return io.report(exit_trouble, "pegjump: line {e.line}: {e.problem.message}")
  }

  verdict = solver.decide(puzzle, memory)
  io.write_stdout(report.text(puzzle, verdict)) catch e {
    return io.report(exit_trouble, "pegjump: the output is incomplete: {e}")
  }

  exit_code(verdict)
}
