// pegjump [FILE]
//
// Reads a peg-jumping puzzle, and prints its board with the holes numbered.
import cli
import io
import ./drawing

const exit_trouble = 2

// Reads a peg-jumping puzzle from FILE or standard input.
data Options { file: cli.FileOrDash? }

Options is cli.Cli { file as "FILE" }

fn main() -> u8 {
  options = cli.read<Options>("pegjump") catch e { return cli.report(e) }
  file = io.reader_or_stdin(options.file?.path()).read_all() catch e {
    return io.report(exit_trouble, "pegjump: {e}")
  }

  puzzle = drawing.parse(file.utf8_lossy()) catch e {
    return io.report(exit_trouble, "pegjump: line {e.line}: {e.problem.message}")
  }

  io.write_stdout(drawing.draw(puzzle.board, hole => "{hole + 1}")) catch e {
    return io.report(exit_trouble, "pegjump: the output is incomplete: {e}")
  }

  0
}
