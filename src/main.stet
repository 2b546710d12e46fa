// pegjump [--memory MB] [FILE]
//
// Reads a peg-jumping puzzle, and prints its solution or the reason that it has none.
import cli
import io
import ./board { Jump, leads }
import ./drawing
import ./memory { Megabytes, max_file_kilobytes }
import ./obstacle { is_impossible }
import ./report
import ./search
import ./solver { Verdict }

const exit_trouble = 2

table exit_code(verdict: Verdict) -> u8 {
  :solved(_)                                => 0
  :blocked(_) or :no_tally or :exhausted(_) => 1
  :undecided                                => 3
}

// Solves the peg-jumping puzzle that's drawn in FILE or on standard input, or shows that it's
// impossible. Exits with 0 if it's solved, 1 if it's impossible, 2 for bad input and 3 if it's
// undecided.
data Options {
  file: cli.FileOrDash?,
  memory: Megabytes = 1024,  // how many megabytes of positions the search may keep
}

Options is cli.Cli { file as "FILE", memory as "-m --memory MB" }

fn main() -> u8 {
  // What's printed is the solver's verdict, on the puzzle in the file that was read.
  claim before drawing.parse(text) {
    last io.Reader.read_all returned file and text == file.utf8_lossy()
  }

  claim before solver.decide(puzzle) { last drawing.parse returned drawn and puzzle == drawn }
  claim before io.write_stdout(output) {
    last solver.decide(puzzle) returned verdict and report.states(output, puzzle, verdict)
  }

  claim io.write_stdout.calls.size <= 1
  claim not solver.decide called or io.write_stdout returned _ or result == exit_trouble
  claim never uses Stdout except [io.write_stdout, cli.read, cli.report]

  // The exit code is true too.
  claim every drawing.parse returned puzzle {
    (result != 0
        or any jumps: List<Jump> { leads(puzzle.board, puzzle.start, jumps, puzzle.finish) })
      and (result != 1 or is_impossible(puzzle))
  }

  claim if search.run returned :out_of_memory { result == 3 or result == exit_trouble }

  options = cli.read<Options>("pegjump") catch e { return cli.report(e) }
  file = io.reader_or_stdin(options.file?.path()).read_all(max_file_kilobytes << 10) catch e {
    if e.reason is :too_large {
      return io.report(exit_trouble, "pegjump: a puzzle can have at most {max_file_kilobytes} KB")
    }

    return io.report(exit_trouble, "pegjump: {e}")
  }

  puzzle = drawing.parse(file.utf8_lossy()) catch e {
    return io.report(exit_trouble, "pegjump: line {e.line}: {e.problem.message}")
  }

  var allowed = memory.within_limit(options.memory)
  verdict = solver.decide(puzzle, allowed << 20, () => {
    allowed = memory.within_machine(allowed)
    allowed << 20
  })

  io.write_stdout(report.text(puzzle, verdict, report.Memory {
    requested: options.memory,
    allowed,
  })) catch e {
    return io.report(exit_trouble, "pegjump: the output is incomplete: {e}")
  }

  exit_code(verdict)
}
