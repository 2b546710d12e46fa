// pegjump [--memory MB] [--empty N] [--last N] [FILE]
//
// Reads a peg-jumping puzzle, and prints its solution or the reason that it has none. A survey
// tries each hole as the empty one or the last peg's, and prints maps of the answers.
// `--last any` tries the holes until one is solved.
import cli
import io
import system
import ./board { Hole, Jump, Puzzle, leads, only }
import ./choice { Choice, LastChoice, is_chosen }
import ./drawing
import ./memory { Budget, Megabytes, max_file_kilobytes }
import ./obstacle { is_impossible }
import ./report
import ./search
import ./solver { Verdict }
import ./survey { Mark, Question }

const exit_success = 0
const exit_impossible = 1
const exit_trouble = 2
const exit_undecided = 3

// The other claims only name the codes, and scripts rely on their numbers.
claim (exit_success, exit_impossible, exit_trouble, exit_undecided) == (0, 1, 2, 3)

table exit_code(verdict: Verdict) -> u8 {
  :solved(_)                                => exit_success
  :blocked(_) or :no_tally or :exhausted(_) => exit_impossible
  :undecided(_)                             => exit_undecided
}

fn survey_exit_code(marks: [Mark]) -> u8 {
  if marks.has(:solved) { return exit_success }
  if marks.has(:undecided) { exit_undecided } else { exit_impossible }
}

// Solves the peg-jumping puzzle that's drawn in FILE or on standard input, or shows that it's
// impossible. Exits with 0 if it's solved, 1 if it's impossible, 2 for bad input and 3 if it's
// undecided. A survey exits with 0 if any of its puzzles is solved, else with 3 if any is
// undecided. `--last any` prints the jumps for the lowest hole that's solved, or else the survey.
data Options {
  file: cli.FileOrDash?,
  memory: Megabytes = 1024,  // how many megabytes of positions the search may keep
  empty: Choice?,            // start with a peg in every hole but N, or survey them all with `each`
  last: LastChoice?,         // finish with one peg, in hole N or `any`, or survey all with `each`
}
  where not (empty is some(:each) and last is some(:anywhere)),
    "--last any can't go with --empty each"

Options is cli.Cli {
  file as "FILE", memory as "-m --memory MB", empty as "--empty N", last as "--last N"
}

fn main() -> u8 {
  // What's answered is the puzzle in the file that was read, as the options change it.
  claim before drawing.parse(text, needs_finish) {
    last io.Reader.read_all returned file
      and text == file.utf8_lossy()
      and last cli.read<Options> returned options
      and needs_finish == (options.last is none)
  }

  claim before answer(puzzle, budget) {
    last cli.read<Options> returned options
      and last drawing.parse returned drawn
      and is_chosen(puzzle, drawn, options.empty, options.last)
      and memory.within_limit(options.memory) returned budget
      and options.empty is not some(:each)
      and options.last is not some(:hole(:each) | :anywhere)
  }

  claim before answer_anywhere(puzzle, budget) {
    last cli.read<Options> returned options
      and last drawing.parse returned drawn
      and is_chosen(puzzle, drawn, options.empty, options.last)
      and is_settled(budget, options.memory)
      and options.empty is not some(:each)
      and options.last is some(:anywhere)
  }

  claim before print_survey(puzzle, questions, budget) {
    last cli.read<Options> returned options
      and last drawing.parse returned drawn
      and is_chosen(puzzle, drawn, options.empty, options.last)
      and is_settled(budget, options.memory)
      and match (options.empty, options.last) {
        (_, some(:anywhere)) => false
        (some(:each), some(:hole(:each))) => survey.leave_nothing_out(drawn.board, questions)
        (some(:each), _) => questions == [:which_empty]
        (_, some(:hole(:each))) => questions == [:which_last]
        else => false
      }
  }

  // Nothing else is printed, and the exit code is the answer's or the survey's.
  claim answer.calls.size + answer_anywhere.calls.size + print_survey.calls.size <= 1
  claim never uses Stdout except [
    answer,
    answer_anywhere,
    print_survey,
    print_help,
    cli.read,
    cli.report,
  ]
  claim before print_help(_) { cli.read<Options> failed _ }
  claim every answer returned code { result == code }
  claim every answer_anywhere returned code { result == code }
  claim every print_survey returned code { result == code }
  claim if print_survey failed _ or io.write_stdout failed _ { result == exit_trouble }
  claim not drawing.parse returned _
    or answer called
    or answer_anywhere called
    or print_survey called
    or (choice.apply failed _ and result == exit_trouble)

  options = cli.read<Options>("pegjump", prints_help: false) catch e {
    return if e.reason is :help { print_help(e.help) } else { cli.report(e) }
  }

  file = io.reader_or_stdin(options.file?.path()).read_all(max_file_kilobytes << 10) catch e {
    if e.reason is :too_large {
      return io.report(exit_trouble, "pegjump: a puzzle can have at most {max_file_kilobytes} KB")
    }

    return io.report(exit_trouble, "pegjump: {e}")
  }

  drawn = drawing.parse(file.utf8_lossy(), needs_finish: options.last is none) catch e {
    return io.report(exit_trouble, "pegjump: line {e.line}: {e.problem.message}")
  }

  puzzle = choice.apply(drawn, options.empty, options.last) catch e {
    return io.report(
      exit_trouble,
      "pegjump: the board has no hole {system.unquoted_line(e.digits)}",
    )
  }

  budget = memory.within_limit(options.memory)
  questions: List<Question> = match (options.empty, options.last) {
    (_, some(:anywhere)) => return answer_anywhere(puzzle, memory.within_machine(budget))
    (some(:each), some(:hole(:each))) => survey.all_questions(puzzle.board)
    (some(:each), _) => [:which_empty]
    (_, some(:hole(:each))) => [:which_last]
    else => return answer(puzzle, budget)
  }

  print_survey(puzzle, questions, memory.within_machine(budget)) catch e { report_lost_output(e) }
}

// A run of many puzzles asks the machine before the first, and never again. The allocator keeps
// what a search has freed, for the next one to use, and the machine would count that as taken.
spec fn is_settled(budget: Budget, requested: Megabytes) -> Bool {
  last memory.within_limit(requested) returned limited
    and memory.within_machine(limited) returned budget
}

fn report_lost_output(problem: io.Error) -> u8 {
  claim result == exit_trouble

  io.report(exit_trouble, "pegjump: the output is incomplete: {problem}")
}

// If the library printed this, a failed write would exit with 101.
fn print_help(lines: [LogLine]) -> u8 {
  io.write_stdout(lines.map(line => "{line}\n").join("")) catch e { return report_lost_output(e) }
  exit_success
}

fn answer(puzzle: Puzzle, budget: Budget) -> u8 {
  proved require drawing.is_tidy(puzzle.board.grid, puzzle.board.places)

  // What's printed is the solver's verdict on this puzzle.
  claim before solver.decide(decided, allowed) { decided == puzzle and allowed == budget }
  claim before io.write_stdout(output) {
    last solver.decide returned verdict and report.states(output, puzzle, verdict)
  }

  claim io.write_stdout.calls.size <= 1
  claim io.write_stdout returned _ or result == exit_trouble
  claim never uses Stdout except [io.write_stdout]

  // The exit code is true too.
  claim result != exit_success
    or any jumps: List<Jump> { leads(puzzle.board, puzzle.start, jumps, puzzle.finish) }
  claim result != exit_impossible or is_impossible(puzzle)
  claim if search.run returned :out_of_memory { result == exit_undecided or result == exit_trouble }

  // Asking the machine takes as long as deciding most puzzles, so it's left until the full search
  // needs to know. The shortcut takes little memory, and only keeps to the process's limit.
  claim memory.within_machine never called or search.run called

  verdict = solver.decide(puzzle, budget, limited => memory.within_machine(limited))
  io.write_stdout(report.text(puzzle, verdict)) catch e { return report_lost_output(e) }
  exit_code(verdict)
}

fn answer_anywhere(puzzle: Puzzle, budget: Budget) -> u8 {
  proved require drawing.is_tidy(puzzle.board.grid, puzzle.board.places)

  // What's printed is what was found for this puzzle, worded as a single answer's jumps are.
  claim before survey.find_ending(tried, allowed) { tried == puzzle and allowed == budget }
  claim before io.write_stdout(output) {
    last survey.find_ending returned ending and match ending {
      :found(last, jumps) => report.states(output, choice.with_last(puzzle, last), :solved(jumps))
      :not_found(marks) => any report.no_ending(board, shown) returned text {
        board == puzzle.board and shown == marks and output == text.bytes
      }
    }
  }

  claim io.write_stdout.calls.size <= 1
  claim io.write_stdout returned _ or result == exit_trouble
  claim never uses Stdout except [io.write_stdout]

  // The exit code is true too.
  claim result != exit_success or any last: Hole {
    any jumps: List<Jump> { leads(puzzle.board, puzzle.start, jumps, only(last)) }
  }

  claim result != exit_impossible or survey.never_leaves_one_peg(puzzle)
  claim io.write_stdout failed _
    or (last survey.find_ending returned ending
      and result == match ending {
        :found(_, _) => exit_success
        :not_found(marks) => if marks.has(:undecided) { exit_undecided } else { exit_impossible }
      })

  ending = survey.find_ending(puzzle, budget)
  output = match ending {
    :found(last, jumps) => report.text(choice.with_last(puzzle, last), :solved(jumps))
    :not_found(marks) => report.no_ending(puzzle.board, marks, budget)
  }

  io.write_stdout(output) catch e { return report_lost_output(e) }
  if ending is :not_found(marks) { survey_exit_code(marks) } else { exit_success }
}

// A hard board can take minutes, so each part is printed as soon as it's known.
fn print_survey(puzzle: Puzzle, questions: [Question], budget: Budget) -> u8 {
  proved require drawing.is_tidy(puzzle.board.grid, puzzle.board.places)

  // It prints the key, the map for each question and the legend of their marks, and nothing else.
  claim never uses Stdout except [io.write_stdout]
  spec maps = questions.flat_map(
    question => report.map(puzzle.board, question, question.marks(puzzle, budget)).bytes
  )
  spec all_marks = questions.flat_map(question => question.marks(puzzle, budget))
  claim if succeeds {
    any counted: List<Mark> {
      counted == all_marks
        and io.printed() == report.key(puzzle.board).bytes + maps + report.legend(counted).bytes
    }
  }

  claim if succeeds {
    result
      == if all_marks.has(:solved) {
        exit_success
      } else if all_marks.has(:undecided) {
        exit_undecided
      } else {
        exit_impossible
      }
  }

  io.write_stdout(report.key(puzzle.board))
  var printed = List<Mark>()
  for done, question in questions {
    invariant printed == questions[..done].flat_map(earlier => earlier.marks(puzzle, budget))
    invariant io.printed()
      == report.key(puzzle.board).bytes + questions[..done].flat_map(
        earlier => report.map(puzzle.board, earlier, earlier.marks(puzzle, budget)).bytes
      )

    marks = question.marks(puzzle, budget)
    io.write_stdout(report.map(puzzle.board, question, marks))
    printed.extend(marks)
  }

  prove printed == all_marks
  io.write_stdout(report.legend(printed))
  prove io.printed() == report.key(puzzle.board).bytes + maps + report.legend(printed).bytes
  survey_exit_code(printed)
}
