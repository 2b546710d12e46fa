// The exit rules, which are a little of what a ledger forgets about the order of the jumps.
//
// Take a line of three holes that has to change. The first jump that touches it finds it as it is
// at the start, and the last leaves it as it is at the finish. Those are two different jumps,
// unless one can make the whole change.
import ./board { Board, Holes, Jump, only }
import ./ledger { Term }

// Every solution makes these jumps at least `least` times between them.
pub data Rule { terms: List<Term>, least: Int }

// Returns the rules that the counts break, one for each line at most.
pub fn broken_by(board: Board, start: Holes, finish: Holes, counts: [Int]) -> List<Rule> {
  var made = List<(Jump, Int)>(), broken = List<Rule>()
  for index, jump in board.jumps {
    if counts[index] > 0 { made.push((jump, counts[index])) }
  }

  for jump in board.jumps {
    line = Line { holes: jump.holes(), start, finish }
    if jump.from > jump.to or line.change() == 0 { continue }
    for role in Role.all {
      total = made.sum(((each, count)) => count * Int(line.has_role(each, role)))
      if total < 2 and total < line.least(board, role) {
        broken.push_unique(line.rule(board, role))
        break
      }
    }
  }

  broken
}

type Line { holes: Holes, start: Holes, finish: Holes }

type Role = first_or_last | first | last

fn Line.change(self) -> Holes { (@start ^ @finish) & @holes }

// Whether the jump could be the first or the last to touch the line.
inline fn Line.has_role(self, jump: Jump, role: Role) -> Bool {
  touched = jump.holes() & @holes
  before = only(jump.from) | only(jump.over)
  is_first = (touched != 0) & ((@start ^ before) & touched == 0)
  is_last = (touched != 0) & ((@finish ^ only(jump.to)) & touched == 0)
  match role {
    :first_or_last => is_first | is_last
    :first => is_first
    :last => is_last
  }
}

fn Line.least(self, board: Board, role: Role) -> Int {
  if role is not :first_or_last { return 1 }
  one_would_do =
    board.jumps.any(jump => jump.holes() & @holes == @change() and @has_role(jump, :first))
  if one_would_do { 1 } else { 2 }
}

fn Line.rule(self, board: Board, role: Role) -> Rule {
  var terms = List<Term>()
  for index, jump in board.jumps {
    if @has_role(jump, role) { terms.push(Term { jump: index, factor: 1 }) }
  }

  Rule { terms, least: @least(board, role) }
}
