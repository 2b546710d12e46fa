// The exit rules, which are a little of what a ledger forgets about the order of the jumps.
//
// Take a line of three holes that has to change. The first jump that touches it finds it as it is
// at the start, and the last leaves it as it is at the finish. Those are two different jumps,
// unless one can make the whole change.
import ./board { Board, Holes, only }
import ./ledger { Term }

// Every solution makes these jumps at least `least` times between them.
pub data Rule { terms: List<Term>, least: Int }

// How far the counts are from keeping the rule, for its size. It's positive if they break it.
pub fn Rule.breach(self, counts: [F64]) -> F64 {
  var shortfall = F64(@least)
  for term in @terms { shortfall -= counts[term.jump] }
  shortfall / F64(@terms.size + 1).sqrt()
}

pub fn rules(board: Board, start: Holes, finish: Holes) -> List<Rule> {
  var found = List<Rule>()
  touches = board.jumps.map(jump => jump.holes())
  for line, along in board.jumps {
    change = (start ^ finish) & touches[line]
    if along.from > along.to or change == 0 { continue }
    var firsts = List<Term>(), lasts = List<Term>(), either = List<Term>(), one_would_do = false
    for index, holes in touches {
      touched = holes & touches[line]
      if touched == 0 { continue }
      after = only(board.jumps[index].to)
      is_first = (start ^ ~after) & touched == 0
      is_last = (finish ^ after) & touched == 0
      term = Term { jump: index, factor: 1 }
      if is_first { firsts.push(term) }
      if is_last { lasts.push(term) }
      if is_first or is_last { either.push(term) }
      if is_first and touched == change { one_would_do = true }
    }

    found.push(Rule { terms: firsts, least: 1 })
    found.push(Rule { terms: lasts, least: 1 })
    if not one_would_do { found.push(Rule { terms: either, least: 2 }) }
  }

  found
}
