// The exit rules, which are a little of what a ledger forgets about the order of the jumps.
//
// Take a line of three holes that has to change. The first jump that touches it finds it as it is
// at the start, and the last leaves it as it is at the finish. Those are two different jumps,
// unless one can make the whole change.
part proofs/exits

import ./board { Board, Holes, Jump, max_holes, only }
import ./game { has_is_a_mask, is_game, is_made, joins, jump_flips_its_holes, length_is_known }
import ./ledger { Term, counts_in, factor_of, first_jump, total, total_by_moves }

// Every solution makes these jumps at least `least` times between them.
pub data Rule { terms: List<Term>, least: Int }

// How far the counts are from keeping the rule, for its size. It's positive if they break it.
pub fn Rule.breach(self, counts: [F64]) -> F64 {
  var shortfall = F64(@least)
  for term in @terms { shortfall -= counts[term.jump] }
  shortfall / F64(@terms.size + 1).sqrt()
}

pub fn rules(board: Board, start: Holes, finish: Holes) -> List<Rule> {
  claim every rule in result { rule.holds_between(board, start, finish) }

  var found = List<Rule>()
  touches = board.jumps.map(jump => jump.holes())
  for line, along in board.jumps {
    if along.from > along.to or (start ^ finish) & touches[line] == 0 { continue }
    add_rules(edit found, board, touches, touches[line], start, finish)
  }

  found
}

// `touches` has the holes of each of the board's jumps.
inline fn add_rules(
  edit found: List<Rule>,
  board: Board,
  touches: [Holes],
  line: Holes,
  start: Holes,
  finish: Holes,
) {
  proved require touches == board.jumps.map(jump => jump.holes()), (start ^ finish) & line != 0
  proved require every rule in found { rule.holds_between(board, start, finish) }
  claim every rule in found { rule.holds_between(board, start, finish) }

  change = (start ^ finish) & line
  var firsts = List<Term>(), lasts = List<Term>(), either = List<Term>(), one_would_do = false
  for index, holes in touches {
    invariant every other in 0..board.jumps.size {
      jump = board.jumps[other]
      is_first = other < index and may_be_first(jump, line, start)
      is_last = other < index and may_be_last(jump, line, finish)
      factor_of(firsts, other) == Int(is_first)
        and factor_of(lasts, other) == Int(is_last)
        and factor_of(either, other) == Int(is_first or is_last)
        and (one_would_do or not (is_first and jump.holes() & line == change))
    }

    touched = holes & line
    if touched == 0 { continue }
    after = only(board.jumps[index].to)
    is_first = (start ^ ~after) & touched == 0
    is_last = (finish ^ after) & touched == 0
    prove is_first == may_be_first(board.jumps[index], line, start)
    prove is_last == may_be_last(board.jumps[index], line, finish)
    term = Term { jump: index, factor: 1 }
    if is_first { firsts.push(term) }
    if is_last { lasts.push(term) }
    if is_first or is_last { either.push(term) }
    if is_first and touched == change { one_would_do = true }
  }

  proof first_rule_holds(board, firsts, line, start, finish)
  found.push(Rule { terms: firsts, least: 1 })
  proof last_rule_holds(board, lasts, line, start, finish)
  found.push(Rule { terms: lasts, least: 1 })
  if not one_would_do {
    proof pair_rule_holds(board, either, line, start, finish)
    found.push(Rule { terms: either, least: 2 })
  }
}

pub spec fn Rule.allows(self, counts: [Int]) -> Bool {
  @least <= total(@terms, counts) <= max_holes
}

pub spec fn Rule.holds_between(self, board: Board, start: Holes, finish: Holes) -> Bool {
  every path: List<Holes> {
    if joins(board, path, start, finish) { @allows(counts_in(board, path)) }
  }
}
