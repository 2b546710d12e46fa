// Finds pagoda functions, which are hole weights whose total no jump can increase.
import ./board { Board, Holes, has }
import ./ledger { Ledger }
import ./obstacle { Weights }
import ./relaxation
import ./simplex { Constraint }

// Returns a pagoda function by which `finish` outweighs `start`, if there's any. It's the one with
// the least weight in all for each unit of that margin, which tends to leave most holes at 0.
pub fn find(board: Board, start: Holes, finish: Holes) -> Weights? {
  // If fractions of jumps add up to the change from start to finish, the total can't have risen.
  if relaxation.finds_fractions(Ledger.between(board, start, finish)) { return none }
  find_exactly(board, start, finish)
}

// A jump's constraint has three coefficients of 1 or -1, so a determinant of these constraints and
// the cost is at most about 3^32 * 64, which fits in an Int.
fn find_exactly(board: Board, start: Holes, finish: Holes) -> Weights? {
  size = board.size()
  var constraints = board.jumps.map(jump => {
    at_least(0, size, hole => Int(hole == jump.from or hole == jump.over) - Int(hole == jump.to))
  })

  constraints.push(at_least(1, size, hole => Int(has(finish, hole)) - Int(has(start, hole))))

  parts = try simplex.minimize_sum(2 * size, constraints)
  weights = List.filled_by(size, hole => parts[hole] - parts[size + hole])
  var divisor = 0
  for weight in weights { divisor = divisor.gcd(weight) }
  weights.map(weight => weight / divisor)
}

// A weight may be negative, so it's the difference of two variables.
fn at_least(least: Int, size: Size, coefficient: fn(Int) -> Int) -> Constraint {
  positive = List.filled_by(size, hole => coefficient(hole))
  Constraint { coefficients: positive + positive.map(number => -number), least }
}
