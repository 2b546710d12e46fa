// Decides how much memory the search may fill. The search has to run out before the process does,
// so that it's still there to say that the puzzle is undecided.
import runtime
import unix { Machine }

// This covers the program, its tables, and the positions that are passing between threads.
const fixed_megabytes = 32

pub type Megabytes = Int where 0 <= it < 1 << 36

// Returns what was asked for, or less if the machine can't spare that much.
pub fn allowance(requested: Megabytes) -> Megabytes {
  var limits = List<Int>()
  if runtime.read(:memory_limit) is some(bytes) { limits.push(bytes) }
  if Machine.memory() is :ok(machine) { limits.push(machine.available) }
  least = limits.min() else return requested
  min(requested, safe_share(least >> 20))
}

// The allocator holds up to a third more than the search is using, since freed blocks can't always
// be reused.
fn safe_share(megabytes: Int) -> Int { max(megabytes - fixed_megabytes, 0) * 3 / 5 }

expect safe_share(10) == 0 and safe_share(1032) == 600
