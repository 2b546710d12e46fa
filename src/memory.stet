// Decides how much memory the search may fill. The search has to run out before the process does,
// so that it's still there to say that the puzzle is undecided.
import runtime
import unix { Machine }

// This covers the program, the puzzle's file, its tables, the shortcut, and the positions that are
// passing between threads.
const fixed_megabytes = 32

// A puzzle seldom needs one kilobyte. Splitting a file into lines can take 40 times its size.
pub const max_file_kilobytes = 256

pub type Megabytes = Int where 0 <= it < 1 << 36

// How many bytes of positions a puzzle may keep: what --memory asked for, what the shortcut gets,
// and what the full search gets.
pub data Budget { requested: Size, shortcut: Size, search: Size }

// Allows what was asked for, or less if the process's limit doesn't allow that much.
pub fn within_limit(megabytes: Megabytes) -> Budget {
  claim result.requested == megabytes << 20
  claim result.search == result.shortcut <= result.requested

  allowed = match runtime.read(:memory_limit) {
    some(limit) => min(megabytes, safe_share(limit >> 20))
    none => megabytes
  }

  Budget { requested: megabytes << 20, shortcut: allowed << 20, search: allowed << 20 }
}

// Lowers the full search's part to what the machine can spare just now. Asking takes as long as
// solving most puzzles.
pub fn within_machine(budget: Budget) -> Budget {
  claim result == Budget { ..budget, search: result.search } and result.search <= budget.search

  :ok(machine) = Machine.memory() else return budget
  Budget { ..budget, search: min(budget.search >> 20, safe_share(machine.available >> 20)) << 20 }
}

// The allocator holds up to half as much again as the search is using, since freed blocks can't
// always be reused.
fn safe_share(megabytes: Int) -> Int { max(megabytes - fixed_megabytes, 0) * 3 / 5 }

expect safe_share(10) == 0 and safe_share(1032) == 600
