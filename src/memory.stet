// Decides how much memory the search may fill. The search has to run out before the process does,
// so that it's still there to say that the puzzle is undecided.
import runtime
import unix { Machine }

// This covers the program, the puzzle's file, its tables, the shortcut, and the positions that are
// passing between threads.
const fixed_megabytes = 32

// A puzzle seldom needs one kilobyte. Splitting a file into lines can take 40 times its size.
pub const max_file_kilobytes = 256

pub type Megabytes = Int where 0 <= it < 1 << 36

// Returns what was asked for, or less if the process's limit doesn't allow that much.
pub fn within_limit(requested: Megabytes) -> Megabytes {
  limit = runtime.read(:memory_limit) else return requested
  min(requested, safe_share(limit >> 20))
}

// The same for what the machine can spare just now. Asking takes as long as solving most puzzles.
pub fn within_machine(requested: Megabytes) -> Megabytes {
  :ok(machine) = Machine.memory() else return requested
  min(requested, safe_share(machine.available >> 20))
}

// The allocator holds up to half as much again as the search is using, since freed blocks can't
// always be reused.
fn safe_share(megabytes: Int) -> Int { max(megabytes - fixed_megabytes, 0) * 3 / 5 }

expect safe_share(10) == 0 and safe_share(1032) == 600
