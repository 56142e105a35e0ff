// Reads and changes the saved State. A failure of the disk is logged, and becomes `:down`.
import error
import server/rules
import server/saved_state
import ./rejection { Rejection }
import ./state { State }

pub const database = saved_state.Database<State>.new()

// Returns once the edits are on disk. If `apply` fails, they're discarded.
pub inline fn change<T: Copy + Owned>(apply: saved_state.Edit<State, T, Rejection>) -> T {
  database.change(rules.no_caller(), apply) catch error.Error(failure) {
    Log.line("can't save a change: {failure}")
    fail Rejection.down
  }
}
