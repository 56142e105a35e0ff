// Reads and changes the saved State. A failure of the disk is logged, and becomes `:down`.
import error
import server/rules
import server/saved_state
import server/store
import ./rejection { Rejection }
import ./state { State }
import ./ticket { UploadId }

pub const database = saved_state.Database<State>.new()

// Returns once the edits are on disk. If `apply` fails, they're discarded.
pub inline fn change<T: Copy + Owned>(apply: saved_state.Edit<State, T, Rejection>) -> T {
  database.change(rules.no_caller(), apply) catch error.Error(failure) {
    Log.line("can't save a change: {failure}")
    fail Rejection.down
  }
}

// Pieces are on disk, so they can't be read from `database.state()` directly.
pub fn read_piece(id: UploadId, offset: Int) -> List<u8> {
  store.read_state(
    database.state(),
    state => state.read_piece(id, offset),
  ) catch error.Error(failure) {
    Log.line("can't read a piece: {failure}")
    fail Rejection.down
  }
}
