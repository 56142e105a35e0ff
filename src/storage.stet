// Reads and changes the saved State. A disk fault or a lack of memory is logged, and is `:down`.
import error
import tasks
import server/rules
import server/saved_state
import server/store
import ./rejection { Rejection }
import ./state { State }
import ./ticket { UploadId }

pub const database = saved_state.Database<State>.new()

// Returns once the edits are on disk. If `apply` fails, they're discarded. CREATE, OPEN and PUT use
// this, since they take on more data, and the store should refuse that when it's short of disk or
// memory.
pub inline fn change<T: Copy + Owned>(apply: saved_state.Edit<State, T, Rejection>) -> T {
  // A piece that can't be read stops the change's task, so the change gets one of its own.
  tasks.isolated(() => database.change(rules.no_caller(), apply)) catch failure {
    match failure {
      Rejection(reason) => fail reason
      error.Error(cause) => Log.line("can't save a change: {cause}")
      tasks.StopReport(cause) => Log.line("can't save a change: {cause}")
    }

    fail Rejection.down
  }
}

// As `change`, but it may use the small reserve that the store keeps for when it's full. This is
// for every other change. They add next to nothing, and a full server can't do without them: they
// end attempts, free room, let it start, and let an operator steer it.
pub inline fn change_even_if_full<T: Copy + Owned>(
  apply: saved_state.Edit<State, T, Rejection>,
) -> T {
  change((state, tx) => {
    tx.allow_when_full()
    apply(edit state, edit tx)
  })
}

// Pieces are on disk, so they can't be read from `database.state()` directly.
pub fn read_piece(id: UploadId, offset: Int) -> List<u8> {
  store.read_state(
    database.state(),
    state => state.read_piece(id, offset),
  ) catch error.Error(failure) {
    Log.line("can't read a piece: {failure}")
    fail Rejection.down
  }
}
