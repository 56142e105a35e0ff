import system { FakeDisk }
import server/saved_state_disk
import ./admission
import ./upload { piece_size }

with Fs, Disk, FileInfo, FileControl = FakeDisk.new()

// Creates an upload of two pieces, and lets its sender in.
fn begin(edit state: State, id: UploadId, now: Moment) {
  state.create(id, 2 * piece_size, now)
  admission.admit(edit state, id, "only", 0s, now)
  _ = admission.proceed(edit state, id, "only", now)
}

fn send(edit state: State, id: UploadId, now: Moment) {
  offset = state.upload(id).stored()
  _ = state.add_piece(id, "only", offset, "x".repeat(piece_size), now)
}

fn fill_area() {
  change((state, _) => state.resize(7 * piece_size))
  for id in ["bad-away", "bad-active", "bad-finished", "good"] {
    change((state, tx) => begin(edit state, id, tx.now))
    change((state, tx) => send(edit state, id, tx.now))
    if id == "bad-away" { change((state, tx) => state.end_attempt(id, "only", tx.now)) }
  }

  change((state, tx) => send(edit state, "bad-finished", tx.now))
}

type Use = reading | adding | trimming | clearing

test "whatever needs a piece that can't be read is rejected, and the task goes on" {
  with saved_state.Store = saved_state_disk.open_in(database, "data") { fill_area() }

  var opened = saved_state_disk.open_in(database, "data")
  opened.fail_reads("bad")
  with saved_state.Store = edit opened {
    match each(Use.all) {
      :reading => expect read_piece("bad-finished", 0) fails :down
      :adding => expect change((state, tx) => send(edit state, "bad-active", tx.now)) fails :down
      :trimming => {
        change((state, _) => state.resize(8 * piece_size))
        expect change((state, tx) => begin(edit state, "new", tx.now)) fails :down
      }
      :clearing => {
        change((state, tx) => state.release("bad-finished", tx.now))
        expect change((state, tx) => state.do_chore(tx.now)) fails :down
      }
    }

    change((state, tx) => send(edit state, "good", tx.now))
    expect read_piece("good", piece_size).size == piece_size
  }
}
