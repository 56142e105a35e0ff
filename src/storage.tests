import system { FakeDisk }
import server/saved_state_disk
import ./bare
import ./upload { piece_size }

with Fs, Disk, FileInfo, FileControl = FakeDisk.new()

fn send_piece(id: Str) {
  change((state, tx) => bare.add_pieces(edit state, id, 1, tx.now))
}

fn fill_area() {
  change((state, _) => state.resize(7 * piece_size))
  for id in ["bad-away", "bad-active", "bad-finished", "good"] {
    change((state, tx) => bare.arrive(edit state, id, 0, of: 2, tx.now))
    send_piece(id)
    if id == "bad-away" { change((state, tx) => bare.hang_up(edit state, id, tx.now)) }
  }

  send_piece("bad-finished")
}

type Use = reading | adding | trimming | clearing

test "whatever needs a piece that can't be read is rejected, and the task goes on" {
  with saved_state.Store = saved_state_disk.open_in(database, "data") { fill_area() }

  var opened = saved_state_disk.open_in(database, "data")
  opened.fail_reads("bad")
  with saved_state.Store = edit opened {
    match each(Use.all) {
      :reading => expect read_piece("bad-finished", 0) fails :down
      :adding => expect send_piece("bad-active") fails :down
      :trimming => {
        change((state, _) => state.resize(8 * piece_size))
        expect change((state, tx) => bare.arrive(edit state, "new", 0, of: 2, tx.now)) fails :down
      }
      :clearing => {
        change((state, tx) => state.release("bad-finished", tx.now))
        expect change((state, tx) => state.do_chore(tx.now)) fails :down
      }
    }

    send_piece("good")
    expect read_piece("good", piece_size).size == piece_size
  }
}
