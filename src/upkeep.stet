// The work that no client asks for.
import tasks
import server/listener
import ./connected { Connected }
import ./sender
import ./storage { database }

const pause_between_rounds = 10s

// Call this before listening. The attempts that a crash or a shutdown cut off still have their
// reservations.
pub fn end_interrupted_attempts() {
  // `change` has logged any failure, and `run` then finds that these attempts have no connection.
  storage.change_even_if_full((state, tx) => state.cut_off_all_attempts(tx.now)) catch _ {}
}

// Call this once the server listens, so that those senders can return.
pub fn start_holding_times() {
  if listener.is_stopping() or database.state().unstarted_holds().is_empty() { return }

  // `change` has logged any failure, and they stay held until `run` has tried again.
  storage.change_even_if_full((state, tx) => state.start_holds(tx.now)) catch _ {}
}

pub fn run() {
  while tasks.sleep(pause_between_rounds) is :woke {
    start_holding_times()
    end_abandoned_attempts()
    do_chores() catch _ {}  // `change` has logged any failure, and the next round tries again.
  }
}

// Ends the attempts whose connections closed while the disk was failing.
fn end_abandoned_attempts() {
  claim before sender.end_turn(of, ended) { last Connected.has(of, ended) returned false }

  for (id, attempt) in database.state().attempts() {
    if not Connected.has(id, attempt) { sender.end_turn(id, attempt) }
  }
}

fn do_chores() {
  while database.state().next_chore(Clock.now()) is not none {
    did_one = storage.change_even_if_full((state, tx) => state.do_chore(tx.now))
    if not did_one { return }
  }
}
