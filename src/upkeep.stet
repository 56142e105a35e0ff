// The work that no client asks for.
import tasks
import server/listener
import ./attempts
import ./storage { database }

const pause_between_rounds = 10s

// Call this once the server listens, since the senders whom a stop cut off can then return.
pub fn start_holding_times() {
  if listener.is_stopping() or database.state().unstarted_holds().is_empty() { return }

  // Any failure has been logged, and they stay held until `run` has tried again.
  storage.change_even_if_full((state, tx) => state.start_holds(tx.now)) catch _ {}
}

pub fn run() {
  while tasks.sleep(pause_between_rounds) is :woke {
    start_holding_times()
    attempts.end_abandoned()
    do_chores() catch _ {}  // Any failure has been logged, and the next round tries again.
  }
}

fn do_chores() {
  while database.state().next_chore(Clock.now()) is not none {
    did_one = storage.change_even_if_full((state, tx) => state.do_chore(tx.now))
    if not did_one { return }
  }
}
