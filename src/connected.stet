// The attempts whose connections are open. It isn't saved, since no connection outlives the
// process.
import ./upload { AttemptId }

pub shared port Connected = Register { join, leave, has }

pub type Register { attempts: Set<AttemptId> = Set() }

pub fn Register.new() -> Register { Register {} }

fn Register.join(edit self, attempt: AttemptId) { @attempts.add(attempt) }

fn Register.leave(edit self, attempt: AttemptId) { @attempts.swap_remove(attempt) }

fn Register.has(self, attempt: AttemptId) -> Bool { @attempts.has(attempt) }
