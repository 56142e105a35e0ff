// The attempts whose connections are open. It isn't saved, since no connection outlives the
// process.
import ./ticket { UploadId }
import ./upload { AttemptId }

// A connection that was taken over stays until it times out, so a sender on a bad network may have
// a few. Without a limit, one ticket could take every connection that the server has.
const max_per_upload = 8

pub shared port Connected = Register { join, leave, has }

pub type Register { attempts: Map<UploadId, Set<AttemptId>> = Map() }

pub fn Register.new() -> Register { Register {} }

// Returns false if the upload already has as many connections as it may.
fn Register.join(edit self, id: UploadId, attempt: AttemptId) -> Bool {
  edit open = @attempts.get_or_insert(id, Set())
  open.size < max_per_upload and open.add(attempt)
}

fn Register.leave(edit self, id: UploadId, attempt: AttemptId) {
  edit open = @attempts.get(id) else return
  open.swap_remove(attempt)
  if open.is_empty() { @attempts.swap_remove(id) }
}

fn Register.has(self, id: UploadId, attempt: AttemptId) -> Bool {
  @attempts.get(id) is some(open) and open.has(attempt)
}

test "nothing is kept of an upload that has no connections, such as a stranger's guess" {
  var register = Register()
  expect register.join("guess", "first")
  register.leave("guess", "first")
  expect register.attempts.is_empty()
}
