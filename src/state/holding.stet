// The holding time in force, and the times that are yet to start after a stop.
part of state

// One start of the server, and its `--hold`. Each has another id.
pub data Startup { id: Text, hold: HoldTime }

// This is saved together with the attempts that it changes, so that none can begin in between. It
// names its startup, so that the next one doesn't need a working disk to be rid of it.
data ChangedHold { startup_id: Text, hold: HoldTime }

pub fn State.hold_in_force(self, startup: Startup) -> HoldTime {
  if @changed_hold is some(changed) and changed.startup_id == startup.id {
    changed.hold
  } else {
    startup.hold
  }
}

// Puts it in force for new attempts, and for those under way whose senders aren't `gone`.
pub fn State.change_hold(edit self, startup: Startup, hold: HoldTime, gone: Set<AttemptId>) {
  claim @hold_in_force(startup) == hold

  // Nobody is trimmed or cut off, no figure changes, and nor does a promise or an away upload.
  claim identical(self, State { ..old self, uploads: @uploads, changed_hold: @changed_hold })
  claim @differs_only_in_holds(old self)

  @changed_hold = ChangedHold { startup_id: startup.id, hold }
  for (id, attempt) in @attempts() {
    if gone.has(attempt) { continue }
    var connected = @uploads.get(id) else panic("an attempt was just found in the table")
    connected.change_hold(hold)
    @save(id, connected)
  }
}

pub fn State.unstarted_holds(self) -> List<UploadId> {
  @uploads.all_with_key(it => it.cut_off, true).keys()
}

pub fn State.start_holds(edit self, now: Moment) {
  for id in @unstarted_holds() {
    invariant @counts_same_pieces(old self)

    var waiting = @uploads.get(id) else panic("it was just found in the table")
    waiting.start_hold(now)
    @save(id, waiting)
  }
}
