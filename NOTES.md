# Notes

## Open questions
None.

## Rules that must always hold
1. Unless the site cancels my upload, it loses nothing while I'm sending it, or during the holding
   time that I was promised, even across a shutdown, whatever policy is chosen or switched to, and
   however the holding time is changed.
2. When I come back, the server really holds every byte before the place where it tells me to
   continue.
3. Stored and reserved bytes together never exceed the holding area.
4. A piece that the server confirmed survives a crash, and the site gets exactly the bytes that I
   sent.
5. Trimming never costs me my upload: I can still resume it, unless the site cancels it. Once I've
   been told `DONE`, no cancel takes it, and it's kept whole until the site releases it.
6. Nobody is trimmed needlessly: no more pieces go than the room that's needed, and the least
   promising go first, as the chosen policy ranks them.
7. Once a cancel is confirmed, that upload never takes room again, even after a crash. A cancel
   touches only the upload that it names.
8. A trial never changes what's really stored, or who is let in.
9. If my server has always had one policy, that policy's trial shows exactly the real figures, unless
   something changes in the middle of a removal that takes several steps.
10. Only a caller with a token can see or change the holding time by `HOLD`.
11. Changing the holding time trims nobody, cuts nobody off, and changes no figure.
12. The trials and the baseline go by the same holding times as the real server.
13. I keep the holding time that I was promised, even if my return fails or is cut off.
14. Every sender who's away counts in the estimates, however recently they left.
15. If a stop cuts me off, my holding time starts only once I can connect again.

## Other rules
- Only a caller with a token creates or cancels an upload. The site and the operators use the same
  kind of token, with the same rights.
- An upload has 1 byte to 2 GiB, and no more than the holding area. The server remembers 1,000,000
  uploads at most.
- All that an upload still lacks is reserved for as long as its sender is connected, so others may be
  trimmed for a sender who then sends nothing. A ticket's holder can keep that room by reopening,
  until the site cancels the upload.
- A finished upload stays in the holding area until the site releases it, however long that takes.
- An unfinished upload can be resumed for seven days after its sender last left, even if all of its
  pieces were trimmed. Downtime and jumps of the clock count toward those days.
- An upload that's never opened is forgotten after seven days. So is a released one, and until then
  its sender is told `DONE`.
- A second `OPEN` of a ticket takes over, and the older connection gets `ERR ended`. That counts as
  an attempt, but not as a return. While eight of a ticket's connections are still open, another
  gets `ERR busy`.
- A connection is closed after 60 s of silence, or if one request takes over two minutes to arrive.
- If a disk fault hides that a sender has left, their upload stays `active` until some 10 s after the
  disk recovers.
- The holding time starts when the server sees the sender leave. It's the one that was in force as
  they left, or the one that their latest `OPEN` gave if that's longer. Once it has started it goes by
  the machine's clock, even while the server is down. A shorter `HOLD` never takes back a promise.
- An `OPEN` replaces an earlier holding time only once a `PUT` or a `PAUSE` on that connection is saved,
  even if the reply is then lost or is `ERR down`. If the visit ends before that, its sender is held
  until the earlier time or the visit's own runs out, whichever is later. After a takeover, the earlier
  time is what they'd have had by hanging up just then.
- An upload isn't forgotten while it's held, as it can be after seven days if the clock was set back.
- For a sender whom a crash or a shutdown cuts off, it starts when the server next listens, and so do
  their seven days. Until then no start trims them, unless their time is 0 and no earlier one is still
  running. Once a shutdown has begun, only `PAUSE` and hanging up count as leaving.
- That the server has listened is saved just after it says so. If a disk fault or a kill prevents that,
  those senders stay held, and their time starts within some 10 s of a working disk or at the next start.
- `HOLD` doesn't affect a sender whose connection has closed, even if their upload is still `active`.
- An `OPEN` that waits for room gives the holding time that's in force once it has the room. Until
  then its sender has been promised nothing new.
- A sender who couldn't fit even after all allowed trimming gets `ERR full`, and nobody is trimmed.
  That renews neither the holding time nor the seven days, and isn't counted as a return, or senders
  who kept trying could hold each other out forever.
- Over 8 MiB is trimmed in several steps. From the first one, the upload is `active` and the room is
  owed to it, so a later sender is let in only if both can fit. If a crash, a shutdown, a disk fault
  or a cancel cuts the steps short, or the clock is set back so that others are held again, what was
  trimmed stays so.
- Room comes first from released and cancelled uploads whose pieces are still being removed, and
  then from any whose seven days are over.
- Every return counts in the estimates, in `REPORT` and in `TRIALS`, even one that sends nothing, and
  it counts before anyone is trimmed for it, really or in a trial.
- If the clock is set back to before a sender left, they count in the first band of idle time.
- Restarting with a smaller `--capacity` trims to fit. If what's protected doesn't fit, the server
  exits with 2.
- While an unfinished upload is larger than the area, its `OPEN` gets `ERR size` and changes nothing.
  It's trimmed and forgotten like any other, and can be resumed if the area grows again.
- The site can cancel an upload that's unopened, active or away, held or not. It's forgotten seven
  days after the first `CANCEL`, and a repeated one gets `OK` and counts nothing again.
- After a cancel, each connection of that ticket gets `ERR cancelled` for its next request or for an
  `OPEN` that's still waiting, in place of any other refusal, and is closed.
- A cancel isn't a trim. It frees the upload's room under the baseline too, and adds to neither
  side's figures. A sender who was away counts in the estimates, once, as one who never returned.
  Other cancels leave the estimates alone.
- The baseline drops whole uploads, the longest idle first, and keeps the same promises to active and
  held uploads.
- History and `REPORT` cover all time, and old returns count as much as new ones. `TRIALS reset`
  zeroes only the figures in `TRIALS`. A figure in either stops growing at 2^56.
- A policy only sets the order of trimming. A switch trims nobody, and changes no figure and no
  trial. Every later trim goes by it, including the rest of a long trim and the trim at a restart.
- Under `soon`, a band's figure is the highest chance of returning per hour, from its start to its
  own end or a later band's, but never above an earlier band's figure. After seven days it's 0.
- The trials share the real area, promises and history. When a sender leaves, each holds all the
  pieces up to where they left, even those that it had trimmed before.
- When a sender is admitted or the area is lowered, each trial at once trims the fewest pieces that
  make it fit, whether or not the server has to. `ERR full` and takeovers score nothing.
- If the clock is set back so that a trial can't fit, it trims all that it may, and the rest at a
  later admission.
- A cancel, a release and forgetting free the upload's room in every trial, and add to no figure.
  While an expired upload's pieces are being cleared, no trial holds more of it than the server does.
- Data from before the trials opens with `odds`, with `TRIALS` at 0, and with each trial holding
  what's really stored. The baseline goes on as it was.
- A wrong `POLICY`, `TRIALS` or `HOLD` line closes the connection, as any `ERR syntax` does.
