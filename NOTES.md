# Notes

## Open questions
None.

## Rules that must always hold
1. Unless the site cancels my upload, it loses nothing while I'm sending it, or during the holding
   time that I was promised. That's so whatever the policy, however the holding time is changed, and
   even if my return fails or is cut off. If a stop cuts me off, that time starts only once I can
   connect again.
2. When I come back, the server really holds every byte before the place where it tells me to
   continue.
3. Stored and reserved bytes together never exceed the holding area.
4. A piece that the server confirmed survives a crash, and the site gets exactly the bytes that I
   sent.
5. Trimming never costs me my upload: I can still resume it, unless the site cancels it. Once I've
   been told `DONE`, no cancel takes it, and it's kept whole until the site releases it.
6. Nobody is trimmed needlessly: no more pieces go than the room that's needed, and the least
   promising go first, as the chosen policy ranks them.
7. Once a cancel is confirmed, that upload never takes room again, even after a crash. A cancel
   touches only the upload that it names.
8. The trials and the baseline go by the real holding times, and never change what's really stored
   or who is let in. If my server has always had one policy, that policy's trial shows exactly the
   real figures, unless something changes in the middle of a removal that takes several steps.
9. Only a caller with a token can see or change the holding time by `HOLD`. Changing it trims nobody,
   cuts nobody off, and changes no figure.
10. Every sender who's away counts in the estimates, however recently they left.

## Other rules

### Connections
- A second `OPEN` of a ticket takes over, and the older connection gets `ERR ended`. That counts as
  an attempt, but not as a return. While eight of a ticket's connections are open, another gets
  `ERR busy`.
- A connection is closed after 60 s of silence, or if one request takes over two minutes to arrive.
- A line may end in a carriage return and a line feed, and may have extra spaces around its words.
  Their case matters.
- After a cancel, each connection of that ticket gets `ERR cancelled` for its next request, or for an
  `OPEN` that's still waiting, in place of any other refusal. A line of over 1,024 bytes still gets
  `ERR syntax`.

### The holding time
- It starts once the server has saved that the sender left or, if a stop cut them off, that it's
  listening again, which it saves just after it says so. If a disk fault or a kill prevents either,
  they stay safe, and it starts within some 10 s of a working disk or at the next start. From then on
  it goes by the machine's clock, even while the server is down.
- Once a shutdown has begun, only `PAUSE` and hanging up count as leaving. Until the server listens
  again, no start trims whoever else was connected, unless their time is 0 and no earlier one is still
  running.
- `HOLD` reaches a sender who is waiting for room, whose `OPEN` gives the time in force once it has the
  room, and has promised nothing new until then. It doesn't reach one whose connection has closed, even
  if their upload is still `active`.
- A `PUT` or a `PAUSE` replaces an earlier time once it's saved, even if its reply is then lost or is
  `ERR down`. After a takeover, the earlier time is what they'd have had by hanging up just then.

### Room
- A sender who couldn't fit even after all allowed trimming gets `ERR full`, and nobody is trimmed.
  That renews neither the holding time nor the seven days, and isn't counted as a return, or senders
  who kept trying could hold each other out forever. `ERR size` changes nothing either, and that upload
  can be resumed if the area grows again.
- Room comes first from released and cancelled uploads whose pieces are still being removed, and
  then from any whose seven days are over.
- Over 8 MiB is trimmed in several steps, each by the policy then in force. From the first one, the
  upload is `active` and the room is owed to it, so a later sender is let in only if both can fit. If a
  stop, a disk fault or a cancel cuts the steps short, or the clock is set back so that others are held
  again, what was trimmed stays so.

### Forgetting
- An upload that isn't active or waiting for the site is forgotten after seven days. They start when
  it's created, when its holding time starts, when it's released (its sender is told `DONE` until
  they're over), and at its first `CANCEL`. A repeated `CANCEL` gets `OK` and counts nothing again.
- Downtime counts toward those days. But an upload isn't forgotten while its holding time is yet to
  start, or while it's held, as it can be after seven days if the clock was set back.

### Estimates and figures
- Every return counts in the estimates, in `REPORT` and in `TRIALS`, even one that sends nothing, and
  it counts before anyone is trimmed for it, really or in a trial.
- A cancel only counts in the estimates if the sender was away, and then once, as one who never
  returned. If the clock is set back to before a sender left, they count in the first band of idle time.
- History and `REPORT` cover all time, and old returns count as much as new ones. A figure in `REPORT`
  or `TRIALS` stops growing at 2^56.
- Under `soon`, a band's figure is the highest chance of returning per hour, from its start to its
  own end or a later band's, but never above an earlier band's figure. After seven days it's 0.
- The trials share the real history. When a sender leaves, each holds all the pieces up to where they
  left, even those that it had trimmed before. In data from before the trials, each starts with what's
  really stored and with its figures at 0.
- When a sender is admitted or the area is lowered, each trial at once trims the fewest pieces that
  make it fit, whether or not the server has to. `ERR full` and takeovers score nothing. If the clock
  is set back so that a trial can't fit, it trims all that it may, and the rest at a later admission.
- A cancel, a release and forgetting free the upload's room in every trial and under the baseline, and
  add to no figure. While an expired upload's pieces are being cleared, no trial holds more of it than
  the server does.
