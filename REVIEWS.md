# Reviews

## 2027-01-09, of 2d7c999

### What I tried
On the built server, unless it says "scene":
- Odd, cut-off, overlong and pipelined lines, half-closed connections, strangers, repeats, and pieces
  streamed for over two minutes.
- Three runs of ten senders who pause, hang up and are cancelled at random while `HOLD` changes, two of
  them with some 20 kills and shutdowns each. In 42,000 visits, no offset was wrong, no held piece was
  lost and the area was never overfull, and all 10,000 finished videos had the right bytes.
- 10,000 senders at once, slow/largest.py, and a trim of 32,000 uploads under a 128 MB memory limit.
- Each signal that stops it, two servers on one folder, a folder behind a link, and data files that are
  cut short or missing, for which it exits with 4. Disk faults and jumps of the clock, in scenes.

### Bugs, worst first
**1. An `OPEN` that's cut off, or that gets `ERR down`, can cost a sender the holding time that they
were promised.** It takes a `HOLD` that has shortened the time since the promise.
- Input, with `--capacity 524288000` and a holding time of 900 s. A and B are uploads of 524288000 bytes.
  1. A opens, is told 900, sends six pieces and pauses.
  2. `HOLD 0`. C, of 7,990 pieces, sends all but one and pauses. B's `OPEN` rightly gets `ERR full`.
  3. A sends `OPEN` again, which needs a long trim of C. Kill the server 50 ms later, before it replies.
  4. Restart it with `--hold 15m`, and send B's `OPEN`.
- Right: `ERR full`, and A keeps 393216 bytes until 900 s after the pause. That's the only time that A was
  ever told. SPEC.md never trims inside a promised holding time, and rule 1 in NOTES.md says so "even
  across a shutdown" and "however the holding time is changed". NOTES.md also holds a sender for the
  time "that their latest `OPEN` gave", and the second one gave none.
- Seen: B was let in, and A had 0 bytes, under 5 s after the pause. In scenes, with 1,000 pieces and a
  slow disk, the same followed a SIGTERM, a power failure, and a disk fault that gave A `ERR down` with
  no restart. Without step 3, A kept all six pieces. The proved rule allows this, since it lets go of a
  promise as soon as its sender returns.

**2. The files can outgrow what README.md says to allow for them,** by a little, under heavy traffic.
- Input: `--capacity 402653184 --hold 0s`. For 70 s, twelve senders each keep creating a 2 MiB upload,
  sending all but its last piece and pausing, at some 130 MB/s in all. Add up the data folder's blocks
  five times a second.
- Right: at most three times the area plus 350 MB, which is 1,486 MiB. An operator sizes the disk by that.
- Seen: a peak of 1,592 MiB, and 1,468 in a second run. An area of 512 MiB reached 1,900 against 1,870,
  and one of 256 MiB reached 1,111 against 1,102. It stayed within the bound at rest, and in every run
  with four senders. I didn't try a disk of just that size.

**3. Many holding times slow a large `OPEN` some 50 times more than README.md says.**
- Input: an area of 2 GiB plus 10,000 pieces. A 2 GiB upload sends all but one piece and pauses, with no
  holding time. 10,000 one-piece uploads each open and pause after a different `HOLD`. A finished upload
  fills the rest of the area. Then `OPEN` an upload of 2147418112 bytes.
- Right: "some 2 ms longer for every 100 different holding times", so 0.2 s more than the 1.4 s that it
  takes with two holding times.
- Seen: 10.8 s. With 1,000 holding times it took 2.4 s. The figure does hold for a one-piece `OPEN`.

**4. An overlong line from a cancelled sender gets `ERR syntax`.** This does little harm.
- Input: a sender opens, the site cancels the upload, and the sender sends a line of 2,000 `x`.
- Right: `ERR cancelled`, which NOTES.md gives "in place of any other refusal". A single `x` gets that.
- Seen: `ERR syntax`.

### Gaps for the owner to decide
I saw each of these. All but the last two are in README.md or NOTES.md, and look deliberate.
- **One damaged piece can stop every `OPEN` that needs room.** Without a backup, the only cure loses all
  unfinished uploads (test/damaged.py).
- **A sender who sends nothing can wipe out the others.** An `OPEN` and a `PAUSE` of an upload as large as
  the area took all that another had stored.
- **One ticket can keep its room forever.** By opening and pausing within each holding time, it kept
  nine pieces of ten, and another sender got `ERR full` every time.
- **One ticket can skew the estimates and the trials.** 500 empty visits raised its group's chance in
  `ODDS` from 61% to 100%, and added 295 MB to `saved`.
- **A sender who keeps getting `ERR full` is forgotten as idle.** One who tried daily got `ERR unknown`
  after seven days (scene).
- **A clock that's briefly wrong forgets uploads for good.** After 15 s at 200 hours ahead, an upload
  that had only just paused got `ERR unknown` (scene).
- **A restart that fails starts the holding times.** After one that exited with 2, a sender whom the
  shutdown had cut off was trimmed at the next start, with no chance to return.
- **A shorter `HOLD` frees nothing of those who are connected,** though the ticket asks for it. This is
  the open question in NOTES.md.
- **With ordinary concurrent traffic, `real` drifts from the trial of the only policy ever used.** Rule 9
  allows it. `lost` differed by 0.01% with uploads under 1 MiB, and by 0.25% with larger ones and restarts.
- **A start that can't listen still trims.** With `--capacity 1024` by mistake and the port in use, it
  emptied an away upload and then exited with 1.
- **Nothing checks that a returning sender has the same video.** Another file of the same size is joined
  to the first one's pieces, and gets `DONE`.
