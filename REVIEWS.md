# Reviews
Of the bugs below, the first review's 3 and 4 are still open. The others have been fixed, and so have
the gaps about a restart that fails and about memory. The open question about `HOLD` is settled.

## 2027-01-09, of 2d7c999

### What I tried
On the built server, unless it says "scene":
- Odd, cut-off, overlong and pipelined lines, half-closed connections, strangers, repeats, and pieces
  streamed for over two minutes.
- Three runs of ten senders who pause, hang up and are cancelled at random while `HOLD` changes, two of
  them with some 20 kills and shutdowns each. In 42,000 visits, no offset was wrong, no held piece was
  lost and the area was never overfull, and all 10,000 finished videos had the right bytes.
- 10,000 senders at once, slow/largest.py, and a trim of 32,000 uploads under a 128 MB memory limit.
- Each signal that stops it, two servers on one folder, a folder behind a link, and data files that are
  cut short or missing, for which it exits with 4. Disk faults and jumps of the clock, in scenes.

### Bugs, worst first
**1. An `OPEN` that's cut off, or that gets `ERR down`, can cost a sender the holding time that they
were promised.** It takes a `HOLD` that has shortened the time since the promise.
- Input, with `--capacity 524288000` and a holding time of 900 s. A and B are uploads of 524288000 bytes.
  1. A opens, is told 900, sends six pieces and pauses.
  2. `HOLD 0`. C, of 7,990 pieces, sends all but one and pauses. B's `OPEN` rightly gets `ERR full`.
  3. A sends `OPEN` again, which needs a long trim of C. Kill the server 50 ms later, before it replies.
  4. Restart it with `--hold 15m`, and send B's `OPEN`.
- Right: `ERR full`, and A keeps 393216 bytes until 900 s after the pause. That's the only time that A was
  ever told. SPEC.md never trims inside a promised holding time, and rule 1 in NOTES.md says so "even
  across a shutdown" and "however the holding time is changed". NOTES.md also holds a sender for the
  time "that their latest `OPEN` gave", and the second one gave none.
- Seen: B was let in, and A had 0 bytes, under 5 s after the pause. In scenes, with 1,000 pieces and a
  slow disk, the same followed a SIGTERM, a power failure, and a disk fault that gave A `ERR down` with
  no restart. Without step 3, A kept all six pieces. The proved rule allows this, since it lets go of a
  promise as soon as its sender returns.

**2. The files can outgrow what README.md says to allow for them,** by a little, under heavy traffic.
- Input: `--capacity 402653184 --hold 0s`. For 70 s, twelve senders each keep creating a 2 MiB upload,
  sending all but its last piece and pausing, at some 130 MB/s in all. Add up the data folder's blocks
  five times a second.
- Right: at most three times the area plus 350 MB, which is 1,486 MiB. An operator sizes the disk by that.
- Seen: a peak of 1,592 MiB, and 1,468 in a second run. An area of 512 MiB reached 1,900 against 1,870,
  and one of 256 MiB reached 1,111 against 1,102. It stayed within the bound at rest, and in every run
  with four senders. I didn't try a disk of just that size.

**3. Many holding times slow a large `OPEN` some 50 times more than README.md says.**
- Input: an area of 2 GiB plus 10,000 pieces. A 2 GiB upload sends all but one piece and pauses, with no
  holding time. 10,000 one-piece uploads each open and pause after a different `HOLD`. A finished upload
  fills the rest of the area. Then `OPEN` an upload of 2147418112 bytes.
- Right: "some 2 ms longer for every 100 different holding times", so 0.2 s more than the 1.4 s that it
  takes with two holding times.
- Seen: 10.8 s. With 1,000 holding times it took 2.4 s. The figure does hold for a one-piece `OPEN`.

**4. An overlong line from a cancelled sender gets `ERR syntax`.** This does little harm.
- Input: a sender opens, the site cancels the upload, and the sender sends a line of 2,000 `x`.
- Right: `ERR cancelled`, which NOTES.md gives "in place of any other refusal". A single `x` gets that.
- Seen: `ERR syntax`.

### Gaps for the owner to decide
I saw each of these. All but the last two are in README.md or NOTES.md, and look deliberate.
- **One damaged piece can stop every `OPEN` that needs room.** Without a backup, the only cure loses all
  unfinished uploads (test/damaged.py).
- **A sender who sends nothing can wipe out the others.** An `OPEN` and a `PAUSE` of an upload as large as
  the area took all that another had stored.
- **One ticket can keep its room forever.** By opening and pausing within each holding time, it kept
  nine pieces of ten, and another sender got `ERR full` every time.
- **One ticket can skew the estimates and the trials.** 500 empty visits raised its group's chance in
  `ODDS` from 61% to 100%, and added 295 MB to `saved`.
- **A sender who keeps getting `ERR full` is forgotten as idle.** One who tried daily got `ERR unknown`
  after seven days (scene).
- **A clock that's briefly wrong forgets uploads for good.** After 15 s at 200 hours ahead, an upload
  that had only just paused got `ERR unknown` (scene).
- **A restart that fails starts the holding times.** After one that exited with 2, a sender whom the
  shutdown had cut off was trimmed at the next start, with no chance to return.
- **A shorter `HOLD` frees nothing of those who are connected,** though the ticket asks for it. This is
  the open question in NOTES.md.
- **With ordinary concurrent traffic, `real` drifts from the trial of the only policy ever used.** Rule 9
  allows it. `lost` differed by 0.01% with uploads under 1 MiB, and by 0.25% with larger ones and restarts.
- **A start that can't listen still trims.** With `--capacity 1024` by mistake and the port in use, it
  emptied an away upload and then exited with 1.
- **Nothing checks that a returning sender has the same video.** Another file of the same size is joined
  to the first one's pieces, and gets `DONE`.

## 2027-01-09, a second review, of de53b3a
The code is the same as above, so those bugs and gaps are still open. I looked elsewhere.

### What I tried
On the built server, unless it says "scene". All of this went well, apart from what's listed below:
- `ODDS` through a new server's first two weeks, for a crowd whose habits are known (scene).
- Data from three earlier builds (before `CANCEL`, the trials and `HOLD`), after a kill and a shutdown.
- A million uploads whose senders are all away, and memory that runs out.
- A 2 GiB `OPEN` among 99,000 one-piece uploads that the policies rank differently, which took 4 s and
  held up other changes for 1.5 s. Restarts that trim 6 to 8 GiB.
- 100 flipped bits in the data files, each of which did no harm or made it exit with 4. Writes that
  really fail, the data folder moved or deleted while in use, and the process frozen for 65 s.
- 39,000 `READ`s racing with two `RELEASE`s of their video, a reader who stalls, a flood of wrong
  tickets, numbers near 2^63, and README.md's example.
- The ticket's slip in the baseline, in a scratch copy. Its check runs out of time again, as was asked.

### Bugs, worst first
**1. In a server's first week, `ODDS` is far too high, and `odds` can trim the likelier sender first.**
- Input (scene): a new server with `--capacity 6553600 --hold 0s`, and the same traffic throughout.
  Those who return do so after 2, 8, 18, 30, 60 and 100 hours in turn, finish, and are released.
  - Group X: ten senders an hour send one piece of five and pause. One in ten returns.
  - Group Y: one sender every two hours sends one piece of two and pauses. One in two returns.
  - After 144 hours, empty the area by opening and cancelling an upload of 100 pieces. Then a new X and
    a new Y each send their piece and pause, in that order, and an upload of 99 pieces is opened.
- Right: `ODDS` gives X well under Y, near 10% and 50%, and X's piece goes. By then 108 of 1,440 X and
  26 of 72 Y have returned. SPEC.md and rule 6 trim the least promising first, going by past returns.
- Seen: Y's piece went, and X kept theirs. The same happened after 165 hours, and the right piece went
  after 192 and 336. Nothing in `ODDS` or README.md warns of this. The `0m` column read:

  | Hours since the first start | 24 | 42 | 60 | 90 | 102 | 144 | 156 | 192 | 336 |
  |-|-|-|-|-|-|-|-|-|-|
  | X, truly 10% | 37% | 65% | 26% | 83% | 25% | 87% | 91% | 15% | 11% |
  | Y, truly 50% | 46% | 61% | 48% | 79% | 58% | 84% | 89% | 56% | 51% |

  At 144 hours, an X who had been idle for 96 hours was given 86%, where the truth is 2%.
- It shows within a minute on the built server too. 1,000 X and 20 Y leave, and 100 X and 10 Y return at
  once. `ODDS` then gives X 100% and Y 99%.

**2. A restart that lowers `--capacity` uses up the holding time of those whom the shutdown cut off,
while they can't connect.** It matters with a short holding time or a large area, since that start took
1 to 3 s for each GiB that it trimmed.
- Input, with `--capacity 9663676416 --hold 2s`. A and B are uploads of 524288 bytes.
  1. Four 2 GiB uploads each send all but one piece and pause. Wait 3 s.
  2. A opens, is told 2, sends six pieces and stays connected. Send SIGTERM.
  3. Restart with `--capacity 655360 --hold 2s`. As soon as it says `listening`, send B's `OPEN`.
- Right: `ERR full`, and A keeps 393216 bytes for 2 s in which they can return. README.md says that "a
  shutdown leaves the senders whom it cuts off their whole holding time", and rule 1 holds "even across a
  shutdown". Without step 1, that's what happens. README.md and NOTES.md only say that the time starts
  "at the restart", so the owner could instead settle that this means before the server listens.
- Seen: the start took 10 s. B was let in at once, and A had 131072 bytes. In another run, with a 5 s
  holding time and a 14 s start among 99,000 uploads, A already had 0 bytes when it began to listen.

**3. The files outgrow README.md's figure with many uploads, even if no video is stored.** This is another
way to the earlier bug 2, and passes the figure by more.
- Input: `--capacity 1048576`. Create 1,000,000 uploads of 1,000 bytes. Forty clients open and pause each
  of them once, and once more after a restart. Add up the data folder's blocks five times a second.
- Right: at most three times the area plus 350 MB, which is 353 MiB.
- Seen: a peak of 372 MiB in the first round, and 409 in the second. At rest it took 277.

### Gaps for the owner to decide
I saw each of these. Only the second and the third are in NOTES.md.
- **Too little memory gives `ERR down`,** which README.md explains only as a disk fault, and it doesn't say
  how much memory to allow. A million away uploads with no pieces took some 260 MB.
  - With `STET_MEMORY=128M` and 99,000 one-piece uploads filling the area, every `OPEN` of 512 MiB or more
    got it, even after a restart, and some smaller ones did, down to 16 MiB. With 256M, 2 GiB got in.
  - With 64M, `CREATE` got it after 415,000 uploads. Cancelling them made things worse: most `CANCEL`s got
    it, and then so did a sender's `PUT`, until a restart.
- **The site can do nothing about `ERR too_many` but wait,** for up to seven days. Released and cancelled
  uploads count toward the million, and a `CANCEL` made no room for another.
- **Early cancels teach it that nobody returns later.** After 900 uploads were cancelled within a minute
  of their senders leaving, `ODDS` gave all twelve groups 0% from 15 minutes on. History is never reset.
- **A cancelled video's bytes stay in the data folder** after `CANCEL` says `OK`. They were there 12 s
  later. The store's guide says that it erases them within a day.
- **A token with a space in it, or one of 1,100 bytes, is accepted at startup and can never sign in.**
  Its `AUTH` gets `ERR syntax`.
