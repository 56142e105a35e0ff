# Which uploads will return

This is a TCP server that holds the unfinished video uploads of a classifieds site. People often give
up on an upload, and some come back hours later to finish it. The server keeps what they've sent in a
holding area of a fixed size. When that fills, it trims pieces off the uploads whose senders are least
likely to come back. A trimmed upload can still be resumed, and its sender is told exactly where.

The *site* creates each upload, gives its *ticket* to the sender, and collects the finished video. Each
connection that the sender makes is an *attempt*, during which the upload's missing bytes are reserved.
The upload is safe from trimming then, and for a *holding time* afterward. It can be resumed for seven
days, even if all of its pieces have been trimmed.

## Try it
Build the server with `stet build`. Then run these lines in bash, from this folder. They start it with a
holding area of 1 MiB and no holding time, and wait until it answers.

    export TOKEN=$(python3 -c 'import secrets; print(secrets.token_hex(16))')
    export TOKENS=site:$TOKEN
    tmp/main --listen 127.0.0.1:9000 --capacity 1048576 --hold 0s --data "$(mktemp -d)" &
    client="examples/client.py 127.0.0.1:9000"
    until $client FINISHED 2> /dev/null; do sleep 0.1; done

Ann sends ten pieces of a video and leaves. Bo's video needs some of her room, so she's trimmed. When
she returns, she continues from what's left, and the site gets her whole video. The comments show what
the client prints.

    head -c 800000 /dev/urandom > tmp/video
    read ok ann ann_ticket <<< "$($client CREATE 800000)"
    read ok bo bo_ticket <<< "$($client CREATE 800000)"
    $client send $ann_ticket tmp/video 10                # sent from 0 to 655360
    $client send $bo_ticket tmp/video                    # sent from 0 to 800000
    $client RELEASE $bo                                  # OK
    $client send $ann_ticket tmp/video                   # sent from 196608 to 800000
    $client fetch $ann | cmp - tmp/video && echo intact  # intact
    $client REPORT | grep lost                           # lost 458752 655360
    kill $!

The report's line says that Ann had to send 458,752 bytes again. A server that simply drops the oldest
upload would have cost her 655,360.

## How it chooses
The server groups senders by the quarter of the video that they reached, and by whether they've made
one, two or more attempts. For each group, it counts who came back within each of nine bands of idle
time, and who stayed away. A sender who's still away counts in their current band as half of one who
stayed away through it. A group with little history leans on the figures for all senders, and the first
week's figures are rough.

Pieces are taken from the end of the least promising upload, and the *policy* says which that is. Among
equals, the longest idle goes first. A policy only sets that order, and not who's safe, who's let in or
how many pieces go.

| Policy | It trims first |
|-|-|
| `odds`, the default | The upload whose sender has the lowest chance of ever returning. |
| `soon` | The upload with the fewest expected returns per hour. So it spares a sender who may be back within the hour over one who's likelier to return, but only after days. |
| `idle` | The upload that has been idle longest, whatever the history says. |

The server also runs every policy on paper, as a *trial*, beside a *baseline* that drops whole uploads,
the longest idle first. They have the real area, attempts and holding times, so an operator can see what
each would have cost.

## What's proved and what's only tested
These rules are proved of every change to the saved data, under every policy, provided that the
library's store does what it says. Times go by the machine's clock.
- Unless it's cancelled, an upload loses no piece while it's active, inside its holding time, waiting
  for a time above 0 to start after a stop, or finished and not yet released.
- Unless the upload is cancelled or finished, a promised holding time can only give way to a later
  attempt's promise, as that attempt adds a piece or ends. So no `HOLD` or `OPEN` cuts it short.
- Every piece that an upload is recorded as having is saved at its full length, and no other piece is.
  Only an active upload gains a piece, and a saved piece's bytes never change.
- Stored and reserved bytes together never exceed the holding area, and a sender who may send has all
  of their missing bytes reserved.
- A trim leaves less than one piece free, beyond what the senders who are being let in need. Nobody is
  trimmed while a released or a cancelled upload still takes up room. Clearing those, or an expired
  upload, isn't a trim.
- An upload is only forgotten after seven idle days. It keeps its size, and is only released once it's
  finished. A finished one is never cancelled or unfinished again, and a cancelled one stays cancelled.

These are proved of single steps inside the server. That each command takes the right steps, with the
upload and the numbers that were asked for, is only tested.
- The bytes that `PUT` saves came from a connection unchanged, and go at the given offset, for the
  upload's current attempt only. Reading a piece returns what's saved there, and opening an upload
  returns the offset up to which it's saved.
- A sender who leaves is held for the longer of the promised time and the one in force, or until an
  earlier time ends if that's later. Only adding a piece and pausing take the step that drops an earlier
  time. Startup ends an attempt without starting its holding time, which only the listener starts.
- Admitting a sender fails with `size` just when their upload is unfinished, isn't cancelled and is
  larger than the area. A refusal at that step changes nothing.
- `CANCEL` cancels only the upload that it names, and succeeds only once its last piece is removed.
- A trial's trimming changes no real upload or figure, no history, and not the policy. Switching the
  policy, resetting the trials' figures and changing the time in force each change nothing else.
- Only a connection whose token was accepted can create, read, release or cancel an upload, switch the
  policy, reset the trials or take the step that changes the holding time.

The rest is only tested.
- Tests check that requests are parsed and replies are worded correctly, so that a client is sent the
  offset and the bytes above. They check that an upload is active while its sender is connected, that
  `HOLD` reaches the right senders, and that a cut-off sender's time starts once the server listens.
- Who is let in, which uploads go first, and what the trials and the baseline score are compared with a
  plain model.
- Simulations try crashes, power failures, disk faults, jumps of the clock and races. Other tests cover
  the limits and timeouts, that idle uploads do get forgotten, and that no token, ticket or video
  reaches a stranger or the log.
- No policy has met real traffic. On one simulated crowd with strong habits, senders lose less than half
  as much under `odds` as under the baseline. On other crowds `odds` loses more.

`stet prove --thorough` checks the proofs, and `stet test --thorough --scripts` runs the tests, including
those in test/ that use the built server. The scripts in slow/ try the largest sizes, and are run by hand.

## Limits
- Nothing checks that a returning sender has the same video. Another file of the same size is joined to
  the first one's pieces, and gets `DONE`.
- A start that can't listen still trims to its `--capacity`, so check that number before you start it.
- A token with a space, or of over 1,019 bytes, can never sign in, although the server starts with it.
- A cancelled video's bytes stay in the files for a while after `CANCEL` says `OK`, which can be a day.
- A clock that's briefly far ahead makes the server forget uploads for good.
- One ticket can hold room, or have others trimmed, without sending anything, until the site cancels
  it. Empty attempts and early cancels skew the estimates, and the history is never reset.
- The server remembers a million uploads at most, including released and cancelled ones for seven days.
  After that `CREATE` gets `ERR too_many`, and all that the site can do is wait.

## Settings
| Setting | Meaning |
|-|-|
| `--listen HOST:PORT` | Where clients connect. There's no TLS, so put a proxy that has it in front. |
| `--capacity BYTES` | The holding area, in bytes of video. A start with a smaller one trims to fit, or exits with 2 if what's protected doesn't fit. |
| `--hold DURATION` | The holding time: 15m by default, and 24h at most. If a crash or a shutdown cuts a sender off, theirs starts when the server next listens. |
| `--data FOLDER` | Where everything is saved: `data` by default. Back it up before an upgrade, since the earlier build may refuse it afterward. |
| `STET_MEMORY` | The memory limit. `2G` is enough for the most uploads. |
| `TOKENS` | The site's and the operators' tokens, as `NAME:TOKEN,NAME:TOKEN`. All have the same rights. |

## The protocol
A request is a line of words, of 1,024 bytes at most, and a reply is a line too. A sender's connection
begins with `OPEN`, and ends after `DONE`, `PAUSE` or any error.

| A sender sends | The reply |
|-|-|
| `OPEN ticket` | `OK offset size piece_size hold_seconds`, or `DONE` if nothing is left to send |
| `PUT offset length`, and then the bytes | `OK next_offset` once the piece is on disk, or `DONE` for the last |
| `PAUSE` | `OK offset`. Hanging up ends the attempt too. |

Pieces go in order, and each is 65,536 bytes, apart from the last. Always continue from the offset that
`OPEN` gives, which may be before pieces that were confirmed earlier. `OPEN` gets `ERR size` while the
upload is larger than the holding area. Once the site has cancelled it, a request gets `ERR cancelled`,
unless its line is too long, which always gets `ERR syntax`.

| The site or an operator sends | The reply |
|-|-|
| `AUTH token`, first | `OK` |
| `CREATE size` | `OK id ticket`, for a size from 1 byte to 2 GiB that's no larger than the area. Keep the id, and give the ticket to the sender. |
| `STATUS id` | `OK phase stored size`. The phase is `unopened`, `active`, `away`, `finished`, `released` or `cancelled`. |
| `FINISHED` | `OK n`, and n lines of `id size`: the 1,000 that have waited longest, at most |
| `READ id offset` | `OK length`, and then the piece of a finished upload that begins there |
| `RELEASE id` | `OK` once a finished upload's room is free. Until then it stays, however long that takes. |
| `CANCEL id` | `OK` once an unfinished upload, held or not, is cancelled for good and its room is free. After `DONE` it gets `ERR finished` or `ERR released`. |
| `REPORT` | `OK n`, and n lines on the use of the area and on how the policy compares with the baseline |
| `ODDS` | `OK n`, and a table of each group's chance of returning, by idle time |
| `POLICY` or `POLICY name` | `OK name`, once any switch is saved. Every later trim goes by it, even at a restart. |
| `TRIALS` | `OK 6`, and six lines on what each policy would have cost |
| `TRIALS reset` | `OK` once the figures in `TRIALS` are all 0, and that's saved |
| `HOLD` or `HOLD seconds` | `OK seconds`, the holding time that's now in force, from 0 to 86400 |

An error is `ERR word`, and `ERR syntax` closes any connection. Try again later after `full` (no room
just now), `busy` (too many connections) or `down` (a disk fault or too little memory, so the request may
or may not have taken effect). src/rejection.stet explains the other words. If `down` persists, read the
log, and see "If memory is short" before "If a file is damaged".

## Choosing a policy
`TRIALS` shows each policy's trial between what really happened and the baseline, which is `oldest`. It
gives the bytes `discarded` for room, the bytes that returning senders found `saved` or `lost`, and the
returns that found any loss (`setbacks`).

    returns               1
    compared           real          odds          soon          idle        oldest
    discarded         65536         65536         65536         65536         65536
    saved             65536         65536        131072        131072        131072
    lost              65536         65536             0             0             0
    setbacks              1             1             0             0             0

1. Let the figures cover a week or more, since a trim only counts as `lost` once its sender returns.
2. Choose the policy with the least `lost`, or with the fewest `setbacks`. Don't go by `discarded`, since
   bytes that nobody comes back for cost nothing. If they're close, stay as you are.
3. Send `POLICY soon`, or whichever it is. That trims nobody, and changes no figure and no trial.
4. After a switch, or when habits change, send `TRIALS reset` to compare afresh. What the trials hold
   stays, and so do `REPORT` and `ODDS`.

A trial assumes that senders would have come and gone in the same way under any policy. Even the trial of
your only policy can drift a little from `real`, when others come or go in the middle of a long removal.

## Changing the holding time
Send `HOLD 3600` while a mobile network is down, or `HOLD 60` when held uploads fill the area. From then
on `OPEN` gives the new time, and whoever leaves is held for it. There are three exceptions.
- A sender who is already connected keeps the time that `OPEN` promised them, if that's longer.
- An upload whose sender has already left keeps the time that it had.
- A sender who opens it again keeps that earlier time until a `PUT` or a `PAUSE` succeeds. If the attempt
  ends first, they're held until both times have run out.

The change lasts until the server stops, and then it's `--hold` again. Those whom the stop cuts off still
get the time that was in force.

Keep to a few values if a script sets it. Each different time among the uploads that are away slows an
`OPEN` that needs room, the more so the larger it is, and other changes wait for it. One of 2 GiB took 6
to 9 s with one holding time, and 20 to 25 s with 10,000.

## Disk and memory
These figures are measured, with room to spare, and nothing enforces them. They go by the number of
uploads that the server remembers, which is the sum of the first six lines of `REPORT`.

**For the files, allow ten times the holding area, plus 1 GiB, plus 1 KiB for each upload.** Removed
pieces stay in the files until the store merges them, which lags under heavy traffic. With 100 senders
abandoning uploads as fast as they could, the files of a 1 GiB area reached 7.1 GiB. A million uploads
with no video took 0.4 GiB.

**For memory, allow 512 MiB, plus 1.5 KiB for each upload,** and 256 KiB for each connection beyond a few
hundred. That's `657M` for 99,000 uploads, and `2G` for a million. The server's limit is `STET_MEMORY`, or
else the container's or the machine's, and it stops adding data at three quarters of that.

## If memory is short
Large `OPEN`s get `ERR down` first, and then anything that adds data. With far too little, the server
exits as it starts. The log has one of these lines:

    can't save a change: "the work ran out of memory"
    can't save a change: memory is full, so nothing was saved
    task stopped: Memory: there isn't enough memory left …

Nothing is wrong with the data, so **don't start afresh,** and `CANCEL` doesn't help. Stop the server,
set `STET_MEMORY` as "Disk and memory" says, and see that the machine has that much. Then start it, and
send `HOLD` again if you had changed that. Every upload, ticket and figure is still there, though what was
trimmed for an `OPEN` that failed stays trimmed. If the log also says `damaged`, fix the memory first.

## If a file is damaged
The server can neither read nor remove a piece that's damaged on disk. Whatever needs that piece gets
`ERR down`, and a restart doesn't help. Once the piece is the next to be removed, that's every `OPEN` that
needs room, and once it's due to be cleared, other uploads aren't forgotten either. `CANCEL` and `RELEASE`
only put it first in line. The log has one of these lines, again after each restart:

    task stopped: Panic at … "the task gave up", with code damaged_row
    can't read a piece: saved rows can't be read because they're damaged
    store: 9734790582.table is damaged, so reads of some of its rows fail …

Don't delete that file, or the server exits with 4. Without a backup, start afresh like this:

1. If the disk has room, restart with a `--capacity` so large that no `OPEN` needs a trim, and give
   senders time to finish. This only buys time, since the store warns that its writes will stop.
2. Restart on a `--listen` address that only the site knows, so that nobody is told `DONE` after the
   next step. Don't lower `--capacity` yet, since a start that has to remove the piece fails.
3. Have the site `READ` and `RELEASE` all that `FINISHED` lists, until it lists nothing. A `RELEASE`
   may get `ERR down` even for an intact video, and still takes it off the list.
4. Stop the server, run `mv data data.damaged`, and start it with its usual settings.

The site has to ask again for each finished video whose `READ` got `ERR down`. Senders lose every
unfinished upload, and the old ids and tickets get `ERR unknown`, so the site has to `CREATE` new ones.
The figures and the history start from nothing, and the policy is `odds` again.
