# Which uploads will return

A TCP server that holds the unfinished video uploads of a classifieds site. When its holding area
fills, it trims pieces off the uploads whose senders are least likely to come back, going by what
earlier senders did. A trimmed upload can still be resumed, and its sender is told exactly where. An
operator can choose among three policies for that, and see first what each would have cost.

## Running it
Build it with `stet build`, and start it with a holding area of 1 MiB and no holding time:

    export TOKEN=$(python3 -c 'import secrets; print(secrets.token_hex(16))')
    TOKENS=site:$TOKEN tmp/main --listen 127.0.0.1:9000 --capacity 1048576 --hold 0s &

Once it's listening, Ann sends ten pieces of a video and leaves. Bo's video needs some of her room.
She returns, and continues from what's left:

    client="examples/client.py 127.0.0.1:9000"
    head -c 800000 /dev/urandom > tmp/video
    read ok ann ann_ticket <<< "$($client CREATE 800000)"
    read ok bo bo_ticket <<< "$($client CREATE 800000)"
    $client send $ann_ticket tmp/video 10    # sent from 0 to 655360
    $client send $bo_ticket tmp/video        # sent from 0 to 800000
    $client RELEASE $bo                      # OK
    $client send $ann_ticket tmp/video       # sent from 196608 to 800000
    $client fetch $ann | cmp - tmp/video
    $client REPORT
    $client TRIALS

| Setting | Meaning |
|-|-|
| `--listen HOST:PORT` | Where clients connect. There's no TLS, so put a proxy that has it in front. |
| `--capacity BYTES` | The holding area. It counts video bytes, and the files take more (see "Disk and memory"). |
| `--hold DURATION` | How long an upload is safe after its sender leaves: 15m by default, and 24h at most. If a crash or a shutdown cuts the sender off, it starts when the server next listens. `HOLD` changes it until the server stops. |
| `--data FOLDER` | Where everything is saved: `data` by default. |
| `STET_MEMORY` | The memory limit, such as `2G`, which is enough for the most uploads (see "Disk and memory"). |
| `TOKENS` | The site's and the operators' tokens, as `NAME:TOKEN,NAME:TOKEN`. |

## Disk and memory
These figures go by the number of uploads that the server remembers, which is the sum of the first six
lines of `REPORT`. It includes released and cancelled ones for seven days, and is a million at most.

**For the files, allow ten times the holding area, plus 1 GiB, plus 1 KiB for each upload.** Trimmed
and released pieces stay in the files until the store merges them, which lags under heavy traffic. The
figure is measured, with room to spare, and nothing enforces it. These are the highest peaks seen, with no
holding time and the files looked at five times a second. Most are from four cores and a local disk:

| Area | Load | Peak | Allowed |
|-|-|-|-|
| 384 MiB | 12 senders each keep creating a 2 MiB upload, sending all but its last piece and pausing, as fast as they can, for 70 s | 1.7 GiB | 4.8 GiB |
| 384 MiB | 48 such senders, for 4 minutes | 2.3 GiB | 4.8 GiB |
| 1 GiB | 100 such senders, for 3.5 minutes | 7.1 GiB | 11 GiB |
| 2 GiB | 100 such senders, for 10 minutes | 12.9 GiB | 21 GiB |
| 1 MiB | A million uploads with no video are each opened and paused, and again after a restart | 0.4 GiB | 2 GiB |

**For memory, allow 512 MiB, plus 1.5 KiB for each upload,** and 256 KiB for each connection beyond a
few hundred. The server's limit is `STET_MEMORY`, or else the container's or the machine's. It stops
adding data at three quarters of that, and a large `OPEN` needs more for a moment. This is measured too:

| Uploads | Load | Peak | `STET_MEMORY` |
|-|-|-|-|
| 99,000 | One-piece uploads fill the area, and 2 GiB of them is trimmed for one `OPEN` | 121 MiB | `657M` |
| A million | The same, beside 901,000 whose senders left with no video | 348 MiB | `2G` |
| A million | All are away with three pieces, in a build with tiny pieces so that they fit on the disk | 654 MiB | `2G` |

## The protocol
A request is a line of words, and so is a reply. A sender's connection begins with `OPEN`, whether
it's their first visit or a return, and ends after `DONE`, `PAUSE` or any error.

| A sender sends | The reply |
|-|-|
| `OPEN ticket` | `OK offset size piece_size hold_seconds`, or `DONE` if nothing is left to send |
| `PUT offset length`, and then the bytes | `OK next_offset` once the piece is on disk, or `DONE` for the last |
| `PAUSE` | `OK offset`. Hanging up has the same effect. |

Pieces go in order, and each is 65,536 bytes, apart from the last. Always continue from the offset
that `OPEN` gives, which may be before pieces that were confirmed on an earlier visit. `OPEN` gets
`ERR size` while the upload is larger than the holding area, and any request gets `ERR cancelled`
once the site has cancelled it.

| The site or an operator sends | The reply |
|-|-|
| `AUTH token`, first | `OK` |
| `CREATE size` | `OK id ticket`. Keep the id, and give the ticket to the sender. |
| `STATUS id` | `OK phase stored size`. The phase is `unopened`, `active`, `away`, `finished`, `released` or `cancelled`. |
| `FINISHED` | `OK n`, and n lines of `id size`: the 1,000 that have waited longest, at most |
| `READ id offset` | `OK length`, and then the piece of a finished upload that begins there |
| `RELEASE id` | `OK` once a finished upload's room is free |
| `CANCEL id` | `OK` once an unfinished upload is cancelled for good, and all of its room is free. It's too late after `DONE`, and gets `ERR finished` or `ERR released`. |
| `REPORT` | `OK n`, and n lines on the use of the area and on how the policy compares |
| `ODDS` | `OK n`, and a table of each kind of sender's chance of returning, by idle time |
| `POLICY` | `OK name`, which is `odds`, `soon` or `idle` |
| `POLICY name` | `OK name` once the switch is saved. Every later trim goes by it, even after a restart. |
| `TRIALS` | `OK 6`, and six lines on what each policy would have cost |
| `TRIALS reset` | `OK` once the figures in `TRIALS` are all 0, and that's saved |
| `HOLD` | `OK seconds`, the holding time in force |
| `HOLD seconds` | `OK seconds` once that's in force, from 0 to 86400. After a restart it's `--hold` again. |

An error is `ERR word`. Try again later after `full` (no room just now), `busy` (too many
connections) or `down` (a disk fault or too little memory, so the request may or may not have taken
effect). src/rejection.stet explains the other words. If `down` persists, read the log, and see "If
memory is short" before "If a file is damaged".

## Changing the holding time
Send `HOLD 3600` while a mobile network is down, or `HOLD 60` when held uploads fill the area. That
trims nobody and cuts nobody off. From then on `OPEN` gives the new time, and whoever leaves is held
for it, however their visit ends. There are three exceptions:

- A sender who is already connected keeps the time that `OPEN` gave them, if that's longer, since
  it's a promise.
- An upload whose sender has already left keeps the time that it had.
- A sender who opens it again keeps that earlier time until a `PUT` or a `PAUSE` succeeds, although
  `OPEN` gives the new one. If the visit ends first, they're held until both have run out. After a
  takeover, the earlier time counts from the takeover.

So a longer time helps at once, and a shorter one only as new visits replace the old.

**The change lasts until the server stops.** After a restart the holding time is `--hold` again, though
those whom the stop cut off get the time that was then in force, counted from when the server next
listens.

Keep to a few values if a script sets it. An `OPEN` that needs room takes some 2 ms longer for every
100 different holding times among the uploads that are away, and other changes wait for it. Back up
before an upgrade, since the earlier build may refuse the data afterward.

## If memory is short
Large `OPEN`s get `ERR down` first, and then anything that adds data, such as `CREATE` or `PUT`. With far
too little, the server exits as it starts. The log has one of these, and no line that says `damaged`:

    can't save a change: "the work ran out of memory"
    can't save a change: memory is full, so nothing was saved
    task stopped: Memory: there isn't enough memory left …

Nothing is wrong with the data, so **don't start afresh.** Nor does `CANCEL` help, since a cancelled
upload is remembered for seven days.

1. Stop the server, and leave its data folder as it is.
2. Set `STET_MEMORY` as "Disk and memory" says, and see that the container or the machine has that much.
3. Start it with its usual settings, and send `HOLD` again if you had changed that.

Every upload, ticket and figure is still there, and senders continue from where `OPEN` says. As at any
restart, holding times that had started run on meanwhile. What was already trimmed for an `OPEN` that
failed stays trimmed. If the log also says `damaged`, fix the memory first and then go on below.

## If a file is damaged
The server can neither read nor remove a piece that's damaged on disk, and doesn't work around it.
Whatever needs that piece gets `ERR down`, and neither waiting nor a restart helps. Once the piece is
the next to be trimmed or cleared, that's every `OPEN` that needs room. Once it's due to be cleared,
other uploads aren't forgotten any more either. So `CANCEL` and `RELEASE` are no cure: they're saved,
but get `ERR down`, and put the piece first in line.

The log tells this from a passing fault or a shortage of memory. It has one of these, again after each restart:

    task stopped: Panic at … "the task gave up", with code damaged_row
    can't read a piece: saved rows can't be read because they're damaged
    store: 9734790582.table is damaged, so reads of some of its rows fail …

Don't delete that file, or the server exits with 4. Without a backup, start afresh like this:

1. If the disk has room, restart with a `--capacity` so large that no `OPEN` needs a trim, and give
   senders time to finish. This only buys time, since the store warns that its writes will stop.
2. Restart on a `--listen` address that only the site knows, so that nobody is told `DONE` after the
   next step. Don't lower `--capacity` yet, since a start that has to remove the piece fails.
3. Have the site `READ` and `RELEASE` all that `FINISHED` lists, until it lists nothing. A `RELEASE`
   may get `ERR down` even for an intact video, and still takes it off the list.
4. Stop the server, run `mv data data.damaged`, and start it with its usual settings.

The site loses each finished video for which a `READ` got `ERR down`, although its sender was told
`DONE`, so it has to ask for those again. Senders lose every unfinished upload, held or not. All the
old ids and tickets get `ERR unknown`, so the site has to `CREATE` new ones, and their senders start
from the first byte. The figures in `REPORT` and `TRIALS` and the history behind `ODDS` start from
nothing, and the policy is `odds` again.

## How it chooses
Senders are grouped by the quarter of the video that they reached and by whether they've made one,
two or more attempts. For each group, the server counts who came back within each of nine bands of
idle time, and who stayed away through it. A sender who's still away also counts in the band that
they're now in, as half of one who stayed away through it. A group with little history leans on the
figures for all senders. **The first week's figures are rough,** since nobody has yet been away
through every band.

Pieces are taken from the end of the least promising upload, and the policy says which that is:

| Policy | It trims first |
|-|-|
| `odds`, the default | Where the sender has the lowest chance of ever returning, as `ODDS` shows it. |
| `soon` | Where the fewest returns are expected per hour. It prefers a sender who may be back within the hour to one who's likelier to return, but would take up the room for days. |
| `idle` | The longest idle, whatever the history says. |

Among equals, the longest idle goes first. A policy only sets the order, and not who's protected,
who's let in or how many pieces go.

`REPORT` sets this beside a server that drops whole uploads, oldest first, which is run on paper on
the same visits. For each, it shows the bytes `discarded` for room, the bytes that returning senders
found `saved` or `lost`, and the returns that found any loss (`setbacks`).

## Choosing a policy
All three policies always run on paper, on the real visits and in an area of the real size. Each of
these trials keeps its own count of what every away upload would still have. `TRIALS` shows them
between what really happened and dropping the oldest:

    returns               1
    compared           real          odds          soon          idle        oldest
    discarded         65536         65536         65536         65536         65536
    saved             65536         65536        131072        131072        131072
    lost              65536         65536             0             0             0
    setbacks              1             1             0             0             0

1. Let the figures cover a stretch of ordinary traffic. A trim only counts as `lost` once its sender
   returns, which can take seven days, so a week or more is best. The one return above says nothing.
2. Choose the policy with the least `lost` to have the fewest bytes sent again, or with the fewest
   `setbacks` to trouble the fewest senders. Don't go by `discarded`, since bytes that nobody comes
   back for cost nothing. If they're close, or nothing is being discarded, stay as you are.
3. Send `POLICY soon`, or whichever it is. That trims nobody, and the trials go on as they were. So
   `real` will differ from that policy's column, and still has what the earlier policy cost.
4. After a switch, or when habits change, send `TRIALS reset` to compare afresh. What the trials hold
   stays, so the next week's returns still find earlier trims. `REPORT` and `ODDS` aren't reset.

`oldest` is only there to compare with. A trial takes it that senders would have come and gone at the
same times and places under any policy. On data from before there were trials, each starts with what
was really stored, and the earlier build can't open that data again afterward.

## What's proved
These hold for every change to the saved data, under every policy and including any change that's
added later, given that the library's store does what it says. Times go by the machine's clock.
- Unless it's cancelled, an upload loses no piece while it's active, inside its holding time, waiting
  for a time above 0 to start after a stop, or finished and not yet released.
- A promised holding time is never cut short by `HOLD`, a new `OPEN` or a takeover, or while its sender
  is away or waiting for room. Unless the upload is cancelled or finished, it can only give way to a later
  visit's promise, as that visit adds a piece or ends. The next list says which endings keep it.
- A finished upload is never cancelled. A cancelled one stays so until it's forgotten, gains no piece,
  and has no room set aside for it.
- Every piece that an upload is recorded as having is saved at its full length, and no other piece is.
  An upload only gains a piece while it's active, and a saved piece's bytes never change.
- Stored and reserved bytes together never exceed the holding area, and a sender who may send has
  all of their missing bytes reserved.
- An upload is only forgotten after seven idle days, and an `OPEN` that gets `ERR full` doesn't restart
  them. It keeps its size, it can't be released until it's finished, and it never goes back to being
  unfinished.
- A trim leaves less than one piece free, beyond what the senders who are being let in need. Clearing
  a released, a cancelled or an expired upload isn't a trim.
- Nobody is trimmed while a released or a cancelled upload still takes up room.

They're also checked before each change is saved, apart from the match between pieces and records,
and which uploads have room set aside.

The next ones are proved of single steps inside the server. That each command takes just the right
steps, with the upload and the numbers that were asked for, is only tested. So is that the startup
steps, which end every attempt and set the area's size, never run later.
- The bytes that `PUT` saves are ones that it read from a connection, unchanged. Saving a piece puts
  it at the given offset, and only works for the upload's current attempt. Reading a piece returns
  what's saved there, and opening an upload returns the offset up to which it's saved.
- An attempt is only ended by a cancel, by a sender's connection, once it's no longer listed as
  connected, or by a startup step. Only a startup step sets the holding area's size.
- Admitting a sender fails with `size` just when their upload is unfinished, isn't cancelled and is
  larger than the area. A refusal at that step changes nothing.
- `CANCEL` cancels only the upload that it names, and succeeds only once the last of its pieces has
  been removed. Neither step changes another upload or the figures that compare the policies.
- A trial's trimming changes no real upload or figure, no history, and not the policy. No trial holds
  more of an away upload than its sender had sent, and each holds all of that as the sender leaves.
- Switching the policy changes nothing else, and nor does resetting the figures in `TRIALS`.
- A sender who leaves is held for the longer of the two times that are saved for them: the one that
  was promised, and the one in force. If an earlier time still stands and ends later, they're held until
  then. The step that drops an earlier time is only taken in adding a piece and in pausing.
- Startup ends an attempt without starting its holding time, and keeps any earlier one. Only the part of
  the server that listens starts it, and then it's whole.
- Changing the holding time changes only the time in force, for the server and for connected senders.
  So it trims nobody, ends no attempt, and changes no figure and no away upload.
- Adding to the figures in `REPORT` and `TRIALS` can't overflow. It takes `stet release` to prove this one.
- No command of the site's runs until a token has been accepted on that connection. Only those
  commands can create, release or cancel an upload, read a piece out, switch the policy, reset the
  trials' figures or take the step that changes the holding time.

The rest is only tested:
- Parsing requests and wording replies, so also that the offset and the bytes above are the ones that
  a client is sent. That an upload is active for as long as its sender is connected, and that the
  holding time and the area's size are the ones in the settings.
- That `HOLD` reaches just the senders who are connected and those who come later, that `OPEN` gives
  the time that's saved as promised, and that the time stays in force until the next `HOLD` or restart.
  That the trials and the baseline, which drops the oldest, go by the same holding times.
- That a sender who can fit is let in, and that one who was admitted gets their room however many
  steps it takes and whoever else arrives. That the least promising go first under each policy, the
  baseline, what the trials trim and score, that they have no say in who is let in, and how a cancel
  counts in the estimates. These are compared with a plain model.
- That a server which has always had one policy shows the real figures in that policy's trial. They
  can drift a little apart when others come or go in the middle of a trim, a release or a cancel.
- That a shutdown leaves the senders whom it cuts off their whole holding time, that it starts only once
  the server says `listening`, and that a connected sender is told of a cancel.
- That confirmed pieces, trims, cancels, switches and the trials' figures survive crashes, power
  failures and disk faults, that a piece that can't be read gets `ERR down`, and that races between
  senders, or with a cancel, a switch, a reset or `HOLD`, end well.
- The limits and timeouts, jumps of the clock, that idle uploads do get forgotten, and that no token,
  ticket or video reaches a stranger or the log.
- That letting a sender in, or refusing one, stays quick among 100,000 other uploads, if they have
  few different holding times.
- The estimates, and that every sender who's away counts in them. On one simulated crowd with strong
  habits, senders lose less than half as much under `odds` as they would by dropping the oldest. On
  other crowds it loses more, which is what the trials are for. No policy has met real traffic.

The scripts in test/ run a crowd, a long trim, too many connections, shutdowns, racing cancels, a
change of the holding time, a return that's cut off, failed starts, a shortage of memory and a damaged
file against the built server. Those in slow/ run the largest sizes, and check the figures for disk and
memory under some of the loads above.
