# Notes

## Open questions
SPEC.md is a brief, so these were decided here. The owner may want them otherwise.

- **Who may start an upload?** Only the classifieds site, which signs in with a token and passes a
  ticket to the poster. If anybody could, a stranger could get everyone else's uploads trimmed just
  by announcing large ones. The site and the operators use the same kind of token, with the same
  rights.
- **What is reserved?** All that an upload still lacks, for as long as its sender is connected. So
  a sender who is let in always has room to finish, but others may be trimmed for one who doesn't.
- **What becomes of a finished upload?** It stays in the holding area, and is never trimmed, until
  the site releases it. A site that stops collecting will fill the area.
- **How long does an upload stay resumable?** For seven days after its sender last left, even if all
  of its pieces were trimmed.
- **What is "dropping the oldest"?** Dropping whole uploads, the longest idle first, while keeping
  the same promises to active and held uploads.
- **May a ticket's holder keep room without sending?** Yes. One `OPEN` of a 2 GiB upload trims that
  much from others, and reopening it every minute keeps the room for good. Nobody can cancel it.
  The site could be given a command to cancel, or room could be reserved a few pieces at a time.
- **Does a sender who gets `ERR full` count as having returned?** No, so they can be trimmed, and
  after seven days forgotten, while they keep trying. A refusal could start the seven days again.
- **Does time pass while the server is down?** Yes, and so it does when the clock jumps. A long stop
  uses up the holding times of those who had left, and the seven days too. They could be extended by
  the time that was lost.
- **Should every return count?** Each does, even one that sends nothing. So a sender who keeps
  reopening inflates `saved` on both sides of `REPORT`, and their group's odds in the first band.
  Only returns that add a piece could count.
- **May a long trim be left half done?** Yes, if it's cut short (see below). The alternative is one
  change, which would hold up to 2 GiB in memory while everyone else waits.
- **What if a piece is damaged on disk?** The server stays up, but can't remove it. Whatever needs
  that piece gets `ERR down`, and that can be every `OPEN` that needs room, until the file is restored
  from a backup. Nothing makes backups yet.

## Rules that must always hold
1. My upload is never trimmed while I'm sending it, or during the holding time that I was promised,
   even across a shutdown.
2. When I come back, the server really holds every byte before the place where it tells me to
   continue.
3. Stored and reserved bytes together never exceed the holding area.
4. A piece that the server confirmed survives a crash, and the site gets exactly the bytes that I
   sent.
5. Trimming never costs me my upload: I can still resume it. Once it's finished, it's kept whole
   until the site releases it.
6. Nobody is trimmed needlessly: no more pieces go than the room that's needed, and the least
   promising go first.

## Other rules
- An upload has 1 byte to 2 GiB, and no more than the holding area. The server remembers 1,000,000
  uploads at most.
- An upload that's never opened is forgotten after seven days. So is a released one, and until then
  its sender is told `DONE`.
- A second `OPEN` of a ticket takes over, and the older connection gets `ERR ended`. That counts as
  an attempt, but not as a return. While eight of a ticket's connections are still open, another
  gets `ERR busy`.
- A connection is closed after 60 s of silence, or if one request takes over two minutes to arrive.
- If a disk fault hides that a sender has left, their upload stays `active` until some 10 s after the
  disk recovers.
- The holding time starts when the server sees the sender leave. It's the one that was promised at
  `OPEN`, and once it has started it goes by the machine's clock, even while the server is down.
- For a sender whom a crash or a shutdown cuts off, it starts at the next restart, even one that then
  exits with 2. Once a shutdown has begun, only `PAUSE` and hanging up count as leaving.
- A sender who couldn't fit even after all allowed trimming gets `ERR full`, and nobody is trimmed.
  That renews no holding time and isn't counted as a return, or senders who kept trying could hold
  each other out forever.
- Over 8 MiB is trimmed in several steps. From the first one, the upload is `active` and the room is
  owed to it, so a later sender is let in only if both can fit. If a crash, a shutdown or a disk
  fault cuts the steps short, or the clock is set back so that others are held again, what was
  trimmed stays so.
- Room comes first from released uploads whose pieces are still being removed, and then from any
  whose seven days are over.
- A sender's return counts in the estimates before anyone is trimmed for it.
- Restarting with a smaller `--capacity` trims to fit. If what's protected doesn't fit, the server
  exits with 2.
- While an unfinished upload is larger than the area, its `OPEN` gets `ERR size` and changes nothing.
  It's trimmed and forgotten like any other, and can be resumed if the area grows again.
- Nobody can cancel an unfinished upload, and a ticket's holder can keep reopening theirs.
- History and scores cover all time, and old returns count as much as new ones. A figure in
  `REPORT` stops growing at 2^56.
