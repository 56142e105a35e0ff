# Notes

## Open questions
SPEC.md is a brief, so these were decided here. The owner may want them otherwise.

- **Who may start an upload?** Only the classifieds site, which signs in with a token and passes a
  ticket to the poster. If anybody could, a stranger could get everyone else's uploads trimmed just
  by announcing large ones. The site and the operators use the same kind of token, with the same
  rights.
- **What is reserved?** All that an upload still lacks, for as long as its sender is connected. So
  a sender who is let in always has room to finish, but others may be trimmed for one who doesn't.
- **What becomes of a finished upload?** It stays in the holding area, and is never trimmed, until
  the site releases it. A site that stops collecting will fill the area.
- **How long does an upload stay resumable?** For seven days after its sender last left, even if all
  of its pieces were trimmed.
- **What is "dropping the oldest"?** Dropping whole uploads, the longest idle first, while keeping
  the same promises to active and held uploads.

## Rules that must always hold
1. My upload is never trimmed while I'm sending it, or during the holding time that I was promised.
2. When I come back, the server really holds every byte before the place where it tells me to
   continue.
3. Stored and reserved bytes together never exceed the holding area.
4. A piece that the server confirmed survives a crash, and the site gets exactly the bytes that I
   sent.
5. Trimming never costs me my upload: I can still resume it. Once it's finished, it's kept whole
   until the site releases it.
6. Nobody is trimmed needlessly: no more pieces go than the room that's needed, and the least
   promising go first.
