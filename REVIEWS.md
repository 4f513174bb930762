# Reviews

## 2027-01-07, at 664d4fb

Tried over HTTP, on the built program:
- 200 games in random villages, one with 25 players and a night of 240 minutes. All 2,244 reports,
  and each banishment and winner, matched a separate model. No true alibi was contradicted, and the
  slowest notebook took under 0.1 s.
- Overtime by the real clock: votes across a deadline, the last overtime, an outage and restarts.
- Strangers, repeats, racing votes, stories, alibis and new games, odd names and stories, extreme
  numbers in paths, paging, and `INVITE`.
- Kills while busy, two servers on one `DATA`, and data that was linked, replaced while in use or
  cut short. The server also starts on each earlier release's data.

### Bug 1: unseating a player who has gone turns another away for good
- **Input:** ann hosts a game, and the members `Strauss` and `Strauß` both take seats. Ann sends
  `DELETE /games/:id/players/Strauss` twice. Once is enough if Strauss has just left.
- **Right answer:** 404 `no_such_player`, as for any other player who has gone, and Strauß keeps
  their seat. Ann gave the exact name of a different member. NOTES.md does allow names to match
  loosely, but it treats these two as different people, and turning someone away can't be undone.
- **What it did:** 204, and Strauß lost their seat. Asking for it again got 403 `turned_away`.

### Bug 2: a new name can have a blank character
- **Input:** with `ann` signed up, `POST /join` with the name `ann` followed by U+1D159 (null
  notehead), U+13441 (Egyptian hieroglyph full blank) or U+13442 (half blank). Or host Bellwick with
  the Forge renamed to `the Bakery` followed by one of those.
- **Right answer:** 400 `bad_name`, or 400 `bad_village` for the place. README.md and rule 11 in
  NOTES.md forbid invisible characters. These are drawn as empty space by a font that has them, like
  the blank Braille pattern, which is refused.
- **What it did:** it made each account and each village. A second "ann" then sat beside the first,
  and told stories and gave an alibi under that name. U+1D159 or U+13441 alone is accepted as a
  member's whole name too.

### For the owner to decide
These aren't counted as bugs, but each could hurt a user.
- **Overtime runs out, though the ticket sets no limit.** Five played with `nights` 1 and
  `phase_minutes` 1, and two voted against bo. After five overtimes the day ended with nobody
  banished, which used up the last night, and the village won. It's the open question in NOTES.md.
- **Data that's cut short after a crash opens without a warning.** After a `kill -9`, I cut the
  journal to half, as a bad copy might. The server started with 55 of its 160 stories. After a clean
  stop, the same cut is refused. This is the store library's way of starting.
- **Lookalike names remain,** as README.md says. `ɑnn` (U+0251) played beside `ann`, and `lan` beside
  `Ian`.
- **Three gaps that NOTES.md lists as settled are still there.** 1,000 wrong guesses at `INVITE` took
  0.2 s. One member hosted and called off 1,500 games with retry keys, met no limit, and added 3 MB
  of data. A sleeper's empty report took a median of 129 µs with two others out, and 126 µs with none.
