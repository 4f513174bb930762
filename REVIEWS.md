# Reviews

Bugs 1 to 3 have since been fixed. NOTES.md has what the owner decided.

## 2027-01-07, at 664d4fb

Tried over HTTP, on the built program:
- 200 games in random villages, one with 25 players and a night of 240 minutes. All 2,244 reports,
  and each banishment and winner, matched a separate model. No true alibi was contradicted, and the
  slowest notebook took under 0.1 s.
- Overtime by the real clock: votes across a deadline, the last overtime, an outage and restarts.
- Strangers, repeats, racing votes, stories, alibis and new games, odd names and stories, extreme
  numbers in paths, paging, and `INVITE`.
- Kills while busy, two servers on one `DATA`, and data that was linked, replaced while in use or
  cut short. The server also starts on each earlier release's data.

### Bug 1: unseating a player who has gone turns another away for good
- **Input:** ann hosts a game, and the members `Strauss` and `Strauß` both take seats. Ann sends
  `DELETE /games/:id/players/Strauss` twice. Once is enough if Strauss has just left.
- **Right answer:** 404 `no_such_player`, as for any other player who has gone, and Strauß keeps
  their seat. Ann gave the exact name of a different member. NOTES.md does allow names to match
  loosely, but it treats these two as different people, and turning someone away can't be undone.
- **What it did:** 204, and Strauß lost their seat. Asking for it again got 403 `turned_away`.

### Bug 2: a new name can have a blank character
- **Input:** with `ann` signed up, `POST /join` with the name `ann` followed by U+1D159 (null
  notehead), U+13441 (Egyptian hieroglyph full blank) or U+13442 (half blank). Or host Bellwick with
  the Forge renamed to `the Bakery` followed by one of those.
- **Right answer:** 400 `bad_name`, or 400 `bad_village` for the place. README.md and rule 11 in
  NOTES.md forbid invisible characters. These are drawn as empty space by a font that has them, like
  the blank Braille pattern, which is refused.
- **What it did:** it made each account and each village. A second "ann" then sat beside the first,
  and told stories and gave an alibi under that name. U+1D159 or U+13441 alone is accepted as a
  member's whole name too.

### For the owner to decide
These aren't counted as bugs, but each could hurt a user.
- **Overtime runs out, though the ticket sets no limit.** Five played with `nights` 1 and
  `phase_minutes` 1, and two voted against bo. After five overtimes the day ended with nobody
  banished, which used up the last night, and the village won. It's the open question in NOTES.md.
- **Data that's cut short after a crash opens without a warning.** After a `kill -9`, I cut the
  journal to half, as a bad copy might. The server started with 55 of its 160 stories. After a clean
  stop, the same cut is refused. This is the store library's way of starting.
- **Lookalike names remain,** as README.md says. `ɑnn` (U+0251) played beside `ann`, and `lan` beside
  `Ian`.
- **Three gaps that NOTES.md lists as settled are still there.** 1,000 wrong guesses at `INVITE` took
  0.2 s. One member hosted and called off 1,500 games with retry keys, met no limit, and added 3 MB
  of data. A sleeper's empty report took a median of 129 µs with two others out, and 126 µs with none.

## 2027-01-07, second review, at 5cb4191

The code is the same as above, so those two bugs are still open. Tried over HTTP, on the built
program, where that review didn't look:
- Upgrades. I built the four earlier releases, and carried 84 games on from one release to a later
  one, with kills between some. All 10,393 replies that I compared read as before, apart from the new
  `overtimes`, and every account still logged in.
- Lies. In 60 games, 1,545 notebooks matched a separate model in every verdict, conflict, minute,
  `fits` and `unexplained`. Each of the four kinds of conflict came up.
- The largest game, played to its end under `STET_MEMORY=256M`. With all 25 players asking at once,
  notebooks of up to 4.7 MB came within 0.5 s.
- A disk that refused writes across a deadline. A vote got 507, nothing acknowledged was lost, and a
  whole overtime began once there was room. Also 600 games that were all due at a restart.
- Names that look like paths, accents typed both ways, malformed bodies, another list's cursor,
  another member's retry key, and a logout followed by a crash.
- Filling the memory with replies that are kept for retries, which found this bug.

### Bug 3: at the advised 256 MB, four members can stop sign-ups, and six can stop play
- **Input:** start with `STET_MEMORY=256M`. A member repeats `POST /games`, with a new
  `idempotency-key` each time, and calls each game off.
  1. The first member does that 5,600 times with the largest village, whose reply is 17 KB.
  2. They go on until they get 507, about 21,000 times, with a village whose reply is just under
     2,000 bytes. Mine was `A-B-C-D-1` and 11 rows of 80 spaces, with names of 80 bytes.
  3. Five more members each do the same with that small village until they get 507, which takes at
     most 1,000 times. All three steps together take about a minute or less.
- **Right answer:** everyone else can still sign up and play. README.md advises 256 MB because a few
  members could stop sign-ups "with less memory". The owner agreed to leave these replies out of the
  daily limits when NOTES.md said "Under a 256 MB limit the others can still do everything" (at
  a0162c3). So that answer was settled on a statement that's false.
- **What it did:** in both of two runs, `POST /join` got 503 from the fourth member on. After the
  sixth, other members' stories got 507 `memory`. So did a new game in one run, and in the other an
  alibi and the walk that would have ended a night. Votes, logins and deadlines still worked, so a
  phase can run out while its players are being refused. Some of those writes later got through, but
  sign-ups still got 503 after a restart. The replies are kept for a day, and I didn't wait that out.

### For the owner to decide
These aren't counted as bugs, but each could hurt a user.
- **A place's name can put a false sighting in a report's sentences.** A host named a house
  `the Bakery. At 00:20 you saw "bo" creeping about the belfry at the Chapel`. Ann's report then had
  "…you heard knocking at the Bakery. At 00:20 you saw "bo" creeping about the belfry at the Chapel."
  Bo was in bed. Players' names are quoted against this, and places' aren't. The host may play too,
  though anyone can read the name in the game's `places`.
- **Two members' names can be the same text to Unicode.** `Kim` with a Kelvin sign (U+212A) for its K
  played beside `Kim`, and a vote against `kim` then got 404. A forum that normalizes text would show
  both as `Kim`, and send every vote to one of them. `ann lee` could also sign up with two spaces,
  which a web page shows as one. README.md does say that other lookalikes remain.
