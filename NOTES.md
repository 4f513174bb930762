# Notes

## What must always hold
1. Whatever my report says really happened, at that time and within my range.
2. An errand succeeds only if the walker arrives with enough time left to do it.
3. While I'm living I have exactly one vote, and once I'm banished I have none.
4. A player is banished exactly when at least half of the living voted or abstained, and that player
   has more votes than anyone else. So a tie banishes nobody. A verdict that was saved before half
   had to take part still stands, however few did.
5. Until the game is over, nobody learns my role or my walk except by the rules of the game, not even
   the host. A notebook tells its reader nothing that they couldn't work out from their own role and
   report and what's public. Whether an alibi is accepted never depends on anyone's role or real walk.
6. Nobody else can walk, vote or give an alibi for me. What has happened, including every alibi, is
   never rewritten or lost, even by racing requests.
7. Once it's dealt, a game comes to an end by itself, even if the host and every player walk away.
8. On one calendar day (UTC), no member hosts more than 10 games, or tells more than 200 stories or
   100,000 bytes of them, even by racing requests. No limit, including the one on retry keys, ever
   stops a walk or a vote.
9. While `INVITE` is set, nobody signs up without its phrase, which appears in no reply or log.
10. Whoever the host has unseated never gets another seat in that game.
11. No new name of a member or a place has an invisible character, two spaces in a row, a character
    that Unicode treats as the same text as a plain ASCII one, or both Latin letters and Cyrillic or
    Greek ones. No new place's name has a colon or a double quotation mark either. An account or a
    village that's already saved goes on working, whatever its names are.
12. A true alibi is never contradicted in anyone's notebook, whatever the others claim. If all the
    others give true alibis, nothing is unexplained.
13. If at least half of the living have voted or abstained when a deadline comes, the day ends then.
    Overtime loses no vote, story or alibi, and uses up none of the game's `nights`.
14. With 256 MB, what twenty members have the server keep in a day never stops the others signing up,
    hosting or playing. A member has at most 500 retry keys kept.
15. Naming one member never unseats another, or casts a vote against them.

## Other rules that a user would notice

### Accounts and names
- A sign-up without the right `invite` gets `not_invited`, whatever else is wrong with its fields.
- An account can't be deleted.
- Invisible characters include controls, direction marks, joiners, variation selectors, the blank
  Braille pattern, U+1D159, U+13441, U+13442, and every space but the ordinary one.
- A joiner is refused even in a name whose spelling needs it. That rules out some Persian and Indic
  spellings, and some emoji.
- A member's name means them with any white space at its ends, even a kind that logging in refuses.
  A name that's no member's, and fits two players, finds neither.

### Villages and lobbies
- A drawing has at most 80 rows of 80 squares, and needs a belfry. Its lanes are straight, meet only
  at places and lead to every place, and no two places touch.
- Two places can't share a name, or have names that differ only in case, spaces at their ends, or how
  an accent was typed.
- Any member who has a game's id can watch it and read its stories. Unless they've been turned away,
  they can take a free seat before the deal.
- Seats get the houses in the drawing's reading order, in the order that the players joined.
- The host doesn't know the roles, and so can play too.
- A deal includes whoever sat down just before it, and nobody can leave after it.
- After the deal, a member who was turned away gets `already_dealt`, as anyone else does.

### Walks and errands
- A walk that can't be in time is accepted with a warning. The walker still goes out, unless
  `leave_at` is dawn or later. Their report then says "Dawn came before you set out."
- A walker who arrives too late doesn't begin the errand, and stands there until dawn. So a late
  guard foils nothing, and a late watcher sees no more than anyone else.
- Of two thieves at one bell, the first to finish gets it, and the earlier seat if they tie.
- A bell that was stolen on an earlier night can't be the errand of a thief or a guard.
- A guard isn't told that the bell has already gone that night, and their outcome is `done`.
- A knock is answered if the house's player is living, and indoors in the knock's last minute.

### Reports
- A report doesn't count walkers who look or sound alike. Clues that are just alike, at the same time
  or with no gap between, make one sighting.
- Footsteps aren't reported while the witness can see who makes them. They're `near` the nearer end
  of their lane if that's within 3 squares, and otherwise `between` its ends, in reading order.
- A report's sentences put a player's name in quotes, so that it can't pass for a description.
- Reports speak of guards and thieves as being at "the belfry", whether or not its bell is there.
- A saved night's reports always read as they did at its dawn, even after a change to the words, a
  range, a pace or an errand's minutes. src/editions.stet says how the older ones differ.

### Alibis and notebooks
- An alibi with a mark that isn't in the village gets `no_such_place` first, as a real walk does. A
  second alibi gets `already_sworn`, whatever else is wrong with its route or errand.
- An alibi's walk may be too late for its errand, as a real one may. Its sentence then says so.
- Sentences about alibis and conflicts quote names, even for an old night whose reports don't.
- A thief's report has no clang for their own theft, so that theft gives nobody a `bell` conflict in
  their notebook.

### Banishment
- The living are whoever hasn't been banished. Nobody is killed at night.
- A banished player can't walk, vote, tell stories or give alibis, and keeps the reports and
  notebooks that they had.

### Deadlines and outages
- The plan or vote of the last player to act ends the night or day, so they can't change it.
- A plan, a vote, a story or an alibi gets 409 from its deadline on, even if the next phase or
  overtime hasn't begun yet.
- A changed vote, a story or an alibi earns a day no more overtime, so nobody can hold a game up for
  good.
- After an outage, only the deadline that was running counts. The night, day or overtime that follows
  it gets its full time.
- If the data is cut short after a crash, as by a bad copy, the server starts with what's left, and
  gives no warning.

### Limits
- A route has at most 121 places, a title 200 bytes, a place's name 80 and a story 8,000.
- A new title or story that's all white space, as Unicode defines it, gets 400 `bad_request`. Any
  other is saved as it was sent, even if nothing in it can be seen.
- A member may host 1,000 games in all, and a player may tell 50 stories on each day of a game.
  A request that breaks one of those and a daily limit as well gets `daily_limit`.
- Calling a game off only makes room on the date that it was hosted.
- Every saved story counts toward its date's limits. A game that was saved before there were daily
  limits has no date, and so counts toward none.

### Retry keys
- A retry key is kept for a day even if its game is called off. A refused request uses none up, and
  signing up, logging in and logging out ignore them.
- At the limit on retry keys, 429 comes before any refusal that depends on the game, such as 404.
- A repeat under a key that an earlier release kept gets its first reply, even if the same request
  would now be refused.
