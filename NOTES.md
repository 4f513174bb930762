# Notes

## Open questions about the spec
SPEC.md is a short brief, so these are decisions that the owner may want to change.
- **How is a game won?** The brief doesn't say. Here the mischief makers need more than half of the
  bells, or half of the living players, and the village needs to banish them all or to outlast them.
- **Does the host know the roles?** No. The host says how many there are of each, and the service
  shuffles them, so that no human referees and the host can play too.
- **Is a walk that can't be in time refused?** No. It's accepted with a warning, the walker goes out,
  and the errand fails.
- **Does a banishment need a majority?** No, only more votes than anyone else has.
- **Who is "living"?** Whoever hasn't been banished. Nobody is killed at night.

## What must always hold
1. Whatever my report says really happened, at that time and within my range.
2. An errand succeeds only if the walker arrives with enough time left to do it.
3. While I'm living I have exactly one vote, and once I'm banished I have none.
4. A tie banishes nobody.
5. Until the game is over, nobody learns my role or my walk except by the rules of the game. That
   includes the host.
6. Nobody else can walk or vote for me, and what has happened is never rewritten or lost.
7. Once it's dealt, a game comes to an end by itself, even if the host and every player walk away.
