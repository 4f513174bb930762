# Lanterns After Curfew

Lanterns After Curfew is an HTTP service that referees a slow hidden-role game for a forum, so that
no person has to. By night, players walk the village's lanes on errands, and some of them secretly
steal bells. At dawn, each player is told what they saw, heard and found:

> From 00:21 to 00:22 you saw a shadow going from the Forge toward the Bakery.
> At 00:44 you heard the bell at the Chapel come down with a clang.

By day they compare stories, and vote to banish someone. The service has no pages of its own.
Players call it directly, or a forum's software calls it for them.

## Running it

Build the server and start it, from the project's folder. The first build takes a minute or two.

```sh
stet build
tmp/main
```

It listens at `HOST` and `PORT` (127.0.0.1:8080), and keeps its data in the folder `DATA` (data/).
Before you open it to other people, read [Running a public server](#running-a-public-server).

## A first game

With the server running, paste this into another terminal in the project's folder. It plays the
first night and day of a game, and needs curl 7.82 or later. It signs up four members, so to run it
again, first restart the server with an empty `DATA` folder.

```sh
api=127.0.0.1:8080
field() { sed "s/.*\"$1\":\"\([^\"]*\)\".*/\1/"; }

# Sends a request as one member, and prints any reply on a line of its own.
as() {
  token=$(cat "tmp/$1.token") method=$2 route=$3
  shift 3
  curl -s -X "$method" "$api$route" -H "Authorization: Bearer $token" "$@" | awk 1
}

# Four members sign up. Ann hosts a game, they all take seats, and she deals.
for name in ann bo cy di; do
  curl -s $api/join -d "name=$name&password=a+long+password" | field token > tmp/$name.token
done
game=/games/$(as ann POST /games --json @examples/bellwick.json | field id)
for name in ann bo cy di; do as $name POST $game/players; done
as ann POST $game/deal --json '{"mischief_makers": 1}'

# By night, Ann watches Bo's door, and he goes out to guard a bell. She then reads her report.
as ann PUT $game/nights/1/walk --json '{"route": ["A", "B"], "errand": "watch_door"}'
as bo PUT $game/nights/1/walk --json '{"route": ["B", "2"], "errand": "guard_bell", "leave_at": 15, "lantern": true}'
for name in cy di; do as $name PUT $game/nights/1/sleep; done
as ann GET $game/nights/1/report

# By day, Bo says that he stayed in bed. Ann's notebook catches the lie, and he's banished.
as ann POST $game/days/1/stories --json '{"text": "Bo slipped out at a quarter past."}'
as bo PUT $game/days/1/alibi/sleep
as ann GET $game/days/1/alibis
as ann GET $game/nights/1/notebook
for name in ann bo cy di; do as $name PUT $game/days/1/vote --json '{"banish": "bo"}'; done
as ann GET $game
```

It prints seven lines of JSON: the two walks, Ann's report, her story, the day's alibis, her
notebook and the game. Roles are dealt at random. If Bo was the mischief maker, the village has won,
and otherwise the second night has begun.

## How to play

### Setting up

**The village.** The host draws it as text, with a legend, as in examples/bellwick.json. Each
character is a square. A letter or a digit is a place (a `house`, a `belfry` or a `corner`, any of
which may have a `lamp`), and `-` and `|` are lanes. There's a seat for each house, from 4 to 25.

```
1---A---B---2
|   |   |   |
C---x---y---D
```

**The lobby.** The host passes the game's id around, and members take seats. A member whom the host
has unseated gets 403 `turned_away` on asking for a seat there again, though they can still watch.
Whoever frees their own seat, including the host, may come back.

**The deal.** The host says how many `mischief_makers` and `lookouts` there are, and the service
shuffles them among the villagers. Mischief makers know each other. Everyone can see each player's
house, cloak and boots, but every cloak and every kind of boot is worn by at least two players.

### The night

The night begins at midnight, and has 60 minutes. A walker leaves home at the minute `leave_at`,
follows their `route`, does their `errand` at its end, and goes home the same way. A square takes
one minute with a `lantern`, and two without. An errand that couldn't be finished by dawn fails.

| Errand | Where | Minutes | What it does |
|-|-|-|-|
| `stroll` | anywhere | 1 | Nothing, but you see what's on the way |
| `knock` | a house | 2 | Tells you whether anyone is home |
| `watch_door` | a house | 20 | Shows you the face of anyone within a square, even in the dark |
| `guard_bell` | a belfry | 15 | Foils any theft there that would finish while you're on duty |
| `steal_bell` | a belfry | 8 | Takes the bell for good. Mischief makers only |
| `douse_lamp` | a lamp | 3 | Puts it out for the rest of the night. Mischief makers only |

**The evidence.** You see along straight lanes, and not around corners or from your bed. A lamp
lights two squares each way, and a lantern one. Sound goes through walls, with its distance counted
across and then down. A lookout sees and hears two squares farther than this table says.

| You notice | Within this many squares |
|-|-|
| A face | 3, if they carry a lantern. Without one they're hooded |
| A cloak's color | 5 if they're in the light, and 1 in the dark |
| A shadow | 8 if they're in the light, and 2 in the dark |
| Footsteps, a knock, a bell being taken | 3, 6 and 16 |
| Tonight's footprints, with their boots and heading | 1, if you carry a lantern, even for a lookout |

### The day

Everyone learns which bells are gone. The living tell their stories, which needn't be true. Each of
them has one vote, which is public and can be changed until the day ends. Whoever has the most votes
is banished, and their role is shown. A tie banishes nobody.

### The end

After each vote, the village wins if no mischief maker is left. Otherwise the mischief makers win if
they have more than half of the bells, or are at least half of the living. If neither has happened
by the fifth vote, the village wins. Every role and report is then revealed.

### Deadlines

A night or a day ends when every living player has acted, or after 24 real hours and any overtime.
Whoever hasn't acted stays in bed, or casts no vote. A new game's `options` can change
`minutes_to_dawn` (20 to 240), `nights` (1 to 30) and those 24 hours, as `phase_minutes` (1 to
43,200).

**Overtime.** If fewer than half of the living have voted or abstained at a day's deadline, it gets
a new `deadline`, a whole `phase_minutes` away, and the same test is made then. It's still the same
day, so its votes stand and can be changed, and its limits on stories and alibis carry on. Reaching
half doesn't end it early. A game's `overtimes` counts today's, including the one that's running,
and is 0 when no day is being played. Nights and ties get none.

So that an abandoned game still ends, a day gets at most three overtimes, and one more for each
player who has voted or abstained. If too few have taken part even then, it banishes nobody. Such a
day still shows its votes, and counts toward the game's end.

### Alibis and the notebook

By day, a living player may say what they did that night, truly or not: a walk, or bed. An alibi is
public and final, so a second one gets 409 `already_sworn`. Its walk is refused as a real one would
have been that night, except that anyone may claim any errand. It's optional, and counts neither as
a vote nor as a story.

Your notebook sets your real night beside the others' alibis so far. An alibi *fits* a clue in a
minute if following it could have given you exactly that clue then. You can't know how lanes were
lit, so someone without a lantern is tried both lit and dark, in each minute. A claimed theft may
have succeeded or not.

Each of your `sightings` lists whose alibi `fits` at least one of its minutes, even if it's
contradicted, and is `unexplained` if it has a minute that none fits. `players` has everyone else
who was living that night, with a `verdict`: `no_alibi`, `contradicted` if they have `conflicts`, or
else `possible`. Each kind of conflict is given once, at its earliest minute.

| Conflict | What it means |
|-|-|
| `face` | You saw their face in a minute when the alibi doesn't fit that clue |
| `unnoticed` | In each lighting that's tried, it would have given you a glimpse, footsteps, knocking or prints that your report lacks then |
| `knock` | You knocked at their house, and it would have given the other answer |
| `bell` | You heard a bell come down while it has them on duty guarding it |

In the game above, Bo went out and then claimed bed. This is part of Ann's notebook:

```json
{
  "sightings": [{
    "first_minute": 15, "last_minute": 18,
    "text": "From 00:15 to 00:18 you saw \"bo\" with a lantern going from the Forge toward the School.",
    "clue": {"kind": "glimpse", "name": "bo", "lantern": true, "from": "B", "to": "2"},
    "fits": [], "unexplained": true
  }],
  "players": [
    {"name": "bo", "verdict": "contradicted", "conflicts": [{
      "kind": "face", "minute": 15,
      "text": "At 00:15 you saw \"bo\" with a lantern going from the Forge toward the School, which their alibi doesn't fit."
    }]},
    {"name": "cy", "verdict": "no_alibi", "conflicts": []}
  ]
}
```

**`possible` doesn't mean true.** It only means that your own night gave none of those conflicts. Cy
slept through Bo's walk, so her notebook calls the same lie `possible`.

## Routes

`POST /join` and `POST /login` take a `name` and a `password`, and return the bearer `token` that
the routes below need, until `POST /logout`. `GET /healthz` needs no token, and says that the server
is up.

A refusal looks like `{"error": "wrong_time", "message": "…"}`.

A list of games or stories takes `limit`, and `from`, which is the `next` of the page before. The
`limit` is from 1 to 200, and is 50 if it's left out.

| Route | Body | What it does |
|-|-|-|
| `POST /games` | `title`, `drawing`, `legend`, `options` | Hosts a game |
| `GET /games` | | Lists the games that you host or play in |
| `GET /games/:id` | | Shows what's public, the roles that you know, and your plan |
| `DELETE /games/:id` | | Calls your game off, before the deal |
| `POST /games/:id/players` | | Takes a seat |
| `DELETE /games/:id/players/:name` | | Frees your seat, or as host anyone's, before the deal |
| `POST /games/:id/deal` | `mischief_makers`, `lookouts` | Begins the first night of your game |
| `PUT /games/:id/nights/:n/walk` | `route`, `errand`, `leave_at`, `lantern` | Sets your plan, and says if it's `in_time` |
| `PUT /games/:id/nights/:n/sleep` | | Sets your plan to staying in bed |
| `GET /games/:id/nights/:n/report` | | Shows your report, after dawn |
| `GET /games/:id/nights/:n/reports/:name` | | Shows anyone's, once the game is over |
| `GET /games/:id/nights/:n/notebook` | | Checks the others' alibis against your report |
| `PUT /games/:id/days/:n/alibi/walk` | `route`, `errand`, `leave_at`, `lantern` | Claims a walk for night n, true or not |
| `PUT /games/:id/days/:n/alibi/sleep` | | Claims that you stayed in bed |
| `GET /games/:id/days/:n/alibis` | | Shows all of that day's alibis, in seat order, with a sentence for each |
| `POST /games/:id/days/:n/stories` | `text` | Tells a story, true or not |
| `GET /games/:id/days/:n/stories` | | Lists that day's stories |
| `PUT /games/:id/days/:n/vote` | `banish` | Votes against the player of that name |
| `PUT /games/:id/days/:n/abstain` | | Votes against nobody |

## What's proved, and what's only tested

What's proved has been checked by Stet's prover for every possible input. What's only tested has
been tried on chosen and generated cases. `stet prove --thorough` runs the proofs, and `stet test
--thorough --scripts` runs the tests, which takes about twenty minutes.

The numbers below are those of the rules in NOTES.md. These limits apply to all of them:
- Unless it says "of every route", a proof is about the functions that the routes call. It's only
  tested that the routes call them rightly, and turn their answers into the right JSON and
  sentences.
- It's only tested that no request panics, and that crashes, disk faults and racing requests lose
  nothing that was acknowledged.
- The proofs trust the store, the accounts and the random numbers of Stet's library.

**Sightings (1)**
- It's *proved* that in every minute of a sighting, some other walker really was there, doing and
  wearing what it says, and within the ranges above. Walkers follow the plans that they made, from
  the houses and in the outfits that everyone is shown. Footsteps "near" a place were within 3
  squares of it, except in nights that were saved under the reports' first edition (see
  src/editions.stet).
- One sighting may still be of two walkers who look or sound alike, together or one after the other.
- It's *only tested* that nothing is left out, and that a route keeps to the drawn lanes. Whole
  games are compared with a separate, simple version of the night, in src/plain_night.tests.

**Errands (2)**
- It's *proved* that an errand is too late exactly when the walk leaves too little of the night to
  do it. A theft that's in time fails exactly when a guard is on duty or another thief gets the bell
  first. No other errand that's in time fails. A bell has at most one thief in a night, and is only
  saved as stolen if a thief had the time to take it.
- It's *only tested* that each theft that succeeds is saved, and that a valid walk is accepted. So
  is whether a knock is answered, and who may do which errand where.

**Votes (3, 4)**
- It's *proved* that a member has at most one seat. A vote is accepted exactly when it's for today,
  before the deadline, from a living player, and against a living one or nobody. It replaces their
  last one and changes nobody else's. The votes are counted when the last living player has voted or
  at a deadline that brings no overtime. A player is then banished exactly when at least half of the
  living took part and that player has more votes than anyone else.
- It's *only tested* that votes are shown as they were cast.

**Secrets (5)**
- These are *proved*, until the game is over:
  - You're given no plan or report but your own.
  - Your view of the game, and whether and why the game refuses you, give away no hidden role, and
    nobody else's plan or walk, apart from which bells are gone.
  - Your report depends on that night's walks, but on no hidden role, and on nobody's plan for
    tonight.
  - Your notebook depends only on your own report and plan, the roles that you know, and what's
    public.
  - Whether and why an alibi is refused gives away no living player's role, not even its own
    player's, and no real walk, apart from which bells are gone.
- It's also *proved* that each deal draws a fresh, full-size random number as its seed.
- Nothing is proved about how long a reply takes, and nothing evens it out. A report takes a little
  longer when more players were out, which thousands of reads of it can show.
- It's *only tested* that the shuffle is fair, that a report gives away no more of a walk than was
  witnessed, and that a mischief maker's notebook doesn't depend on who their accomplices are.

**The past, and acting for others (6)**
- It's *proved* of every route and job, and checked again on every save, that a game that's been
  dealt is never removed, and keeps its village, options, players, roles and past nights and days.
  Nobody sets, changes or drops another's plan or vote, even as a night or a day ends. Nobody tells
  a story in another player's name. An alibi is given only by a living player, for themselves and
  for today. No story or alibi is ever changed or removed.
- It's *only tested* that a report stays as it was first told, that an alibi is saved and listed as
  it was sent, and that what earlier releases saved still opens with the same verdicts, reports and
  names.

**Ending (7)**
- It's *proved* that once it's dealt, a game ends as its deadlines pass, even if nobody acts.
  Players can't drag it out for good: with p players, it has at most (5 + p/2) × `nights` deadlines,
  overtimes included. No plan or vote moves a deadline without ending its night or day.
- It's *only tested* that a night or a day gets its full time, that the server acts on a deadline
  when it comes and not before, and that the right team wins.

**Daily limits (8)**
- It's *proved* of every route and job, and checked again on every save, that a new game or story is
  saved under its sender and today's date, and only if their count for that date is within the
  limits.
- It's *only tested* that the counting is right, and that the limits are 10 games, 200 stories and
  100,000 bytes, since the proof takes both from the program. It's also only tested that a member's
  stories count together across games, that what fits is accepted, and that a member at a limit can
  still walk and vote. The limits of 1,000 games in all, and of 50 stories on a game's day, are
  checked on every save, and aren't proved.

**Invitations (9)**
- It's *proved* that only `POST /join` signs anyone up. If there's a phrase, it does so only when
  it's given exactly that phrase.
- It's *only tested* that the phrase is read rightly from `INVITE` and from the request, and that it
  appears in no reply, log or file.

**Turning away (10)**
- It's *proved* that a member is turned away exactly when someone else unseats them. That account
  never has a seat in that game again. Anyone else who has no seat can take a free one before the
  deal.
- Who may unseat whom, and which refusal is sent, are *only tested*.

**Names (11)**
- It's *proved* that every name in a sign-up or a new village has passed the check for lookalikes.
- It's *only tested* that the check is right. It's tried on each of Unicode's ignorable, space and
  control characters, on each that's the same text as ASCII, on four that are drawn blank, and on
  each Latin, Cyrillic and Greek letter. It's also only tested that a place's name can't add a time
  or a quoted player to a report.

**True alibis (12)**
- It's *proved* that whenever a notebook judges a true alibi, it says `possible`, whatever the
  others claim. If all the others give true ones, no sighting is unexplained.
- That relies on a saved night listing each player once, in seat order. This is proved as a night
  ends, and isn't checked again when one is read from the disk.
- It's *only tested* that a true walk is accepted as an alibi, that a false alibi gets just the
  conflicts above, that the right players are in `fits` and `players`, and that the right day's
  alibis are used. Whole games with lies in them are compared with a simple version of the notebook,
  in src/plain_night.tests.

**Overtime (13)**
- It's *proved* that at a deadline, a day goes into overtime exactly when fewer than half of the
  living have voted or abstained, and it hasn't used up its overtimes. Otherwise it ends then. An
  overtime has its full length, and changes only the deadline and the count of overtimes, so it
  loses no vote and uses up no night. That count is 0 as a day begins, and when none is being
  played. Stories and alibis are kept, as under rule 6.
- It's *only tested* that the day's limit on stories carries on, and that a day which an earlier
  release saved gets overtime.

**Memory and retry keys (8, 14)**
- All of this is *only tested*. Each route that changes a game is tried at the limit of 500 keys,
  and test/retry_keys.stet floods the built server with keys under 256 MB. In slow/busiest_day.stet,
  twenty members also play 200 of the longest games. That takes minutes, so run it by hand:

  ```sh
  stet build && stet build slow/busiest_day.stet --dev -o tmp/busiest_day
  DATA=$(mktemp -d) PROGRAM=$PWD/tmp/main URL=http://127.0.0.1:8080 tmp/busiest_day
  ```

**Naming a player (15)**
- It's *proved* that once a name has been found to be a member's, it leads to that member's seat if
  they have one, and otherwise to none. Unseating them frees that seat, and nobody else's.
- It's *only tested* that a name is found to be a member's when it would log in as them, and that
  any other name is matched rightly. An unseating, a vote and a revealed report are each compared
  with logging in, for many spellings of names that are nearly alike.

## Running a public server

**Set `HOSTS`** to the names that other machines call the server by.

**Set `INVITE`** to a phrase that you give the forum's members. If it's missing or empty, anyone may
sign up. Otherwise `POST /join` needs an `invite` that's exactly the same, or it gets 403
`not_invited`. Logging in never needs it. Choose a long phrase, since nothing slows down guesses at
it. Whoever knows it can still make many accounts, each with its own daily limits, until you change
it and restart the server. Accounts that were already made go on working.

**Give it at least 256 MB of memory.** That holds all that twenty members can have it keep in a day.
Games that have been dealt are kept for good, and in memory, so add more when its log warns that
half is used. Twenty members who play all that the daily limits allow add about 50 MB a day, so they
could fill 256 MB in about four days.

## Fine points

NOTES.md has the rules that this page leaves out.

### Names

Wherever a player is named, a name that would log in as a member means that member and nobody else,
and gets 404 `no_such_player` if they aren't in the game. Otherwise case, spaces at the ends and how
an accent was typed don't matter.

A new name can't have an invisible character, two spaces in a row, a character that Unicode treats
as the same text as a plain ASCII one (U+212A, U+037E and U+1FEF), or both Latin letters and
Cyrillic or Greek ones. That gets 400 `bad_name` for a member, and 400 `bad_village` for a place.
Saved names work as before. Other lookalikes remain possible, such as l and I, or a name that's
wholly in Cyrillic.

A new place's name also can't have a colon or a double quotation mark (`"`, `“` or `”`), which
reports use for times and players. That gets 400 `bad_village`. A host's wording can still mislead,
since sentences give places' names as they are. A sighting's `clue` is what counts.

### Daily limits

On each calendar day (UTC), across all games, a member may host 10 games, and tell 200 stories of
100,000 bytes together. A request that would go over gets 409 `daily_limit`, and saves nothing.
Refused requests and games that were called off don't count.

### Retry keys

To retry a change to a game safely, send it with an `idempotency-key` header. For a day, a repeat
under that key gets the first reply, and isn't done again. A member may have 500 keys kept at once,
and a restart resets nothing. At that limit, a plan, vote, abstention or alibi with a new key is
carried out as if it had none. Hosting, or any other change to a game, with a new key gets 429
`too_many`, and saves nothing. Requests without a key, and repeats under a kept one, still work.
