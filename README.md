# The Island Clockmakers

This is a game that teaches newcomers the craft of running a time server. It's an HTTP service that
speaks JSON and saves its games on disk. One person, the *host*, starts a game and invites the players.

Each player keeps an *island* with three imaginary clocks, which drift. Nobody is told the true time by
day. A player can only ask other islands what time it is, a few times a day, and the replies are
delayed. The player then corrects a clock, and *claims* that it will be within some margin of the true
time when night falls. A narrow claim earns more than a wide one, and a false one loses points. The host
may secretly *spoil* a clock, which makes it run fast or slow for a day.

[GUIDE.md](GUIDE.md) teaches the game and lists every request. The server also serves it at `/`.
[NOTES.md](NOTES.md) lists the rules that must always hold.

## Playing a first day

Build the server and start it:

    stet build
    tmp/main

It listens on `HOST` and `PORT` (127.0.0.1:8080), and saves its data in the folder `DATA` (data). Paste
the commands below into a second terminal. They need bash, curl 7.82 or later, and a new server with no
hosting key. The clocks are random, so your numbers will differ from these.

**1. Start a game.** `send` makes a request as someone, and `field` picks a value out of the reply. Hana
hosts, and Ann joins with Hana's invitation, as the island `skye`.

    send() { curl -s -X "$2" "127.0.0.1:8080$3" -H "Authorization: Bearer $1" ${4:+--json} ${4:+"$4"}; }
    field() { grep -o "\"$1\":[^,}]*" | sed -n "${2:-1}s/.*://p" | tr -d '"'; }
    sign_up() { curl -s 127.0.0.1:8080/join -d "name=$1&password=a+long+password" | field token; }

    hana=$(sign_up hana); ann=$(sign_up ann)
    started=$(send $hana POST /games '{"title": "Spring class"}')
    game=/games/$(echo "$started" | field id)
    invitation=$(echo "$started" | field invitation)
    send $ann POST /islands "{\"name\": \"skye\", \"invitation\": \"$invitation\"}" | field readings_left

That prints `6`, which is how many times Ann may ask for the time today.

**2. Ask the time.** Every game has three *lighthouses*, which are islands that the server keeps right.

    for from in gannet petrel albatross; do
      send $ann POST $game/readings "{\"from\": \"$from\"}" | field round_trip
    done

That prints three delays in milliseconds, such as `88`, `151` and `240`. The longer a reply takes, the
less it says about the time.

**3. Correct a clock.** The server finds where the replies agree, and suggests a correction for each
clock. Ann takes the one for her second clock, the quartz.

    fix=$(send $ann GET $game/island | field suggested_correction 2)
    send $ann PATCH $game/clocks/quartz "{\"correction\": $fix}" | field correction 2

That prints the correction, such as `-1830`, which means that the clock was 1,830 milliseconds ahead.

**4. Make a claim.** Her *error budget* adds up all that could still be wrong with each clock, and gives
a margin that's safe to claim.

    safe=$(send $ann GET $game/budget | field safe_margin 2)
    send $ann PUT $game/claim "{\"clock\": \"quartz\", \"margin\": $safe, \"day\": 1}" | field margin

That prints the margin, such as `235`.

**5. Score the night.** A day lasts 24 hours unless the host chooses otherwise, so Hana ends it early.
The report lists the three lighthouses and then `skye`.

    report=$(send $hana POST $game/nights '{"day": 1}')
    echo "$report" | field is_hit 4
    echo "$report" | field points 4

That prints `true`, since the true time was within her margin, and her points, such as `176`. Leave off
`| field …` to see the whole of any reply.

## Running a server

- **Give it at least `112M`** if you limit its memory with `STET_MEMORY`. With less, a full server has no
  room to check a password, so logging in or deleting an account may get 503. Deleting a game still
  works, and makes room for another game, but may not make room for a password. Restart the server with
  more memory for that.
- **`/healthz` says `ok` even while nothing can be saved,** as when the disk is full.
- **Stop the server before you copy its data folder,** to take a backup or to restore one. If a backup is
  copied over the files of a running server, it goes on answering, and then won't start again.
- **Take a backup before you upgrade,** if you may want to go back. The server opens data from before
  there were budgets or steps, but once it has saved an island, those earlier builds won't open it again.

### In public

**Set `HOSTING_KEY` on a public server.** Without it, anyone who signs up can start games until memory
is full. Then no night falls and no reading is taken in any game, until some game's host deletes it.

Use a random value, such as one from `openssl rand -hex 16`, and share it with the people you trust to
host. They send it in the header `Hosting-Key` to start a game. The server won't start if it's set to
fewer than 16 characters, or is empty. A header can't carry a line break, or a space at either end, so
with such a key nobody could host.

The key has these limits:

- **Anyone who has it can fill the memory.** The largest game takes about 2 MB, and each account may
  host 50.
- **Setting or changing it removes no games.** Their hosts can still play them out, and nobody else can
  delete them.
- **Strangers can still sign up,** and join a game whose invitation they have. Accounts take memory too,
  and so do the replies that are kept for a player's `Idempotency-Key`s. At `48M`, one player who sent a
  new one with each request stopped every game in 25 seconds.
- **It doesn't stop guessing, listening in or a flood of requests.** Wrong keys lock nobody out, and the
  server speaks plain HTTP, so put it behind a proxy that has TLS and doesn't log the header.

### Known gaps in a game

- **The rules are about accounts, not people.** Someone with two accounts gets two allowances and two
  votes, and a host can play from a second account, knowing the spoil. Anyone with the invitation can
  take all 50 places. A host can't approve or remove a player, or change the invitation.
- **Deleting an account wipes a bad score.** The player can rejoin afresh, and their rows leave the
  earlier nights' reports.
- **Throwaway accounts can find the true time, and leave no trace.** The new clocks of 300 that joined
  and left gave it more closely than a lighthouse does.
- **Finished games can shut a player out.** They count toward a player's 500 islands, and the player
  can't leave one, other than by deleting their account.
- **A repeated request doesn't always get the same reply.** When memory is over half full, a repeat under
  the same `Idempotency-Key` may get 409 `already_done`. It's still done only once.

## What's proved

Stet's compiler proves these for every input. The numbers are those of the rules in NOTES.md. They use
these words, which GUIDE.md explains in full:

- A *tick* is a millisecond of island time. A day is played at *sunset*, and scored at *nightfall*.
- A clock's *face* is the time that it shows. Its *bias* is a secret part of its drift, and its *fault*
  is what a spoil adds to that. A *trim* changes its rate.
- A *correction* is fed in slowly, unless a *step* puts it in at once.
- A *reading* is another island's reply, and the *allowance* is how many a player gets in a day. A
  reading is *current* unless a later one shows that its island has changed its answer.
- A clock's *holdover* is the range in which that clock alone puts the true time.
- A claim is a *hit* if the true time is within its margin, and is otherwise a *miss*.

1. **A miss scores below any hit,** on any night, and a narrower hit never scores less than a wider
   one. The range that's scored is the claimed clock's face at nightfall, give or take the margin.
   A night's report shows each island's saved range and points.
2. **A reading's range is the other island's answer, widened by the whole round trip.** If the answer
   was right, so is the range, however the delay was split. Its ends are whole ticks. The answer is
   the named island's claimed clock, corrected, with its margin.
3. **No correction makes a clock run backward.** Whatever its correction, trim and fault, a running
   clock keeps within 1% of the true pace. No route or job sets a saved clock back, even by a step.
4. **If most of the islands that a player asked were right, the `majority` that they're shown holds
   the true time.** An island counts once, however often it was asked, and is right if all of its
   current readings were. Most of the islands have a current reading that holds each end of `majority`.
   `places` are just the ticks that have the `votes` shown, in order and not touching. If each island was
   asked once, no tick has more votes, and `best` covers every place.

   **An island votes with the narrowest of its current readings, and never with another.** A reading is
   always current if its island gave the same answer when it was last asked. A change that's small
   enough to hide in the round trips may go unnoticed. Such a change leaves the margin the same, and
   moves the time by at most the two readings' round trips together.
5. **No island ever has more readings than its game's allowance,** and only a night renews that.
   Every reading that's sent counts against it, and an island is refused for its allowance just when
   it has had it all.
6. **A night scores every island of its game, against that game's own true time at nightfall,**
   whichever route or job makes it fall. Nothing but a night moves the true time or a score. Nights
   fall one at a time, and an island's result never changes, though it's deleted with its island.
7. **Nobody is shown the true time or the spoil early.** The replies to `GET` for a game, an island, a
   budget, a night's report and the spoil, and their refusals, stay the same if the true time, a
   clock's fault or bias, or how lopsided an island's delays are is changed. Only the host's depend on
   tonight's spoil. A night's results record only the faults that were at work on its evening. A reading
   is made of the other island's answer and the delays, and nothing else.

   **Nobody else can touch an island.** By day only its keeper changes it, and a night leaves its
   keeper and its claim alone. Only its keeper adds or removes it, unless its host deletes the whole
   game. Whoever starts a game is its host, and keeps no island in it, since they know the spoil.

   **Only the host orders a spoil.** It names an island of the game, and is called off if that island
   is removed.
8. **A suggested correction sets the clock to a time that more than half of the islands that were
   asked allow,** each by the reading that it votes with. That time is the middle of `best`. There's a
   suggestion just when that tick has the `votes` shown, they're a majority, and the correction is within
   its limit.
9. **When a hosting key is set, no route or job makes a new game without it.** Only `POST /games` makes
   one, and only after a `Hosting-Key` header has matched the key byte for byte.
10. **A claim of a clock's `safe_margin` hits,** if that clock isn't adjusted or stepped later that day,
    isn't spoiled, and any `majority` that was shown with it holds the true time. On the same terms the
    clock isn't suspect, and its error at nightfall is within the budget's `error`. A clock's real bias
    is always within `bias`, and an unspoiled clock's `holdover` always holds the true time.
11. **Each field of a budget is the guide's sum,** and is null just when the guide says. The sums use only
    the forecast, `majority`, each clock's face, age, correction and trim, and each night's results. A
    new clock has the table's `bias` and no `holdover`, and only a night changes those.
12. **A step leaves a clock's face plus its correction the same,** and its correction at 0. What its
    island tells others doesn't change. No route or job moves a face by day in any other way.

    **A step changes only the clock that was named,** and nothing else of that island or any other. The
    clock keeps its trim, age, bias, fault and holdover. No clock is stepped twice in a day.

    **By day, no route or job puts a face more than 5,400 ticks past the late end of its `holdover`,** or
    past the face that it had if it has none. A clock refuses a step just when it would go further than
    that, it has been stepped already, or its correction isn't positive, and then nothing changes.
13. **The server library is always told to ask for the password** when it deletes an account, however new
    the session.

Two more things are proved. Deleting is done in steps of at most 500 results, and a deleted game stays in
the queue until it has none left. And cutting an overlong day to a whole one, after the machine's date is
set back, changes nothing else of the game. Only the host can move a day's end in any other way, short of
nightfall.

### Where the proofs stop

- They cover the calls that return, and take the store's word for what its tables do.
- **Rule 7 allows clues.** A clock's face is meant to be one, and what's left of a large correction gives
  the true time to within 2,000 ticks. src/secrecy.stet lists the fields that may be known. The proof
  wouldn't notice a secret being copied into one of those, other than `bias` and `holdover`, or into a
  night's results.
- Rule 7's proof of secrecy leaves out `GET /games`, the replies and refusals of writes, and timing. For a
  clock's fault, it also leaves out how `GET /games/ID` looks up the game's islands.
- Rule 9's proof wouldn't notice a saved game being copied under a new id.
- Rules 5 and 10, and that a host keeps no island, are proved of a server that started empty.
- The sums in rule 11 are in src/by_hand.stet and src/budget.stet. They share the table of clocks with
  the code.

## What's checked as it runs

The store also checks each change before it's saved, and refuses one that would set a clock back,
overspend or refund an allowance, skip or repeat a night, alter a result, move a score by anything
but a night's points, or touch someone else's island or game. No route is let off these, or their proofs.

The limits on games and players are only checked in that way. The job that ends a day checks that its
time is up, on every call.

package.stet limits which modules may read a clock's fault, or call what would give away the true
time, and lets just one read the hosting key, and one remove an account. The compiler checks that.

## What's only tested

Everything in this list has tests and no proof.

- **Requests.** Signing in works, each handler passes on the real caller, and replies are written as JSON.
  A fair request is accepted. Only the right people may read each route, and games are kept apart.
- **Saving and showing.** A claim, correction, trim or spoil is saved as it was sent, and so is an accepted
  step. An island shows each clock's saved `age`, `correction` and `trim`, and a report shows its `error`,
  `rate` and `spoiled_by`.
- **Scores (rules 1 and 6).** The standings are right. A claim for a day that isn't today is refused, and is
  never scored.
- **Readings (rules 2 and 4).** An unspoiled lighthouse is right. `outvoted` names the right islands, and
  the later of two equally narrow readings is the one that votes.
- **Drift.** Clocks drift with age and temperature as the guide says. Only that they keep within their
  budgets is proved.
- **Secrets and spoils (rule 7).** No route at all gives away a secret. Each test of that plays two worlds
  that differ only in a spoil, a fault that's at work, or the true time, and compares what's sent. Another
  lists the fields that a player is sent, and another shows that the true time can't be worked out from
  last night's. A spoil reaches just the clock that it names, for just one day.
- **The hosting key (rule 9).** It's read from `HOSTING_KEY`, and a short or empty one stops the server. No
  other request needs it, and it's in no reply, log or saved data.
- **Budgets (rules 10 and 11).** The player was shown every number that a budget uses: a test works each
  one out by hand from their other replies. The code's table of clocks is the guide's. Following the
  budget scores well, and it's refused after the last night.
- **Steps (rule 12).** A clock can be stepped again the next day, and a step leaves it no further ahead of
  the true time than a day's correction can undo. A refused step gets the right status and message, and a
  repeat of a step gets the same reply while memory isn't short.
- **Passwords (rule 13).** The library refuses a wrong or missing one, and then deletes nothing.
- **Time and crashes.** Night falls by the wall clock, and a day with more than its length left is cut to a
  whole day within a minute. Nothing is lost or done twice after a crash, or when requests come at once.
- **Old data.** A game from before there were budgets or steps opens and carries on.
- **Size.** The built server plays the largest game, of 50 players and 365 nights (test/run.stet). When
  such games have filled its memory, a game can still be deleted at `48M` (test/full_48m.stet), and a game
  or an account at `112M` (test/full.stet).

To run all of the proofs and tests:

    stet prove --thorough
    stet test --thorough --scripts
