# The Island Clockmakers

A timekeeping game for newcomers to running a time server, served as JSON over HTTP. Each player
nurses three drifting clocks, spends a daily allowance on delayed readings from other islands, and
scores each night by the narrowest true claim about the time. An error budget shows them what margin
is safe to claim, and a clock that's far behind can be stepped forward. The host may secretly spoil a
clock.

[GUIDE.md](GUIDE.md) teaches the game and lists every request. The server also serves it at `/`.

## Running it

    stet build
    tmp/main

It listens on `HOST` and `PORT` (127.0.0.1:8080), and saves its data in the folder `DATA` (data).
With no hosting key set, this plays a first day, in which the host ends the day early:

    send() { curl -s -X "$2" "127.0.0.1:8080$3" -H "Authorization: Bearer $1" ${4:+--json} ${4:+"$4"}; echo; }
    field() { sed "s/.*\"$1\":\"\([^\"]*\)\".*/\1/"; }
    sign_up() { curl -s 127.0.0.1:8080/join -d "name=$1&password=a+long+password" | field token; }

    hana=$(sign_up hana); ann=$(sign_up ann)
    started=$(send $hana POST /games '{"title": "Spring class"}')
    game=/games/$(echo "$started" | field id)
    send $ann POST /islands "{\"name\": \"skye\", \"invitation\": \"$(echo "$started" | field invitation)\"}"

    for from in gannet petrel albatross; do send $ann POST $game/readings "{\"from\": \"$from\"}"; done
    fix=$(send $ann GET $game/island | sed 's/.*"kind":"quartz"[^}]*"suggested_correction":\([-0-9]*\).*/\1/')
    send $ann PATCH $game/clocks/quartz "{\"correction\": $fix}"
    safe=$(send $ann GET $game/budget | sed 's/.*"quartz"\(.*\)"chronometer".*/\1/; s/.*"safe_margin":\([0-9]*\).*/\1/')
    send $ann PUT $game/claim "{\"clock\": \"quartz\", \"margin\": $safe, \"day\": 1}"
    send $hana POST $game/nights '{"day": 1}'

It opens data from before there were budgets or steps. Once it has saved an island, those earlier builds
won't open it again, so take a backup if you may want to go back.

If you limit its memory with `STET_MEMORY`, give it at least `112M`. With less, a full server has no room to
check a password, so logging in or deleting an account may get 503 until a game is deleted.

### In public

**Set `HOSTING_KEY` on a public server.** Without it, anyone who signs up can start games until memory
is full. Then no night falls and no reading is taken in any game, until some game's host deletes it.

Use a random value, such as one from `openssl rand -hex 16`, and share it with the people you trust to
host. They send it in the header `Hosting-Key` to start a game. The server won't start if it's set to
fewer than 16 characters, or is empty. A header can't carry a line break, or a space at either end, so
with such a key nobody could host.

The key doesn't protect against:

- **Anyone who has it.** The largest game takes about 2 MB of memory, and each account may host 50.
- **Games that are already there.** Setting or changing the key removes none. Their hosts can still play
  them out, and nobody else can delete them.
- **Strangers who sign up,** or who join a game whose invitation they have. Accounts take memory too,
  and so do the replies that are kept for a player's `Idempotency-Key`s.
- **Guessing, listening in or a flood of requests.** Wrong keys lock nobody out, and the server
  speaks plain HTTP, so put it behind a proxy that has TLS and doesn't log the header.

## What's proved

The numbers are those of the rules in [NOTES.md](NOTES.md). "Where the proofs stop", below, has the gaps
that several of them share.

1. **A miss scores below any hit,** on any night, and a narrower hit never scores less than a wider
   one. The range that's scored is the claimed clock's face at nightfall, give or take the margin.
   A night's report shows each island's saved range and points. The standings are only tested.
2. **A reading's range is the other island's answer, widened by the whole round trip.** If the answer
   was right, so is the range, however the delay was split. Its ends are whole ticks. The answer is
   the named island's claimed clock, corrected, with its margin. That an unspoiled lighthouse is
   right is only tested.
3. **No correction makes a clock run backward.** Whatever its correction, trim and fault, a running
   clock keeps within 1% of the true pace. No route or job sets a saved clock back, even by a step.
4. **If most of the islands that a player asked were right, the `majority` that they're shown holds
   the true time.** An island counts once, however often it was asked, and is right if all of its
   current readings were. Most of the islands have a current reading that holds each end of `majority`.
   `places` are just the ticks that have the `votes` shown, in order and not touching. If each island was
   asked once, no tick has more votes, and `best` covers every place. `outvoted` is only tested.

   **An island votes with the narrowest of its current readings, and never with another.** A reading is
   always current if its island gave the same answer when it was last asked. **A change that's small
   enough to hide in the round trips may go unnoticed.** Such a change leaves the margin the same, and
   moves the time by at most the two readings' round trips together. That a tie goes to the later reading
   is only tested.
5. **No island ever has more readings than its game's allowance,** and only a night renews that.
   Every reading that's sent counts against it, and an island is refused for its allowance just when
   it has had it all.
6. **A night scores every island of its game, against that game's own true time at nightfall,**
   whichever route or job makes it fall. Nothing but a night moves the true time or a score. Nights
   fall one at a time, and an outcome never changes, though it's deleted with its island.
7. **Nobody is shown the true time or the spoil early.** The replies to `GET` for a game, an island, a
   budget, a night's report and the spoil, and their refusals, stay the same if the true time, a
   clock's fault or bias, or an island's current is changed. Only the host's depend on tonight's
   spoil. A night's outcomes record only the faults that were at work on its evening. A reading is
   made of the other island's answer and the delays, and nothing else.

   **Nobody else can touch an island.** By day only its keeper changes it, and a night leaves its
   keeper and its claim alone. Only its keeper adds or removes it, unless its host deletes the whole
   game. Whoever starts a game is its host, and keeps no island in it, since they know the spoil.

   **Only the host orders a spoil.** It names an island of the game, and is called off if that island
   is removed. That it reaches just the clock that it names, for just one day, is only tested.
8. **A suggested correction sets the clock to a time that more than half of the islands that were
   asked allow,** each by the reading that it votes with. That time is the middle of `best`. There's a
   suggestion just when that tick has the `votes` shown, they're a majority, and the correction is within
   its limit.
9. **When a hosting key is set, no route or job makes a new game without it.** Only `POST /games` makes
   one, and only after a `Hosting-Key` header has matched the key byte for byte. Reading the key from
   `HOSTING_KEY` is only tested. The proof wouldn't notice a saved game being copied under a new id.
10. **A claim of a clock's `safe_margin` hits,** if that clock isn't adjusted or stepped later that day,
    isn't spoiled, and any `majority` that was shown with it holds the true time. On the same terms the
    clock isn't suspect, and its error at nightfall is within the budget's `error`. A clock's real bias
    is always within `bias`, and an unspoiled clock's `holdover` always holds the true time.
11. **Each field of a budget is the guide's sum,** and is null just when the guide says. The sums use only
    the forecast, `majority`, each clock's face, age, correction and trim, and each night's results. A
    new clock has the table's `bias` and no `holdover`, and only a night changes those. That the player
    was shown all of these numbers is only tested.
12. **A step leaves a clock's face plus its correction the same,** and its correction at 0. What its
    island tells others doesn't change. No route or job moves a face by day in any other way.

    **A step changes only the clock that was named,** and nothing else of that island or any other. The
    clock keeps its trim, age, bias, fault and holdover. **No clock is stepped twice in a day.** A clock
    refuses a step just when it has been stepped already, its correction isn't positive, or the step would
    go too far, and then nothing changes. That it can be stepped again the next day is only tested.

    **By day, no route or job puts a face more than 5,400 ticks past the late end of its `holdover`,** or
    past the face that it had if it has none. That this leaves it within a day's correction of the true
    time is only tested.
13. **The server library is always told to ask for the password** when it deletes an account, however new
    the session. That it then refuses a wrong or missing one, and deletes nothing, is only tested.

**Deleting is done in small steps,** of at most 500 outcomes, and a deleted game stays in the queue
until it has none left. That those steps succeed when memory is full is only tested.

### Where the proofs stop

- They cover the calls that return, and take the store's word for what its tables do. Signing in,
  a handler's passing on the real caller, and writing a reply as JSON are only tested.
- **They're about what's saved.** It's only tested that a claim, correction, trim or spoil is saved as it
  was sent, and that an accepted step is saved. It's also only tested that an island shows each clock's
  saved `age`, `correction` and `trim`, and a report its `error`, `rate` and `spoiled_by`.
- **They're about accounts, not people.** Someone with two accounts gets two allowances and two votes.
  A host can play in their own game from a second account, knowing the spoil. A player who deletes their
  account can rejoin afresh. A host can't approve or remove a player, or change the invitation.
- **Rule 7 allows clues.** A clock's face is meant to be one, and what's left of a large correction gives
  the true time to within 2,000 ticks. src/secrecy.stet lists the fields that may be known. The proof
  wouldn't notice a secret being copied into one of those, other than `bias` and `holdover`, or into a
  night's results.
- Rule 7's proof of secrecy leaves out `GET /games`, the replies and refusals of writes, and timing. For a
  clock's fault, it also leaves out how `GET /games/ID` looks up the game's islands.
- Rules 5 and 10, and that a host keeps no island, are proved of a server that started empty. That a
  game from before there were budgets or steps opens and carries on is only tested.
- The sums in rule 11 are in src/by_hand.stet and src/budget.stet. They share the table of clocks with
  the code, and a test compares that with the guide's.

## What's checked as it runs

The store also checks each change before it's saved, and refuses one that would set a clock back,
overspend or refund an allowance, skip or repeat a night, alter an outcome, move a score by anything
but a night's points, or touch someone else's island or game. No route is let off these, or their proofs.

The limits on games and players are only checked in that way. The job that ends a day checks that its
time is up, on every call.

package.stet limits which modules may read a clock's fault, or call what would give away the true
time, and lets just one read the hosting key, and one remove an account. The compiler checks that.

## What's only tested

- Who may read each route, and that games are kept apart.
- That no route at all gives away a secret. Each test plays two worlds that differ only in a spoil, a
  fault that's at work, or the true time, and compares what's sent. Another lists the fields that a
  player is sent, and another that the true time can't be worked out from last night's.
- That a short hosting key stops the server, that no other request needs the key, and that it's in no
  reply, log or saved data.
- That a fair request is accepted.
- That a budget is refused after the last night, and that following it scores well. Another test works
  out each budget by hand from the player's other replies, and compares it with what's sent.
- The status and message that a refused step gets, and that a repeat of a step gets the same reply.
- That a claim for a day that isn't today is refused, and is never scored.
- How clocks drift with age and temperature, beyond keeping within their budgets.
- Nightfall by the wall clock, and that nothing is lost or done twice after a crash or when requests
  come at once.
- That a day with more than its length left is cut to a whole day within a minute. It's proved that this
  changes nothing else of the game, and that only the host can move a day's end in any other way, short
  of nightfall.

test/run.stet plays the largest game, of 50 players and 365 nights, on the built server.
test/full.stet fills that server's memory with such games, and then deletes some. It does that at 112M,
and test/full_48m.stet deletes one at 48M.
test/empty_key.stet checks that it won't start with an empty hosting key.
