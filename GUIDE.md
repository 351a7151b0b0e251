# How to play The Island Clockmakers

You keep three clocks on an island, and none of them is right. Each day you make one claim: "When
night falls, the true time will be within this many ticks of this clock." The narrower it is, the
more it earns, but only if it's true. People who run time servers make the same promise.

A tick is a millisecond of island time, and a day is about 86,400,000 of them. While you play a day,
the true time stands still at sunset, so take as long as you like. Night falls three island hours
later, which is an eighth of a day. Nobody knows just how long the night will last.

## A day

1. **Ask other islands for readings.** You have a daily allowance. You can ask any player, or the
   lighthouses `gannet`, `petrel` and `albatross`, which are set right each night.

   A reply spends time at sea. You're told the round trip, but not how it was split between the way
   out and the way back, and the two are seldom equal. So a reading's `range` is what the island
   `said`, with the whole round trip added to its late end. A lighthouse says the time to within 10
   ticks. A player's island says what their claim would: their clock, corrected, with their margin.

2. **See where they agree.** Each island that you asked has one vote, with its narrowest reading.
   `best` is where most agree, and `votes` is how many do. `majority` is wider, but holds the true
   time as long as more than half of them were right. Ask three, and one liar can't pull `majority`
   off the truth.

   `places` lists the ranges that have that many votes, earliest first. If it has more than one,
   there's a tie, and `best` stretches over them all, gaps included. Your readings can't say which
   place is right, but asking another island may settle it.

3. **Correct a clock.** Its `suggested_correction` would set it to the middle of `best`. It's null if
   there's no `majority`, or if there's a tie and that middle is in none of the `places`.

   A clock never jumps. It runs a little fast or slow until the correction is in, by at most 5,400
   ticks in an evening and about 37,800 overnight, so a large one takes days. A new `correction`
   replaces what's left of the last one. A `trim` is added to the clock's rate, and stays until you
   change it.

4. **Claim.** Choose a clock and a `margin`. Leave room for what the readings couldn't tell you, and
   for an eighth of a day's drift. Your claim stands, night after night, until you change it.

| Margin | 0 | 25 | 50 | 200 | 450 | 5000 | a miss |
|-|-|-|-|-|-|-|-|
| Points | 1000 | 667 | 500 | 200 | 100 | 10 | -500 |

A hit earns 100,000 / (100 + 2 x margin), rounded up. On your first day, ask the three lighthouses,
take the suggested correction for your quartz clock, and claim a margin of 300.

## Getting better

A rate is how many ticks a clock gains in a day. It's the sum of a secret bias, the weather, the
clock's age, a fresh wander each evening and night, and your trim.

| Clock | For each degree over 20 | For each day of age | Bias, up to | Wander, up to |
|-|-|-|-|-|
| pendulum | -80 | 2 | 2000 | 40 |
| quartz | -20 | 8 | 800 | 240 |
| chronometer | 10 | 60 | 1500 | 200 |

The evening's temperature is within 3 degrees of your `forecast`. Each night's report gives the true
time at nightfall, how far each clock was ahead (`error`), and the `rate` that it ran at that evening,
trim included. Work out the bias from a few of those, and trim it away with the weather and the age.

Each link is lopsided in its own way, and stays so. Asking again may find a calmer sea, but only
asking elsewhere cancels that. Other players are much nearer than the lighthouses, so a careful
neighbor is worth a reading, and a careless one is worth outvoting.

## The host

Each night the host may spoil one clock, even a lighthouse's, by adding up to 5,000 to its rate,
either way. That starts after the night's scoring, and lasts until the next nightfall, whose report
gives it as `spoiled_by`. If one of your clocks is much further off at sunset than you expected,
claim by another.

## Requests

Bodies are JSON. Send the `token` from signing up or logging in as `Authorization: Bearer TOKEN`.
To retry a request in a game safely, send the same `Idempotency-Key` header each time. A refusal has
an `error` code and a `message`.

If the server has a hosting key, `POST /games` needs it too, as the header `Hosting-Key: KEY`, or it
gets 403 `hosting_key_needed`. Ask whoever runs the server. No other request needs it.

| Who | Request | Body, or what it shows |
|-|-|-|
| Anyone | `GET /` | This guide |
| Anyone | `POST /join`, `POST /login` | `{"name": "ann", "password": "a long password"}` |
| Member | `POST /logout`, `DELETE /me` | To leave, `{"password": "a long password"}` |
| Member | `POST /games` | `{"title": "Spring class", "nights": 14, "allowance": 6, "day_seconds": 86400}`, of which only the title is needed |
| Member | `GET /games` | The games that you host or play |
| Member | `POST /islands` | `{"invitation": "from the host", "name": "skye"}` |
| Player | `GET /games/ID/island` | Your clocks, your readings and where they agree |
| Player | `GET /games/ID/budget` | How wrong each of your clocks may be. It costs no allowance |
| Player | `POST /games/ID/readings` | `{"from": "gannet"}` |
| Player | `PATCH /games/ID/clocks/quartz` | `{"correction": -120, "trim": 300}`, or either one |
| Player | `PUT /games/ID/claim` | `{"clock": "quartz", "margin": 300}` |
| Both | `GET /games/ID` | The day, when it ends, and the standings |
| Both | `GET /games/ID/nights/1` | A night's report |
| Host | `PUT /games/ID/spoil` | `{"island": "gannet", "clock": "maser", "rate": 400}`. `GET` shows it, and `DELETE` calls it off |
| Host | `POST /games/ID/nights` | `{"day": 1}` ends that day now, without waiting for its time |
| Host | `DELETE /games/ID` | Deletes the game for everyone |
