# How to play The Island Clockmakers

You keep three clocks on an island, and none of them is right. Each day you make one claim: "When
night falls, the true time will be within this many ticks of this clock." The narrower it is, the
more it earns, but only if it's true. People who run time servers make the same promise.

A tick is a millisecond of island time, and a day is about 86,400,000 of them. While you play a day,
the true time stands still at sunset, so take as long as you like. Night falls three island hours
later, which is an eighth of a day. The night then lasts from 41/48 to 43/48 of a day, until the next
sunset, and nobody knows just how long.

## A day

1. **Ask other islands for readings.** You have a daily allowance. You can ask any player, or the
   lighthouses `gannet`, `petrel` and `albatross`, which are set right each night.

   A reply spends time at sea. You're told the round trip, but not how it was split between the way
   out and the way back, and the two are seldom equal. So a reading's `range` is what the island
   `said`, with the whole round trip added to its late end. A lighthouse says the time to within 10
   ticks. A player's island says what their claim would: their clock, corrected, with their margin.

2. **See where they agree.** Each island that you asked has one vote, with its narrowest current reading.
   `best` is where most agree, and `votes` is how many do. `majority` is wider, but holds the true
   time as long as more than half of them were right. Ask three, and one liar can't pull `majority`
   off the truth.

   If an island has changed its answer, ask it again. Its latest reading is always *current*. An earlier
   one is current only if its `said` is just as wide, and their two `range`s overlap by at least that
   width. A width is the late end less the early end. Every reading is listed, current or not.

   `places` lists the ranges that have that many votes, earliest first. If it has more than one,
   there's a tie, and `best` stretches over them all, gaps included. Your readings can't say which
   place is right, but asking another island may settle it.

3. **Correct a clock.** Its `suggested_correction` would set it to the middle of `best`. It's null if
   there's no `majority`, or if there's a tie and that middle is in none of the `places`.

   A clock doesn't jump unless you step it, as described below. It runs a little fast or slow until
   the correction is in, by at most 5,400 ticks in an evening and about 37,800 overnight, so a large
   one takes days. A new `correction` replaces what's left of the last one. A `trim` is added to the
   clock's rate, and stays until you change it.

4. **Claim.** Choose a clock and a `margin`. Leave room for what the readings couldn't tell you, and
   for an eighth of a day's drift. Your claim stands, night after night, until you change it.

   Send today's `day` with it. If night has just fallen, it then gets 409 `not_today`, and your earlier
   claim stands. Without that it would be scored the next night, when its margin may be too narrow.

| Margin | 0 | 25 | 50 | 200 | 450 | 5000 | a miss |
|-|-|-|-|-|-|-|-|
| Points | 1000 | 667 | 500 | 200 | 100 | 10 | -500 |

A hit earns 100,000 / (100 + 2 x margin), rounded up. On your first day, ask the three lighthouses,
and let your error budget choose the margin, as in the example below.

## Getting better

A rate is how many ticks a clock gains in a day. It's the sum of a secret bias, the weather, the
clock's age, a fresh wander each evening and night, and your trim.

| Clock | For each degree over 20 | For each day of age | Bias, up to | Wander, up to |
|-|-|-|-|-|
| pendulum | -80 | 2 | 2000 | 40 |
| quartz | -20 | 8 | 800 | 240 |
| chronometer | 10 | 60 | 1500 | 200 |

The evening's temperature is within 3 degrees of your `forecast`. Each night's report gives the true
time at nightfall, how far each clock was ahead (`error`), and the `rate` that it ran at that evening,
trim included. Work out the bias from a few of those, and trim it away with the weather and the age.

Each link is lopsided in its own way, and stays so. Asking again may find a calmer sea, but only
asking elsewhere cancels that. Other players are much nearer than the lighthouses, so a careful
neighbor is worth a reading, and a careless one is worth outvoting.

## Your error budget

A real time server adds up all that could be wrong with its clock. `GET /games/ID/budget` does that
sum for each of yours, from this guide and what you've been shown. It's free, changes nothing, and
follows each reading, correction, trim and step at once.

A clock's *known part* on a day is what the table gives for its age and that day's `forecast`, plus
its trim. Its *slack* is its wander plus three degrees' worth of weather, which is 300 for a quartz.
Every range includes its ends, and a drift drops its fraction, toward zero.

- `bias` starts at the table's bound, either way. Each night, for all three clocks, it keeps only the
  values within the slack of the reported `rate`, less that evening's known part and any `spoiled_by`.
- `rate` is `bias` plus today's known part, widened by the slack each way.
- `suggested_trim` is the present trim, less the middle of `rate`, with the middle rounded down.
- `holdover` is what the clock alone says of the true time at sunset. It's the face before any step
  today, less last night's reported `error`, the correction that was fed in overnight, and a night's
  drift. That's at any `rate`, with the trim that it had then, for a night of any length. It stays the
  same all day, and is null on your first.
- `is_suspect` is true if `holdover` and `majority` share no tick. Then either the clock is spoiled,
  or your `majority` is wrong.
- `error` is how far ahead the clock may be at nightfall. It's the face, plus the part of the correction
  that will be in by then, plus an eighth of a day at any `rate`, less the true time at sunset. That's
  anywhere in `majority`, or in `holdover` if you have no `majority`. It's null if you have neither,
  or if the clock is suspect.
- `safe_margin` is the larger end of `error`, ignoring signs. It's null if `error` is, or if it's over
  86,400,000, which is the most that you can claim.

Claim a clock's `safe_margin`, and don't adjust or step it again that day, and you'll hit, unless that
clock is spoiled or your `majority` was wrong. It's only good for that night, so look again each day. You
may still gamble on less.

### An example

It's your first day, and the forecast is 23. Your quartz shows 1000, and your readings give a `majority`
of 100 to 300. Three degrees of heat make its known part -60, so its `rate` is -1160 to 1040, which is
-145 to 130 ticks in an evening. That makes its `error` 555 to 1030, and its `safe_margin` 1030.

1. **Take the trim.** Its `suggested_trim` is 60. With that set, `rate` is -1100 to 1100, and `error` is
   563 to 1037.
2. **Take the middle of `error` off the correction.** The middle is 800 and the correction was 0, so
   set it to -800. Now `error` is -237 to 237, and `safe_margin` is 237.
3. **Claim by the clock with the least `safe_margin`,** once you've done the same for the other two.
   That's the quartz, and a margin of 237 earns 175.

That night's report gives it a `rate` of 660. The trim had canceled the weather, so its `bias` is within
300 of that, and is now 360 to 800. As `bias` narrows, so do your margins.

Only 5,400 ticks of a correction are in by nightfall, and `error` counts no more. So if a clock is
further off than that, use its `suggested_correction` in step 2, or you may overshoot.

## Stepping a clock

A real time server that's far off doesn't wait for a correction to be fed in. It steps its clock.
`POST /games/ID/clocks/quartz/step` puts in what's left of that clock's correction at once, so the face
moves by that much and the `correction` becomes 0. It costs no allowance, and doesn't change how the
clock drifts, its `bias` or `holdover`, or what your island tells others.

**A step is worth taking when a clock is more than 5,400 ticks behind,** as it may be after time away.
A smaller correction is in by nightfall anyway. Say that you're back after 12 nights, and your pendulum
has lost about 1,700 ticks a day. It shows 1,036,780,000, and its `holdover` is 1,036,799,487 to
1,036,800,537. Your readings agree with that: `best` and `majority` are 1,036,799,900 to 1,036,800,100.

1. **Set its `suggested_trim` and its `suggested_correction`,** which is 20,000. Its `rate` is now -560
   to 560, but its `safe_margin` is still 14,770, which earns 4.
2. **Step it.** It shows 1,036,800,000, and its `safe_margin` is 170, which earns 228.
3. **Claim last,** by the budget as it is after the step.

**A step only goes forward,** since no correction may make a clock run backward. If a clock is far ahead,
set its correction, and claim by another while that's fed in.

**A step can't be taken back, so it can't go far past the clock's own `holdover`.** It may put the face
at most 5,400 ticks past the late end of that, whatever your readings say. If the clock has no `holdover`,
as on your first day, the step may be at most 5,400. A correction of any size can still be fed in.

Each clock may be stepped once a day. A second step gets 409 `cannot_step`, and so does one that would go
too far, or whose correction is 0 or negative. A refused step changes nothing, and doesn't use up that
day's.

## The host

Each night the host may spoil one clock, even a lighthouse's, by adding up to 5,000 to its rate,
either way. That starts after the night's scoring, and lasts until the next nightfall, whose report
gives it as `spoiled_by`. If one of your clocks is much further off at sunset than you expected,
claim by another. The budget calls such a clock suspect, but only once you have a `majority`. And a
small spoil can pass unnoticed, by leaving `holdover` close enough to touch it, and still make you miss.

## Requests

Bodies are JSON. Send the `token` from signing up or logging in as `Authorization: Bearer TOKEN`.
To retry a request in a game safely, send the same `Idempotency-Key` header each time. A refusal has
an `error` code and a `message`.

If the server has a hosting key, `POST /games` needs it too, as the header `Hosting-Key: KEY`, or it
gets 403 `hosting_key_needed`. Ask whoever runs the server. No other request needs it.

| Who | Request | Body, or what it shows |
|-|-|-|
| Anyone | `GET /` | This guide |
| Anyone | `POST /join`, `POST /login` | `{"name": "ann", "password": "a long password"}` |
| Member | `POST /logout`, `DELETE /me` | To leave, `{"password": "a long password"}`. A wrong or missing one gets 403 |
| Member | `POST /games` | `{"title": "Spring class", "nights": 14, "allowance": 6, "day_seconds": 86400}`, of which only the title is needed |
| Member | `GET /games` | The games that you host or play |
| Member | `POST /islands` | `{"invitation": "from the host", "name": "skye"}` |
| Player | `GET /games/ID/island` | Your clocks, your readings and where they agree |
| Player | `GET /games/ID/budget` | How wrong each of your clocks may be. It costs no allowance |
| Player | `POST /games/ID/readings` | `{"from": "gannet"}` |
| Player | `PATCH /games/ID/clocks/quartz` | `{"correction": -120, "trim": 300}`, or either one |
| Player | `POST /games/ID/clocks/quartz/step` | No body. Puts in a positive correction at once |
| Player | `PUT /games/ID/claim` | `{"clock": "quartz", "margin": 300, "day": 1}`, of which the day may be left out |
| Both | `GET /games/ID` | The day, when it ends, and the standings |
| Both | `GET /games/ID/nights/1` | A night's report |
| Host | `PUT /games/ID/spoil` | `{"island": "gannet", "clock": "maser", "rate": 400}`. `GET` shows it, and `DELETE` calls it off |
| Host | `POST /games/ID/nights` | `{"day": 1}` ends that day now, without waiting for its time |
| Host | `DELETE /games/ID` | Deletes the game for everyone |
