# Notes

## Rules that must always hold

1. A range that misses the true time always scores below one that contains it.
2. A reading's range includes the whole uncertainty of its round trip, in whole ticks.
3. No correction makes a clock run backward.
4. If most of the islands that I asked were right, the range that a majority agree on has the true
   time in it. An island is right if all of its current readings were. A reading that's no longer
   current never votes, and one whose island hasn't changed its answer is always current.
5. Nobody gets more readings in a day than the allowance.
6. Each night is scored once, and its scores never change.
7. Nobody is told the true time or the spoiled clock early, and nobody else can touch my island. A
   spoiled clock is a secret until the report of the night that it affected. A budget may point to it,
   or come close to the true time, since that's only a sum on my own clues.
8. A suggested correction always sets the clock to a time that more than half of the islands that I
   asked allow. An island allows the times in the reading that it votes with.
9. When a hosting key is set, nobody starts a game without it.
10. If I claim a clock's `safe_margin`, and don't adjust it again that day, I hit, unless that clock is
    spoiled or my `majority` was wrong. A step counts as adjusting it, since a step can change what's
    in by nightfall.
11. The budget tells me nothing that I couldn't work out from the guide and from what I've already
    been shown. Whatever my island or a report had on show counts, whether or not I looked. So
    `holdover` counts what was fed in overnight, even if I replace the rest of that correction unseen.
12. A step changes only the clock that I named, and never the time that it's set to: its face plus its
    correction is the same before and after. No clock is stepped twice in a day, or to more than 5,400
    ticks past its `holdover`, or, if it has none, past the face that it had.
13. Nobody deletes an account without its password.

## Other rules that a user would notice

GUIDE.md has the rules of play. These aren't in it, or in SPEC.md or README.md.

### Games and islands

- A game has 1 to 365 nights, an allowance of 1 to 50, and days of 10 seconds to a week. Its first
  day begins when it's started.
- A game has at most 50 players. A member hosts at most 50 games, and keeps at most 500 islands. A game
  is kept until its host deletes it, and counts toward those limits even when it's over.
- Every game has three lighthouses, which the service keeps, so a first player has someone to ask. They're
  in each night's report, but not in the standings, where players who tie share a place.
- Anyone with the invitation may join until the game is over. They start with no points, with clocks
  that are within 3,000 ticks of the truth, and with a claim of 5,000 on the quartz.
- An island's name is 1 to 40 lower-case letters, digits or hyphens, and is unique in its game.
- A game that's over can still be read, but for its budgets, which get 409 `game_over`. A host who asks
  for a budget gets 403 `is_host` even then. To an outsider, a game doesn't exist (404).
- A deleted game is gone at once, and its nights are erased in the background.
- A missing or wrong hosting key is refused before the body is checked, and even on a repeat of a
  request that had the right one. A `Hosting-Key` header that's sent twice counts as wrong.

### A day's play

- A correction or a margin is at most 86,400,000 ticks, and a trim at most 43,200 either way. No
  correction is suggested that would be over that limit.
- A refused request costs no allowance. Readings and unspent allowance are gone at nightfall.
- An island answers for free, and as its claim stands at that moment, so a player can mislead others.
- A reading is only compared with its island's latest, so it's current again if the island goes back to
  that answer.
- Two stretches with no tick between them are one of `places`, which is shown even with no `majority`.
- A player who makes no claim is scored on their last one.
- A claim's `day` is from 1 to 365, and null is the same as leaving it out. Every other refusal comes
  before `not_today`.
- A new spoil replaces the night's earlier one. None can be ordered on the last day.
- Nights that fell before the server had budgets teach them nothing. Such a clock has the table's
  `bias` and no `holdover` until the next night falls, though its age counts.

### Nightfall and the date

- The true time doesn't follow the wall clock, or a player's own watch would beat every clock.
- A request that arrives just after nightfall counts for the new day, unless it names the old one.
- A day that's ended early, or more than a tenth of a day late, is followed by a whole day from then.
  So an outage costs one night at most.
- A day that has more than its `day_seconds` left, as when the machine's date is set back, is set within a
  minute to end a whole day from then. Any night that fell under a wrong date stands. So a date that's
  briefly far behind also costs a night, when it's put right.
- A change of the machine's date by over 30 days, either way, ends a session.

### Leaving

- A player can't leave a game, since rejoining would wipe a bad score. Deleting an account deletes its
  islands, their outcomes, and the games that it hosts.
- After five wrong passwords, a try at deleting an account is slowed, and may get 429 in place of 403. A
  body that can't be read gets 400 or 415.
