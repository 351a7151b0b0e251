# Reviews

## 2027-01-07, after steps were added (9628f26)

**No bug found.**

### What was tried, on the built server

- A 365-night game of eight players who made random readings, corrections, trims and steps, at their
  limits too, with spoils and nine kills. Each day's agreement, budget and points matched a separate
  model of GUIDE.md. So did about 5,600 steps and refusals. All 1,853 safe margins that rule 10 covers
  hit, the standings added up, and no old report changed.
- A host, an outsider and a caller with no token on a step. Malformed and out-of-range bodies, odd
  names, titles and paths, a finished game, and the limits of 50 players and 50 games.
- A step repeated under its key after a restart, a night and the game's deletion, and that key reused
  for another clock or player. Steps, readings and ends of a day, each sent 30 at a time.
- Fifty full games with 10-second days, killed four times while busy. Each night fell once.
- Data from the last build before budgets, with a spoil at work. It opened, and could be stepped. A
  data file cut in half, and a second server on the same folder, were both refused at the start.
- The README's first day, which works as written.

### For the owner to decide

The project's own pages name each of these gaps. They're here because they can hurt a player.

1. **A clock that's ahead can't be stepped, and that's most of those that need it.** After 20 nights
   untended, 124 of 150 clocks were over 5,400 ticks off. Of those, 80 were ahead and got 409
   `cannot_step`, including 38 of 45 chronometers, which gain as they age. This is NOTES.md's open
   question. The ticket wants them mended, and SPEC.md says that no clock runs backward.
2. **One wrong step can ruin a clock for the rest of a game.** Two players set their claimed clocks
   10,000,000 ticks ahead. A third asked them and `gannet`, took the `suggested_correction` of
   9,997,056, and stepped. The budget gave a `safe_margin` of 350, and the claim missed. Corrected
   every day, that clock was right again on day 235, and a usual game has 14. Unstepped, at most about
   43,000 ticks would have gone in by the next day. The guide warns of it, but the step asks nothing.
3. **A second account gets around the rules for one player.** The host's second account can join their
   game, and so play knowing the spoil. The two liars above could be one person. Anyone with the
   invitation can take all 50 places, and the host can't remove them or change it.
4. **Deleting an account wipes a bad score.** A player on -490 deleted theirs, signed up under the same
   name, and rejoined as the same island with 0. Their rows also left the earlier nights' reports.
5. **One player can stop every game, even with a hosting key set.** With `STET_MEMORY=48M`, one player
   sent 38,267 corrections in 25 seconds, each under a new `Idempotency-Key`. Another game's readings
   and nights then got 507. With more memory it would take more accounts, since each may have
   100,000 keys.
6. **A large correction tells a player the true time without a reading.** With 100,000 set on a spare
   clock, last night's true time and what was left of the correction gave the next sunset to within
   2,000 ticks, on 99 days of 99. An unspoiled clock's `holdover` is about as good, so this gains little.

### What's called proved

In a scratch copy, these slips were made together, and `stet prove` still passed. README.md now says that
these jobs are only tested.

- A claim was saved with half of the margin that was sent.
- A night's report showed the wrong `error` and `rate` for each clock, and hid a negative `spoiled_by`.
- An island showed the wrong `age`, and its `correction` and `trim` swapped.
- A spoil that was ordered for one island gave a fault to the others too.
