# Reviews

## 2027-01-07, after steps were added (9628f26)

**No bug found.**

### What was tried, on the built server

- A 365-night game of eight players who made random readings, corrections, trims and steps, at their
  limits too, with spoils and nine kills. Each day's agreement, budget and points matched a separate
  model of GUIDE.md. So did about 5,600 steps and refusals. All 1,853 safe margins that rule 10 covers
  hit, the standings added up, and no old report changed.
- A host, an outsider and a caller with no token on a step. Malformed and out-of-range bodies, odd
  names, titles and paths, a finished game, and the limits of 50 players and 50 games.
- A step repeated under its key after a restart, a night and the game's deletion, and that key reused
  for another clock or player. Steps, readings and ends of a day, each sent 30 at a time.
- Fifty full games with 10-second days, killed four times while busy. Each night fell once.
- Data from the last build before budgets, with a spoil at work. It opened, and could be stepped. A
  data file cut in half, and a second server on the same folder, were both refused at the start.
- The README's first day, which works as written.

### For the owner to decide

The project's own pages name each of these gaps. They're here because they can hurt a player.

1. **A clock that's ahead can't be stepped, and that's most of those that need it.** After 20 nights
   untended, 124 of 150 clocks were over 5,400 ticks off. Of those, 80 were ahead and got 409
   `cannot_step`, including 38 of 45 chronometers, which gain as they age. This is NOTES.md's open
   question. The ticket wants them mended, and SPEC.md says that no clock runs backward.
2. **One wrong step can ruin a clock for the rest of a game.** Two players set their claimed clocks
   10,000,000 ticks ahead. A third asked them and `gannet`, took the `suggested_correction` of
   9,997,056, and stepped. The budget gave a `safe_margin` of 350, and the claim missed. Corrected
   every day, that clock was right again on day 235, and a usual game has 14. Unstepped, at most about
   43,000 ticks would have gone in by the next day. The guide warns of it, but the step asks nothing.
3. **A second account gets around the rules for one player.** The host's second account can join their
   game, and so play knowing the spoil. The two liars above could be one person. Anyone with the
   invitation can take all 50 places, and the host can't remove them or change it.
4. **Deleting an account wipes a bad score.** A player on -490 deleted theirs, signed up under the same
   name, and rejoined as the same island with 0. Their rows also left the earlier nights' reports.
5. **One player can stop every game, even with a hosting key set.** With `STET_MEMORY=48M`, one player
   sent 38,267 corrections in 25 seconds, each under a new `Idempotency-Key`. Another game's readings
   and nights then got 507. With more memory it would take more accounts, since each may have
   100,000 keys.
6. **A large correction tells a player the true time without a reading.** With 100,000 set on a spare
   clock, last night's true time and what was left of the correction gave the next sunset to within
   2,000 ticks, on 99 days of 99. An unspoiled clock's `holdover` is about as good, so this gains little.

### What's called proved

In a scratch copy, these slips were made together, and `stet prove` still passed. README.md now says that
these jobs are only tested.

- A claim was saved with half of the margin that was sent.
- A night's report showed the wrong `error` and `rate` for each clock, and hid a negative `spoiled_by`.
- An island showed the wrong `age`, and its `correction` and `trim` swapped.
- A spoil that was ordered for one island gave a fault to the others too.

## 2027-01-07, a second look at the same code (00e7092)

**No bug found.** This review looked where the one above didn't: at accounts, at leaving, and at the
machine that the server runs on. It didn't go over what's called proved again.

### What was tried

All of this was on the built server, but for the last line, which was in scratch tests.

- Fifty-one sign-ups and logins at once from one address, some with typos. Odd account names and
  passwords, a token that was logged out, and a password guesser behind a proxy, who locked nobody out.
- Deleting an account while it joined, hosted, was read and was spoiled, and as night fell, 150 times
  with 15 kills. No island, game, spoil or row of that night's report was left behind.
- Twenty joins at once at the limit of 500 islands, and then deleting that account.
- Servers of 128 and 256 MB, filled with games until a night was refused, and restarted. Logging in,
  deleting a game, and deleting a player who had 132 of the largest games all worked.
- 800 nights of spoils from 300 to 1,500 on the claimed clock, with six lighthouse readings a day. Each
  time the clock was suspect, or its safe margin hit.
- Data from d849d38 and 4e2a231, and going back to those builds, which is as README.md says. A data
  folder reached through a link opened, and a file with one bit flipped was refused at the start.
- A full disk across several nightfalls, which cost one night, a power cut, and a wrong wall clock.

### For the owner to decide

1. **A wrong password deletes an account, for ten minutes after logging in.** A host logged in, and sent
   `DELETE /me` with `{"password": "not my password"}`. It got 204, and their game was gone for its
   players. The ten minutes are deliberate in the code, but GUIDE.md says that leaving takes the
   password, and no page mentions them.
2. **A wall clock that's briefly ahead stalls a game.** With days of an hour, the machine's date was 20
   days ahead for two minutes. A night fell at once, and day 2 was set to end 20 days later. It was still
   day 2 after 48 hours of the right date. Ending that day by hand mended it, which each host has to do.
3. **A claim that's just too late is scored the next night.** A player read their `safe_margin`, the host
   ended the day, and the claim got 200. Left to stand, 35 of 100 such claims missed. NOTES.md allows it,
   and the reply shows the new `day`, but a player can't say which day they mean, as a host can.
4. **Asking again doesn't replace a vote that's out of date.** Two neighbors were 2,000 ticks off with
   margins of 100, then put that right with margins of 200, and were asked again. Their old answers still
   outvoted `gannet`, and the `safe_margin` of 244 missed. NOTES.md says that the narrowest reading votes.
5. **Throwaway accounts give the true time, and leave no trace in the game.** In two seconds, 300 accounts
   joined, looked at their new clocks and left. Those faces put sunset in a range 33 ticks wide, with no
   reading, where one from `gannet` is at least 80. None of the islands was in that night's report.
6. **`/healthz` says `ok` while nothing can be saved.** With the data folder replaced under the server,
   every write got 503 for the 70 seconds that it was watched. It says `ok` on a full disk too. And when a
   backup was copied over the open files, six more nights got 201, and then the server wouldn't restart.
   README.md says to take a backup, but not how to take or restore one.
7. **A repeat of a step doesn't always get the same reply,** as the ticket's case 5 has it. With memory over
   half full and 12 readings on the island, it got 409 `already_done`. With 6 it got the same 200. That's
   the server library's way of saving memory, and its message says what happened.
8. **Finished games can shut a player out.** With 500 islands, 495 of them in finished games, a player got
   "You keep too many islands." They can't leave any, other than by deleting their account.
9. **A hosting key that ends in a line break or a space starts a server where nobody can host.** Wrong
   keys aren't slowed either: 5,000 were answered in 0.4 seconds. README.md warns of both.

## Settled since these reviews

The first review's gap 2 and the second's gaps 1 to 4 have been mended. On the first review's gap 1, the
owner decided that a clock is never stepped back. The rest stay as they are.
