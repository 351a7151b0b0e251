# Notes

## Open questions about the spec

The spec is a short brief. These are the readings that were chosen, and the owner may want others.

- **Does the true time follow the wall clock?** No. If it did, a player's own watch would beat every
  clock in the game, and whoever was awake just before nightfall would win. So it stands still at
  sunset while the day is played, and moves when night falls.
- **Who is the host?** Whoever starts a game. A host knows which clock is spoiled, so can't keep an
  island in that game.
- **How long is a spoiled clock a secret?** Until the night that it affected has been scored. That
  night's report then names it, so that players can learn from it.
- **Where does the truth come from?** The spec only has players asking each other, which would leave
  a first player nobody to ask. So every game also has three lighthouses, which the service keeps.
- **What if a player makes no claim?** Their last one stands, and is scored again, as a neglected
  time server goes on advertising its error.
- **When is an island that I asked "right", in rule 4, if it changed its answer?** When all of its
  readings that day hold the true time. Its vote is its narrowest, which may be the wrong one,
  even if it has since put that right. Its latest could count instead.
- **Is an account a person?** It's taken to be. So with a second account and the invitation, a player
  gets a second allowance and vote, a host can play, and one person can take all 50 seats. A player
  who deletes their account can rejoin under the same name with no points and a new allowance. A host
  can't approve or remove a player, or change the invitation.
- **Who may host, and how long is a game kept?** Anyone who signs up, and until its host deletes it.
  The largest game takes about 2 MB of memory, so with 50 helpers each account can fill 90 MB. Once
  memory is full, no night falls and no reading is taken in any game, and only a game's own host can
  delete it. Finished games also count toward a player's 500 islands. For a server that's open to the
  public, hosts could need approval, and finished games could expire.
- **May a correction give away the night's length?** It does, to within 2,000 ticks, if it's too large
  to be fed in by sunset, since one tick in 2,000 is. That's a poorer clue to the true time than one
  lighthouse's reading, so it's allowed. A fixed amount each night would hide it.

## Rules that must always hold

1. A range that misses the true time always scores below one that contains it.
2. A reading's range includes the whole uncertainty of its round trip, in whole ticks.
3. No correction makes a clock run backward.
4. If most of the islands that I asked were right, the range that a majority agree on has the true
   time in it.
5. Nobody gets more readings in a day than the allowance.
6. Each night is scored once, and its scores never change.
7. Nobody is told the true time or the spoiled clock early, and nobody else can touch my island.
8. A suggested correction always sets the clock to a time that more than half of the islands that I
   asked allow.
9. When a hosting key is set, nobody starts a game without it.

## Other rules that a user would notice

GUIDE.md has the rules of play. These aren't in it.

- A game has 1 to 365 nights, an allowance of 1 to 50, and days of 10 seconds to a week. Its first
  day begins when it's started.
- A game has at most 50 players. A member hosts at most 50 games, and keeps at most 500 islands.
- An island's name is 1 to 40 lower-case letters, digits or hyphens, and is unique in its game.
- Anyone with the invitation may join until the game is over. They start with no points, with clocks
  that are within 3,000 ticks of the truth, and with a claim of 5,000 on the quartz.
- A correction or a margin is at most 86,400,000 ticks, and a trim at most 43,200 either way.
- No correction is suggested that would be over that limit.
- Two stretches with no tick between them are one of `places`, which is shown even with no `majority`.
- A refused request costs no allowance. Readings and unspent allowance are gone at nightfall.
- An island answers for free, and as its claim stands at that moment, so a player can mislead others.
- A day that's ended early, or more than a tenth of a day late, is followed by a whole day from then.
  So an outage costs one night at most.
- A request that arrives just after nightfall counts for the new day.
- A new spoil replaces the night's earlier one. None can be ordered on the last day. One is called
  off if its island's keeper deletes their account.
- Players who tie share a place. Lighthouses are in each night's report, but not in the standings.
- A game that's over can still be read. To an outsider, a game doesn't exist (404).
- A player can't leave a game, since rejoining would wipe a bad score. Deleting an account deletes its
  islands, their outcomes, and the games that it hosts.
- A game can be deleted even when the server's memory is full. It's gone at once, and its nights are
  erased in the background.
- A missing or wrong hosting key is refused before the body is checked, and even on a repeat of a
  request that had the right one. A `Hosting-Key` header that's sent twice counts as wrong.
