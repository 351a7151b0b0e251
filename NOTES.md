# Notes

## Open questions about the spec

The spec is a short brief. These are the readings that were chosen, and the owner may want others.

- **Does the true time follow the wall clock?** No. If it did, a player's own watch would beat every
  clock in the game, and whoever was awake just before nightfall would win. So it stands still at
  sunset while the day is played, and moves when night falls.
- **Who is the host?** Whoever starts a game. A host knows which clock is spoiled, so can't keep an
  island in that game.
- **How long is a spoiled clock a secret?** Until the night that it affected has been scored. That
  night's report then names it, so that players can learn from it.
- **Where does the truth come from?** The spec only has players asking each other, which would leave
  a first player nobody to ask. So every game also has three lighthouses, which the service keeps.
- **What if a player makes no claim?** Their last one stands, and is scored again, as a neglected
  time server goes on advertising its error.

## Rules that must always hold

1. A range that misses the true time always scores below one that contains it.
2. A reading's range includes the whole uncertainty of its round trip, in whole ticks.
3. No correction makes a clock run backward.
4. If most of the islands that I asked were right, the range that a majority agree on has the true
   time in it.
5. Nobody gets more readings in a day than the allowance.
6. Each night is scored once, and its scores never change.
7. Nobody is told the true time or the spoiled clock early, and nobody else can touch my island.
