// The parts of an island's day, in ticks.
import ./ranges { ticks_per_day }

// From sunset, when readings arrive, to nightfall, when claims are scored.
pub const evening = ticks_per_day / 8

// A night runs from nightfall to the next sunset. Its length is secret to within `night_spread`, so
// that only a clock can carry the time through it.
pub const usual_night = ticks_per_day - evening
pub const night_spread = ticks_per_day / 48
pub const shortest_night = usual_night - night_spread
pub const longest_night = usual_night + night_spread
