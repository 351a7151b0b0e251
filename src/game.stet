// One game: its settings, and its true time, which no other module can read.
import json { Json }
import server/store
import ./islands { Island, Lighthouse }
import ./ranges { Tick, ticks_per_day }

pub const max_nights = 365

pub type Title = Text where 1 <= it.size <= 200 and not it.is_blank(), "must be 1 to 200 bytes"
pub type NightCount = Int where 1 <= it <= max_nights
pub type Allowance = Int where 1 <= it <= 50
pub type DaySeconds = Int where 10 <= it <= 604_800

// What a host chooses. `allowance` is how many readings each island may ask for in a day, and
// `day_seconds` is how long the players get for a day, by the wall clock.
pub data Settings {
  title: Title,
  nights: NightCount = 14,
  allowance: Allowance = 6,
  day_seconds: DaySeconds = 86_400,
}

pub Settings is Json

pub type Game {
  pub readonly host: Text,        // a member's id
  pub readonly invitation: Text,  // Whoever has this code may join.
  pub readonly settings: Settings,
  true_time: Tick,  // at today's sunset, where it stands still while the day is played
}

pub Game is store.Row

pub fn Game.new(host: Str, invitation: Str, settings: Settings) -> Game {
  Game { host, invitation, settings, true_time: ticks_per_day + Random.below(ticks_per_day) }
}

pub fn Game.new_island(self, keeper: Str) -> Island { Island.for_player(keeper, @true_time) }

pub fn Game.new_lighthouse(self, lighthouse: Lighthouse) -> Island {
  Island.for_lighthouse(lighthouse, @true_time)
}
