// An island: its clocks and its weather. A player keeps it, unless it's a lighthouse.
import server/store
import ./clocks { Kind, Timepiece, jitter }
import ./ranges { Tick }

const name_chars = ascii_set_where(c => c is 'a'..='z' | '0'..='9' | '-')

// These are few enough that no name can be mistaken for another.
pub type Name = Text
  where 1 <= it.size <= 40 and it.bytes.all(c => name_chars.has(c)),
    "must be 1 to 40 lower-case letters, digits or hyphens"

// A distance is what an island adds to the quickest round trip over any of its links, in ticks.
pub table Lighthouse | distance: Int {
  gannet             | 50
  petrel             | 90
  albatross          | 150
}

// All players are equally far from everything, so that none has a better seat.
pub const player_distance = 10

// The real temperature is within `forecast_error` of a forecast.
type Forecast = Int where 5 <= it <= 35
pub const forecast_error = 3

pub type Island {
  pub readonly keeper: Text?,  // a member's id, or none for a lighthouse
  pub readonly distance: Int,
  pub readonly forecast: Forecast,
  pub readonly clocks: List<Timepiece>,
}

pub Island is store.Row

pub fn Island.for_player(keeper: Str, true_time: Tick) -> Island {
  kinds: List<Kind> = [:pendulum, :quartz, :chronometer]
  Island {
    keeper,
    distance: player_distance,
    forecast: clocks.mild + jitter(8),
    clocks: kinds.map(kind => Timepiece(kind, true_time)),
  }
}

pub fn Island.for_lighthouse(lighthouse: Lighthouse, true_time: Tick) -> Island {
  Island {
    keeper: none,
    distance: lighthouse.distance,
    forecast: clocks.mild,
    clocks: [Timepiece(:maser, true_time)],
  }
}

pub fn Island.is_lighthouse(self) -> Bool { @keeper is none }
