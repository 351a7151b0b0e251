// One game: its settings, its days and nights, and its true time, which no other module can read.
import json { Json }
import server/store
import ./clocks { Fault, Kind, jitter }
import ./island_time { evening, night_spread, usual_night }
import ./islands { Island, Lighthouse, Name, Outcome, had_night }
import ./ranges { Tick, ticks_per_day }

pub const max_nights = 365

pub type Title = Text where 1 <= it.size <= 200 and not it.is_blank(), "must be 1 to 200 bytes"
pub type NightCount = Int where 1 <= it <= max_nights
pub type Allowance = Int where 1 <= it <= 50
pub type DaySeconds = Int where 10 <= it <= 604_800

// What a host chooses. `allowance` is how many readings each island may ask for in a day, and
// `day_seconds` is how long the players get for a day, by the wall clock.
pub data Settings {
  title: Title,
  nights: NightCount = 14,
  allowance: Allowance = 6,
  day_seconds: DaySeconds = 86_400,
}

pub Settings is Json

fn Settings.day_length(self) -> Duration { Duration.from_seconds(@day_seconds) }

// An order to add `rate` to one clock's own, from tonight until tomorrow's nightfall. It never
// starts sooner, so that players get a day's readings in which to notice it.
pub data Spoil { island: Name, clock: Kind, rate: Fault }
pub Spoil is Json

pub type Game {
  pub readonly host: Text,        // a member's id
  pub readonly invitation: Text,  // Whoever has this code may join.
  pub readonly settings: Settings,
  pub readonly nights_scored: Size = 0,
  pub readonly ends_at: Moment?,  // when today ends by the wall clock, or none if the game is over
  spoil: Spoil? = none,
  true_time: Tick,  // at today's sunset, where it stands still while the day is played
}
  claim @nights_scored <= @settings.nights
  claim (@ends_at is none) == (@nights_scored >= @settings.nights)

  // Nothing but a night moves the true time.
  claim every method except [end_day] { @true_time == old @true_time }

pub Game is store.Row

pub fn Game.new(host: Str, invitation: Str, settings: Settings, now: Moment) -> Game {
  Game {
    host,
    invitation,
    settings,
    ends_at: now + settings.day_length(),
    true_time: ticks_per_day + Random.below(ticks_per_day),
  }
}

pub fn Game.new_island(self, keeper: Str) -> Island { Island.for_player(keeper, @true_time) }

pub fn Game.new_lighthouse(self, lighthouse: Lighthouse) -> Island {
  Island.for_lighthouse(lighthouse, @true_time)
}

pub fn Game.is_over(self) -> Bool { @nights_scored >= @settings.nights }

// The day that's being played. The first is day 1, and it ends in night 1.
pub fn Game.day(self) -> Int? {
  if @is_over() { none } else { @nights_scored + 1 }
}

// The moment at which today has exactly a whole day left. That isn't when it began if last night
// fell a little late, or the day was capped. It's only in the future if the wall clock has been set
// back.
pub fn Game.whole_day_left_at(self) -> Moment? { @ends_at.map(due => due - @settings.day_length()) }

// The same game, with at most a whole day left at `now`.
pub fn Game.with_day_capped(self, now: Moment) -> Game {
  claim result == Game { ..self, ends_at: result.ends_at }

  Game { ..self, ends_at: @ends_at.map(due => min(due, now + @settings.day_length())) }
}

// Tonight's spoil, which only the host is told.
pub fn Game.spoil_shown_to(self, member: Str) -> Spoil? {
  claim result == if member == @host { @spoil } else { none }

  if member == @host { @spoil } else { none }
}

// The island that tonight's spoil is for. It's a secret, so package.stet limits who may ask.
pub fn Game.spoil_target(self) -> Text? { @spoil?.island }

// Replaces any earlier order, so at most one clock is spoiled in a night.
pub fn Game.order_spoil(edit self, spoil: Spoil) { @spoil = spoil }

pub fn Game.without_spoil(self) -> Game { Game { ..self, spoil: none } }

fn Game.fault_for(self, name: Str) -> (Kind, Fault)? {
  spoil = try @spoil
  if spoil.island == name { (spoil.clock, spoil.rate) } else { none }
}

// The true time today. Only a claim can ask for it.
pub spec fn Game.sunset(self) -> Int { @true_time }

// The true time when tonight falls, three hours after sunset. Only a claim can ask for it.
pub spec fn Game.nightfall(self) -> Int { @true_time + 10_800_000 }

// Scores every island's claim, and moves on to the next sunset. Returns each outcome by name.
pub fn Game.end_day(edit self, edit islands: Map<Text, Island>, now: Moment) -> Map<Text, Outcome> {
  claim @nights_scored == old @nights_scored + 1 and @spoil is none
  claim not (old self).is_over() and @host == old @host and @settings == old @settings
  claim every name: Text {
    if (old islands).get(name) is some(was) {
      had_night(was, islands.get(name), result.get(name), (old self).nightfall())
    } else {
      not islands.has(name) and not result.has(name)
    }
  }

  claim every _, island in islands { island.holdovers_hold(@sunset()) }

  due = @ends_at else panic("a game that's over has no more days")
  nightfall = @true_time + evening
  night = usual_night + jitter(night_spread)
  var outcomes = Map<Text, Outcome>()
  for name, edit island in islands {
    spec was = island
    outcomes[name] = island.pass_evening(nightfall)
    island.pass_night(nightfall, night, @fault_for(name))

    // The proof only finds this for the whole map once it has it for each island.
    prove had_night(was, island, outcomes.get(name), nightfall)
  }

  @true_time = nightfall + night
  @spoil = none
  @nights_scored += 1
  @ends_at = if @nights_scored >= @settings.nights {
    none
  } else {
    next_end(due, now, @settings.day_length())
  }

  outcomes
}

// Days keep to their schedule. But if one ends early, or very late because the server was down, the
// next starts afresh, so that nobody is scored on a day that they had no time to play.
fn next_end(due: Moment, now: Moment, length: Duration) -> Moment {
  if due <= now <= due + length / 10 { due + length } else { now + length }
}
