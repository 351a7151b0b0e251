// What a player is shown of their own island.
import json { Json }
import ./access { Seat }
import ./agreement
import ./clocks { Correction, Kind, Timepiece }
import ./islands { Claim }
import ./links { Reading }
import ./ranges { Range, Tick }

// `suggested_correction` would set the clock to the agreed time. There's none unless there is such
// a time, and the clock is within a day of it.
data ClockView {
  kind: Kind,
  face: Int,
  age: Int,
  correction: Int,
  trim: Int,
  suggested_correction: Correction?,
}

ClockView is Json { writes_null = true }

// `outvoted` is the islands whose range has nothing in common with `best`.
pub data AgreementView {
  asked: Int,
  votes: Int,
  best: Range,
  places: List<Range>,
  majority: Range?,
  outvoted: List<Text>,
}

AgreementView is Json { writes_null = true }

// The middle of `best`, if it has the most votes and they're a majority. After a tie it may lie
// between two places, and the readings can't say which is right.
fn AgreementView.agreed_time(self) -> Tick? {
  middle = @best.middle()
  if @majority is not none and @places.any(place => place.holds(middle)) { middle } else { none }
}

pub data IslandView {
  game: Text,
  name: Text,
  day: Int?,
  score: Int,
  forecast: Int,
  clocks: List<ClockView>,
  claimed: Claim,
  readings_left: Int,
  readings: List<Reading>,
  agreement: AgreementView?,
}

pub IslandView is Json {
  writes_null = true
  claimed as "claim"
}

// How many of the islands that were asked hold `time` in all of their current readings.
spec fn islands_sure_of(readings: [Reading], time: Int) -> Int {
  links.senders(readings).count(name => every one in readings {
    if one.from == name and links.is_current(readings, one) {
      one.range.earliest <= time <= one.range.latest
    }
  })
}

// How many hold it in at least one.
spec fn islands_open_to(readings: [Reading], time: Int) -> Int {
  links.senders(readings).count(name => any one in readings {
    one.from == name
      and links.is_current(readings, one)
      and one.range.earliest <= time <= one.range.latest
  })
}

pub fn describe(id: Str, seat: Seat) -> IslandView {
  claim result.readings == seat.island.readings
  claim result.clocks.map(clock => (clock.kind, clock.face))
    == seat.island.clocks.map(clock => (clock.kind, clock.face))
  claim (result.agreement?.asked else 0) == links.senders(result.readings).size

  // If most of the islands that were asked were right, the true time is in the `majority` that's
  // shown, however often the others were asked.
  claim every true_time: Int {
    if 2 * islands_sure_of(result.readings, true_time) > links.senders(result.readings).size {
      result.agreement?.majority is some(safe) and safe.earliest <= true_time <= safe.latest
    }
  }

  // Nor can a minority make up a majority, or make it wider.
  claim if result.agreement is some(shown) and shown.majority is some(safe) {
    2 * islands_open_to(result.readings, safe.earliest) > shown.asked
      and 2 * islands_open_to(result.readings, safe.latest) > shown.asked
  }

  // `best` has the `votes` that are shown, and no tick outside it has as many.
  claim if result.agreement is some(shown) {
    islands_open_to(result.readings, shown.best.earliest) >= shown.votes
      and islands_open_to(result.readings, shown.best.latest) >= shown.votes
      and every time: Int {
        islands_sure_of(result.readings, time) < shown.votes
          or (islands_sure_of(result.readings, time) == shown.votes
            and shown.best.earliest <= time <= shown.best.latest)
      }
  }

  // `places` are in order, and hold just the ticks that have those votes.
  claim if result.agreement is some(shown) {
    agreement.are_apart(shown.places) and every time: Int {
      agreement.is_in(shown.places, time)
        == (votes_for(links.one_for_each_island(result.readings), time) == shown.votes)
    }
  }

  // A suggestion sets its clock to a time that most of the islands that were asked allow, each by
  // the reading that it votes with.
  claim every clock in result.clocks {
    if clock.suggested_correction is some(correction) {
      2 * votes_for(links.one_for_each_island(result.readings), clock.face + correction)
        > links.senders(result.readings).size
    }
  }

  // It's made just when the middle of `best` has the `votes`, they're a majority, and it's in
  // reach.
  claim if result.agreement is some(shown) {
    middle = (shown.best.earliest + shown.best.latest).floor_div(2)
    is_agreed = votes_for(links.one_for_each_island(result.readings), middle) == shown.votes
      and 2 * shown.votes > shown.asked
    every clock in result.clocks {
      if is_agreed and -86_400_000 <= middle - clock.face <= 86_400_000 {
        clock.suggested_correction == middle - clock.face
      } else {
        clock.suggested_correction is none
      }
    }
  }

  island = seat.island
  agreed = describe_agreement(island.readings)
  prove every time: Int {
    islands_sure_of(island.readings, time)
      <= votes_for(links.one_for_each_island(island.readings), time)
      <= islands_open_to(island.readings, time)
  } by {
    each_island_votes_once(island.readings, links.one_for_each_island(island.readings), time)
  }

  IslandView {
    game: id,
    name: seat.name,
    day: seat.game.day(),
    score: island.score,
    forecast: island.forecast,
    clocks: island.clocks.map(clock => describe_clock(clock, agreed?.agreed_time())),
    claimed: island.claimed,
    readings_left: seat.game.settings.allowance - island.readings.size,
    readings: island.readings,
    agreement: agreed,
  }
}

pub fn describe_agreement(readings: [Reading]) -> AgreementView? {
  voters = links.one_for_each_island(readings)
  found = try agreement.find(voters.map(voter => voter.range))
  AgreementView {
    asked: voters.size,
    votes: found.votes,
    best: found.best,
    places: found.places,
    majority: found.majority,
    outvoted: voters.filter(voter => not voter.range.overlaps(found.best)).map(voter => voter.from),
  }
}

fn describe_clock(clock: Timepiece, agreed_time: Tick?) -> ClockView {
  ClockView {
    kind: clock.kind,
    face: clock.face,
    age: clock.age,
    correction: clock.correction,
    trim: clock.trim,
    suggested_correction: if agreed_time is some(time) {
      Correction.of(time - clock.face)
    } else {
      none
    },
  }
}

spec fn votes_for(voters: [Reading], time: Int) -> Int {
  agreement.holders(voters.map(voter => voter.range), time)
}

proof fn each_island_votes_once(readings: [Reading], voters: [Reading], time: Int) {
  require voters.map(voter => voter.from) == links.senders(readings)
  require every voter in voters { readings.has(voter) and links.is_current(readings, voter) }
  claim islands_sure_of(readings, time)
    <= votes_for(voters, time)
    <= islands_open_to(readings, time)
}
