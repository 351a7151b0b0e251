// What a player is shown of their own island.
import json { Json }
import ./access { Seat }
import ./agreement
import ./clocks { Kind, Timepiece }
import ./islands { Claim }
import ./links { Reading }
import ./ranges { Range }

// `suggested_correction` would set the clock to the middle of where most islands agree. There's
// none unless they're a majority.
data ClockView {
  kind: Kind,
  face: Int,
  age: Int,
  correction: Int,
  trim: Int,
  suggested_correction: Int?,
}

ClockView is Json { writes_null = true }

// `outvoted` is the islands whose range has nothing in common with `best`.
data AgreementView { asked: Int, votes: Int, best: Range, majority: Range?, outvoted: List<Text> }
AgreementView is Json { writes_null = true }

pub data IslandView {
  game: Text,
  name: Text,
  day: Int?,
  score: Int,
  forecast: Int,
  clocks: List<ClockView>,
  claimed: Claim,
  readings_left: Int,
  readings: List<Reading>,
  agreement: AgreementView?,
}

pub IslandView is Json {
  writes_null = true
  claimed as "claim"
}

pub fn describe(id: Str, seat: Seat) -> IslandView {
  island = seat.island
  agreed = describe_agreement(island.readings)
  IslandView {
    game: id,
    name: seat.name,
    day: seat.game.day(),
    score: island.score,
    forecast: island.forecast,
    clocks: island.clocks.map(clock => describe_clock(clock, agreed)),
    claimed: island.claimed,
    readings_left: seat.game.settings.allowance - island.readings.size,
    readings: island.readings,
    agreement: agreed,
  }
}

fn describe_agreement(readings: [Reading]) -> AgreementView? {
  voters = links.one_for_each_island(readings)
  found = try agreement.find(voters.map(voter => voter.range))
  AgreementView {
    asked: voters.size,
    votes: found.votes,
    best: found.best,
    majority: found.majority,
    outvoted: voters.filter(voter => not voter.range.overlaps(found.best)).map(voter => voter.from),
  }
}

fn describe_clock(clock: Timepiece, agreed: AgreementView?) -> ClockView {
  ClockView {
    kind: clock.kind,
    face: clock.face,
    age: clock.age,
    correction: clock.correction,
    trim: clock.trim,
    suggested_correction: if agreed is some(found) and found.majority is not none {
      found.best.middle() - clock.face
    } else {
      none
    },
  }
}
