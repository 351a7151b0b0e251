// Ending a day, when its time is up or the host says so, and reporting on its night.
import error
import json { Json }
import tasks
import server/http { Created, Reply, Request, Response, SignedIn }
import server/jobs
import server/rules
import server/verbs { Verbs }
import ./access
import ./clocks { Kind }
import ./game
import ./islands { Claim, Outcome }
import ./ranges { Range }
import ./state { database, State }

pub fn add_routes(edit router: http.Router<Text>) {
  router.write("POST /games/:id/nights", end_day)
  router.read("GET /games/:id/nights/:night", show_night)
  router.background(() => {
    jobs.when_due(
      database,
      state => state.games.times(it => it.day_ends),
      (state, tx, id) => end_due_day(edit state, id, tx.now),
    )
  })

  router.background(() => cap_overlong_days())
}

// If the wall clock is set back, a day can be left with more than its length. This can't be one of
// the library's jobs, since those are timed by that same clock.
fn cap_overlong_days() {
  loop {
    var has_more = not database.state().overlong_days(Clock.now()).is_empty()
    while has_more {
      has_more = database.change(rules.no_caller(), (state, tx) => {
        tx.allow_when_full()
        state.cap_some_days(tx.now)
      })
    }

    if tasks.sleep(10s) is not :woke { return }
  }
}

fn end_due_day(edit state: State, id: Str, now: Moment) {
  due = state.games.get(id)?.ends_at else panic("a game that's due has a day to end")
  if now < due { panic("a day that's due has had its time") }
  _ = state.end_day(id, now)
}

pub data ClockReport { kind: Kind, error: Int, rate: Int, spoiled_by: Int? }

pub data IslandReport {
  name: Text,
  claimed: Claim,
  range: Range,
  is_hit: Bool,
  points: Int,
  clocks: List<ClockReport>,
}

IslandReport is Json { claimed as "claim" }
pub data Report is Json { night: Int, true_time: Int, islands: List<IslandReport> }

// Fails with 404 if the night hasn't been scored.
fn report(state: State, id: Str, night: Int) -> Report {
  claim fails == every name: Text { state.outcomes.row((id, night, name)) is none }

  // It has each of that night's outcomes, and no others.
  claim if succeeds {
    every name: Text {
      (state.outcomes.row((id, night, name)) is not none)
        == result.islands.any(shown => shown.name == name)
    }
  }

  claim if succeeds {
    every shown in result.islands {
      state.outcomes.row((id, night, shown.name)) is some(outcome)
        and (shown.claimed, shown.range, shown.points)
          == (outcome.claimed, outcome.range, outcome.points)
        and shown.is_hit == (shown.range.earliest <= outcome.true_time <= shown.range.latest)
    }
  }

  claim if succeeds {
    any shown in result.islands {
      state.outcomes.row((id, night, shown.name))?.true_time == result.true_time
    }
  }

  rows = state.outcomes.all().under((id, night)).to_list()
  prove every row in rows { row.0.0 == id }
  prove every row in rows { row.0.1 == night }
  prove every row in rows { state.outcomes.row(row.0) == row.1 }
  prove every row in rows { state.outcomes.row((id, night, row.0.2)) == row.1 }
  (_, first) = error.found(rows.first())
  Report {
    night,
    true_time: first.true_time,
    islands: rows.map((((_, _, name), outcome)) => report_on(name, outcome)),
  }
}

fn report_on(name: Str, outcome: Outcome) -> IslandReport {
  IslandReport {
    name,
    claimed: outcome.claimed,
    range: outcome.range,
    is_hit: outcome.range.holds(outcome.true_time),
    points: outcome.points,
    clocks: outcome.clocks.map(clock => ClockReport {
      kind: clock.kind,
      error: clock.error,
      rate: clock.rate,
      spoiled_by: if clock.fault == 0 { none } else { clock.fault },
    }),
  }
}

fn show_night(caller: SignedIn<Text>, request: Request, id: Str, night: Int) -> Report {
  database.read(request, state => night_report(state, caller.id, id, night))
}

// secrecy.stet has a proof about this reply, so keep its logic out of the handler.
pub fn night_report(state: State, member: Str, id: Str, night: Int) -> Report {
  _ = access.game(state, member, id)
  report(state, id, night)
}

// The host says which day they mean, so that a request that's late or repeated can't end the next.
data Ending is Json { day: game.NightCount }

fn end_day(caller: SignedIn<Text>, request: Request, id: Str, ending: Ending) -> Response {
  database.write(request, caller, (state, tx) => {
    hosted = access.hosted_game(state, tx.user_id, id)
    access.check_not_over(hosted)
    access.check_is_today(hosted, ending.day)
    night = state.end_day(id, tx.now)
    Created(report(state, id, night)).respond()
  })
}
