// The routes for a player, who keeps an island.
import error
import json { Json }
import server/http { Created, Reply, Request, Response, SignedIn }
import server/verbs { Verbs }
import ./access { Seat }
import ./budget { Budget }
import ./clocks { CannotStep, Correction, Kind, Trim }
import ./game { NightCount }
import ./island_view { IslandView, describe }
import ./islands { Claim, Island, NoSuchClock }
import ./links { Reading }
import ./ranges { Span }
import ./state { database, State }

pub fn add_routes(edit router: http.Router<Text>) {
  router.write("POST /islands", join_game)
  router.read("GET /games/:id/island", show_island)
  router.read("GET /games/:id/budget", show_budget)
  router.write("POST /games/:id/readings", ask_for_reading)
  router.write("PATCH /games/:id/clocks/:kind", adjust_clock)
  router.write("POST /games/:id/clocks/:kind/step", step_clock)
  router.write("PUT /games/:id/claim", make_claim)
}

data Joining is Json { invitation: Text, name: islands.Name }

fn join_game(caller: SignedIn<Text>, request: Request, joining: Joining) -> Response {
  database.write(request, caller, (state, tx) => {
    (id, game) = access.invited_to(state, tx.user_id, joining.invitation)
    if state.island_kept_by(tx.user_id, id) is not none {
      fail error.conflict("You already keep an island in this game.", code: "already_joined")
    }

    if state.islands.has((id, joining.name)) {
      fail error.conflict("Another island has that name.", code: "name_taken")
    }

    island = game.new_island(tx.user_id)
    state.islands.insert((id, joining.name), island)
    Created(describe(id, Seat { game, name: joining.name, island })).respond()
  })
}

fn show_island(caller: SignedIn<Text>, request: Request, id: Str) -> IslandView {
  database.read(request, state => own_island(state, caller.id, id))
}

// secrecy.stet has a proof about this reply, so keep its logic out of the handler.
pub fn own_island(state: State, member: Str, id: Str) -> IslandView {
  describe(id, access.seat(state, member, id))
}

fn show_budget(caller: SignedIn<Text>, request: Request, id: Str) -> Budget {
  database.read(request, state => own_budget(state, caller.id, id))
}

// secrecy.stet has a proof about this reply, so keep its logic out of the handler.
pub fn own_budget(state: State, member: Str, id: Str) -> Budget {
  budget.describe(id, access.seat_in_play(state, member, id))
}

data Asking is Json { from: islands.Name }

fn ask_for_reading(caller: SignedIn<Text>, request: Request, id: Str, asking: Asking) -> Response {
  database.write(request, caller, (state, tx) => {
    Created(take_reading(edit state, tx.user_id, id, asking.from)).respond()
  })
}

fn take_reading(edit state: State, member: Str, id: Str, from: Str) -> Reading {
  // Whatever reading is sent counts against the member's own island.
  claim if succeeds {
    (old state).island_kept_by(member, id) is some((name, was))
      and state.islands.row((id, name))?.readings == was.readings + [result]
  }

  // It comes from the island that was named, and out of that game's allowance.
  claim if succeeds { last Island.ask returned reading and reading == result }
  claim before Island.ask(_, name, other, allowance) {
    name == from
      and (old state).islands.row((id, from)) == other
      and (old state).games.row(id)?.settings.allowance == allowance
  }

  var seat = access.seat_in_play(state, member, id)
  if from == seat.name {
    fail error.bad_request("An island can't ask itself.", code: "own_island")
  }

  other = access.named_island(state, id, from)
  reading = seat.island.ask(
    from, other, seat.game.settings.allowance,
  ) catch islands.AllowanceSpent(_) {
    fail error.conflict("You have had all of today's readings.", code: "allowance_spent")
  }

  state.islands.put((id, seat.name), seat.island)
  reading
}

// Saves the island as it is in `seat`, and replies with it.
fn save_island(edit state: State, id: Str, seat: Seat) -> Response {
  state.islands.put((id, seat.name), seat.island)
  http.json_of(200, describe(id, seat))
}

fn no_such_clock() -> error.Error { error.not_found("Your island has no such clock.") }

data Adjustment is Json { correction: Correction?, trim: Trim? }

fn adjust_clock(
  caller: SignedIn<Text>,
  request: Request,
  id: Str,
  kind: Kind,
  wanted: Adjustment,
) -> Response {
  Adjustment { correction, trim } = wanted
  database.write(request, caller, (state, tx) => {
    var seat = access.seat_in_play(state, tx.user_id, id)
    seat.island.adjust(kind, correction, trim) catch NoSuchClock(_) { fail no_such_clock() }
    save_island(edit state, id, seat)
  })
}

fn step_clock(caller: SignedIn<Text>, request: Request, id: Str, kind: Kind) -> Response {
  claim before Island.step(_, stepped) { stepped == kind }

  database.write(request, caller, (state, tx) => {
    var seat = access.seat_in_play(state, tx.user_id, id)
    seat.island.step(kind) catch refusal {
      match refusal {
        NoSuchClock(_) => fail no_such_clock()
        CannotStep(why) => fail error.conflict(explain(why), code: "cannot_step")
      }
    }

    save_island(edit state, id, seat)
  })
}

table explain(why: CannotStep) -> error.Sentence {
  :already_stepped => "That clock has already been stepped today."
  :no_correction   => "That clock has no correction left to put in."
  :backward        => "A clock never runs backward, so a negative correction can only be fed in."
  :past_holdover   => "That would put the clock more than 5,400 ticks past its holdover."
  :no_holdover     => "That clock has no holdover yet, so it can't be stepped more than 5,400 ticks."
}

data Claiming is Json { clock: Kind, margin: Span, day: NightCount? }

fn make_claim(caller: SignedIn<Text>, request: Request, id: Str, claiming: Claiming) -> Response {
  Claiming { clock, margin, day } = claiming
  database.write(request, caller, (state, tx) => {
    var seat = access.seat_in_play(state, tx.user_id, id)
    seat.island.make_claim(Claim { clock, margin }) catch NoSuchClock(_) { fail no_such_clock() }

    // Every other refusal comes before this one.
    if day is some(meant) { access.check_is_today(seat.game, meant) }
    save_island(edit state, id, seat)
  })
}
