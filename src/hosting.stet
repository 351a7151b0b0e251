// The routes for a game's host.
import codec
import error
import json { Json }
import server/http { Created, Reply, Request, Response, SignedIn }
import server/jobs
import server/verbs { Verbs }
import ./access
import ./game { Game, Settings, Spoil }
import ./state { State, database }

pub fn add_routes(edit router: http.Router<Text>) {
  router.write("POST /games", start_game)
  router.write("DELETE /games/:id", delete_game)
  router.read("GET /games/:id/spoil", show_spoil)

  // allow(mass-assignment): The host is meant to choose every part of a spoil.
  router.write("PUT /games/:id/spoil", order_spoil)
  router.write("DELETE /games/:id/spoil", cancel_spoil)

  router.background(() => {
    jobs.when_due(
      database,
      state => state.sweeps.times(it => it.due),
      (state, _, id) => state.sweep(id),
    )
  })
}

data Started is Json { id: Text, invitation: Text, settings: Settings }

fn start_game(caller: SignedIn<Text>, request: Request, body: http.Later<Settings>) -> Response {
  // This comes before the write, so that a repeat needs the key too.
  access.check_may_host(request)
  settings = body.read()
  database.write(request, caller, (state, tx) => {
    (id, invitation) = (tx.new_id(), codec.hex(Random.bytes(16)))
    state.add_game(id, Game(tx.user_id, invitation, settings, tx.now))
    Created(Started { id, invitation, settings }).respond()
  })
}

fn delete_game(caller: SignedIn<Text>, request: Request, id: Str) -> Response {
  database.write(request, caller, (state, tx) => {
    _ = access.hosted_game(state, tx.user_id, id)
    state.remove_game(id)
    http.empty(204)
  })
}

pub data Plan { spoil: Spoil? }
Plan is Json { writes_null = true }

fn show_spoil(caller: SignedIn<Text>, request: Request, id: Str) -> Plan {
  database.read(request, state => plan(state, caller.id, id))
}

// secrecy.stet has a proof about this reply, so keep its logic out of the handler.
pub fn plan(state: State, member: Str, id: Str) -> Plan {
  Plan { spoil: access.hosted_game(state, member, id).spoil_shown_to(member) }
}

fn order_spoil(caller: SignedIn<Text>, request: Request, id: Str, spoil: Spoil) -> Response {
  database.write(request, caller, (state, tx) => {
    var hosted = access.hosted_game(state, tx.user_id, id)
    access.check_not_over(hosted)
    if hosted.day() == hosted.settings.nights {
      fail error.conflict(
        "Tonight is the last night, so a spoil would do nothing.",
        code: "last_day",
      )
    }

    target = access.named_island(state, id, spoil.island)
    _ = target.clock(spoil.clock) catch _ { fail error.not_found("That island has no such clock.") }
    hosted.order_spoil(spoil)
    state.games.put(id, hosted)
    http.json_of(200, Plan { spoil })
  })
}

fn cancel_spoil(caller: SignedIn<Text>, request: Request, id: Str) -> Response {
  database.write(request, caller, (state, tx) => {
    state.games.put(id, access.hosted_game(state, tx.user_id, id).without_spoil())
    http.empty(204)
  })
}
