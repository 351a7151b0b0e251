// The routes for a game's host.
import codec
import json { Json }
import server/http { Created, Reply, Request, Response, SignedIn }
import server/verbs { Verbs }
import ./access
import ./game { Game, Settings }
import ./state { database }

pub fn add_routes(edit router: http.Router<Text>) {
  router.write("POST /games", start_game)
  router.write("DELETE /games/:id", delete_game)
}

data Started is Json { id: Text, invitation: Text, settings: Settings }

fn start_game(caller: SignedIn<Text>, request: Request, settings: Settings) -> Response {
  database.write(request, caller, (state, tx) => {
    (id, invitation) = (tx.new_id(), codec.hex(Random.bytes(16)))
    state.add_game(id, Game(tx.user_id, invitation, settings, tx.now))
    Created(Started { id, invitation, settings }).respond()
  })
}

fn delete_game(caller: SignedIn<Text>, request: Request, id: Str) -> Response {
  database.write(request, caller, (state, tx) => {
    _ = access.hosted_game(state, tx.user_id, id)
    state.remove_game(id)
    http.empty(204)
  })
}
