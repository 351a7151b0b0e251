// Who may do what. Someone who has no part in a game gets 404, as if it didn't exist.
import error
import settings
import server/http { Request }
import ./game { Game }
import ./hosting_key { HostingKey }
import ./islands { Island }
import ./state { State }

// Only starting a game needs the key. Its host can run it afterward, even if the key has changed.
pub fn check_may_host(request: Request) {
  if not settings.Given<HostingKey>.get().admits(request) {
    fail error.forbidden(
      "To start a game, send this server's Hosting-Key.",
      code: "hosting_key_needed",
    )
  }
}

// The game, for its host or one of its players.
pub fn game(state: State, member: Str, id: Str) -> Game {
  found = error.found(state.games.get(id))
  if found.host != member and state.island_kept_by(member, id) is none { fail error.not_found() }
  found
}

// The game, for its host alone.
pub fn hosted_game(state: State, member: Str, id: Str) -> Game {
  claim if succeeds { result.host == member }

  found = game(state, member, id)
  if found.host != member {
    fail error.forbidden("Only the host may do that.", code: "not_host")
  }

  found
}

pub fn check_not_over(found: Game) {
  if found.is_over() { fail error.conflict("This game is over.", code: "game_over") }
}

// A request says which day it's meant for, so that one that's late can't count for the next.
pub fn check_is_today(found: Game, day: Int) {
  if found.day() != day { fail error.conflict("That isn't today.", code: "not_today") }
}

// Only the host decides who else is invited.
pub fn invitation(found: Game, member: Str) -> Text? {
  if found.host == member { found.invitation } else { none }
}

// The game that an invitation lets this member join, with its id.
pub fn invited_to(state: State, member: Str, code: Str) -> (Text, Game) {
  (id, found) = error.found(state.games.find(it => it.invitation, code))
  if found.host == member {
    fail error.forbidden("A host can't keep an island in their own game.", code: "is_host")
  }

  check_not_over(found)
  (id, found)
}

pub data Seat { game: Game, name: Text, island: Island }

// The member's own island in a game.
pub fn seat(state: State, member: Str, id: Str) -> Seat {
  found = game(state, member, id)
  (name, island) = state.island_kept_by(member, id)
    else fail error.forbidden("A host has no island.", code: "is_host")
  Seat { game: found, name, island }
}

// The same, in a game that isn't over.
pub fn seat_in_play(state: State, member: Str, id: Str) -> Seat {
  found = seat(state, member, id)
  check_not_over(found.game)
  found
}

// The island that a request names, in a game that its caller has been let into.
pub fn named_island(state: State, id: Str, name: Str) -> Island {
  state.islands.get((id, name)) else fail error.not_found("No island has that name.")
}
