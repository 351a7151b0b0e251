// Proves that what's shown of a game doesn't depend on its secrets. Nothing calls this code.
//
// It lists what may be known and not what's hidden, so a field that's added to a row is a secret
// until it's listed here.
import error
import ./budget { Budget }
import ./clocks { Timepiece }
import ./game { Game }
import ./hosting { Plan }
import ./island_view { IslandView }
import ./islands { Island }
import ./nights { Report }
import ./playing
import ./state { State }
import ./watching { GameView }

// This leaves out the true time and tonight's spoil.
fn games_look_alike(a: Game, b: Game) -> Bool {
  (a.host, a.invitation, a.settings, a.nights_scored, a.ends_at)
    == (b.host, b.invitation, b.settings, b.nights_scored, b.ends_at)
}

// This leaves out a clock's bias, and the fault that a spoil gave it. It also leaves out
// `was_stepped_today`, which is no secret, but which no GET shows. `State.rules` proves that no
// secret is ever put in what it has learned, or in its holdover.
fn clocks_look_alike(a: Timepiece, b: Timepiece) -> Bool {
  (a.kind, a.face, a.age, a.correction, a.trim) == (b.kind, b.face, b.age, b.correction, b.trim)
    and (a.learned_bias, a.holdover) == (b.learned_bias, b.holdover)
}

// This leaves out the current around an island.
fn islands_look_alike(a: Island, b: Island) -> Bool {
  (a.keeper, a.forecast, a.claimed, a.readings, a.score)
      == (b.keeper, b.forecast, b.claimed, b.readings, b.score)
    and a.clocks.size == b.clocks.size
    and every at in 0..a.clocks.size { clocks_look_alike(a.clocks[at], b.clocks[at]) }
}

// A refusal can give a secret away too.
type Answer<T> = sent(T) | refused(error.Error)

fn answer<T>(reply: fn() -> T fails error.Error) -> Answer<T> {
  :sent(reply() catch refusal { return :refused(refusal) })
}

data Seen {
  island: Answer<IslandView>,
  budget: Answer<Budget>,
  report: Answer<Report>,
  plan: Answer<Plan>,
}

fn seen_by(state: State, member: Str, id: Str, night: Int) -> Seen {
  Seen {
    island: answer(() => playing.own_island(state, member, id)),
    budget: answer(() => playing.own_budget(state, member, id)),
    report: answer(() => nights.night_report(state, member, id, night)),
    plan: answer(() => hosting.plan(state, member, id)),
  }
}

// Nobody's replies depend on a game's true time, and only its host's depend on tonight's spoil.
pub fn game_secrets_change_no_reply(
  edit state: State,
  member: Str,
  asked: Str,
  night: Int,
  id: Str,
  other: Game,
) -> ProofOnly<Bool> fails nothing {
  claim result

  stored = state.games.get(id) else return proof_only(true)
  if not games_look_alike(stored, other) { return proof_only(true) }
  if member == stored.host and stored.spoil_shown_to(member) != other.spoil_shown_to(member) {
    return proof_only(true)
  }

  before =
    (seen_by(state, member, asked, night), answer(() => watching.game_view(state, member, asked)))
  state.games.put(id, other)
  after =
    (seen_by(state, member, asked, night), answer(() => watching.game_view(state, member, asked)))
  proof_only(identical(before, after))
}

// Nobody's replies depend on a clock's fault or bias, but through what that has done to its face.
pub fn island_secrets_change_no_reply(
  edit state: State,
  member: Str,
  asked: Str,
  night: Int,
  key: (Text, Text),
  other: Island,
) -> ProofOnly<Bool> fails nothing {
  claim result

  stored = state.islands.get(key) else return proof_only(true)
  if not islands_look_alike(stored, other) { return proof_only(true) }
  before = seen_by(state, member, asked, night)
  state.islands.put(key, other)
  after = seen_by(state, member, asked, night)

  // The host's plan and a report only read an island to see who keeps it.
  prove identical(before.plan, after.plan)
  prove identical(before.report, after.report)
  proof_only(identical(before, after))
}

// A proof can't follow a walk over a table that has changed, so this one starts from the islands
// that `game_view` has found.
pub proof fn the_standings_show_no_secret(
  member: Str,
  id: Str,
  game: Game,
  a: [(Text, Island)],
  b: [(Text, Island)],
) {
  require a.size == b.size
  require every at in 0..a.size { a[at].0 == b[at].0 and islands_look_alike(a[at].1, b[at].1) }
  claim watching.describe_game(member, id, game, a) == watching.describe_game(member, id, game, b)

  prove if watching.entries(a) returns x and watching.entries(b) returns y { x == y }
}
