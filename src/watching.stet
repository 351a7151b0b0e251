// The routes that a game's host and its players share.
import json { Json }
import server/http { Request, SignedIn }
import server/verbs { Verbs }
import ./access
import ./game { Game, Settings }
import ./islands { Island }
import ./state { database, State }

pub fn add_routes(edit router: http.Router<Text>) {
  router.read("GET /games", list_games)
  router.read("GET /games/:id", show_game)
}

data Listed { id: Text, title: Text, is_host: Bool }
data GameList is Json { games: List<Listed> }

fn list_games(caller: SignedIn<Text>, request: Request) -> GameList {
  database.read(request, state => {
    hosted = state.games.all_with_key(it => it.host, caller.id).keys()
    played = state.islands.all_with_key(it => it.keeper, caller.id).keys().map(((id, _)) => id)
    GameList {
      games: (hosted + played).map(id => Listed {
        id,
        title: access.game(state, caller.id, id).settings.title,
        is_host: hosted.has(id),
      }),
    }
  })
}

// All that's shown of an island to everyone in its game.
pub data Entry { name: Text, is_lighthouse: Bool, score: Int }

pub fn entries(all: [(Text, Island)]) -> List<Entry> {
  all.map(((name, island)) => Entry {
    name,
    is_lighthouse: island.is_lighthouse(),
    score: island.score,
  })
}

pub data Standing { place: Int, name: Text, score: Int }

// The players, best first. Those who tie share a place.
fn standings(all: [Entry]) -> List<Standing> {
  players = all.filter(entry => not entry.is_lighthouse)
  players
    .map(player => Standing {
      place: 1 + players.count(rival => rival.score > player.score),
      name: player.name,
      score: player.score,
    })
    .sorted_by(standing => standing.place)
}

pub data GameView {
  id: Text,
  invitation: Text?,
  settings: Settings,
  nights_scored: Int,
  day: Int?,
  day_ends_at: Moment?,
  lighthouses: List<Text>,
  standings: List<Standing>,
}

GameView is Json { writes_null = true }

fn show_game(caller: SignedIn<Text>, request: Request, id: Str) -> GameView {
  database.read(request, state => game_view(state, caller.id, id))
}

// secrecy.stet has a proof about this reply, so keep its logic out of the handler.
pub fn game_view(state: State, member: Str, id: Str) -> GameView {
  describe_game(member, id, access.game(state, member, id), state.islands_of(id))
}

pub fn describe_game(member: Str, id: Str, game: Game, islands: [(Text, Island)]) -> GameView {
  all = entries(islands)
  GameView {
    id,
    invitation: access.invitation(game, member),
    settings: game.settings,
    nights_scored: game.nights_scored,
    day: game.day(),
    day_ends_at: game.ends_at,
    lighthouses: all.filter(entry => entry.is_lighthouse).map(entry => entry.name),
    standings: standings(all),
  }
}
