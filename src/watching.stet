// The routes that a game's host and its players share.
import json { Json }
import server/http { Request, SignedIn }
import server/verbs { Verbs }
import ./access
import ./game { Settings }
import ./islands { Island }
import ./state { database, State }

pub fn add_routes(edit router: http.Router<Text>) {
  router.read("GET /games", list_games)
  router.read("GET /games/:id", show_game)
}

data Listed { id: Text, title: Text, is_host: Bool }
data GameList is Json { games: List<Listed> }

fn list_games(caller: SignedIn<Text>, request: Request) -> GameList {
  database.read(request, state => {
    hosted = state.games.all_with_key(it => it.host, caller.id).keys()
    played = state.islands.all_with_key(it => it.keeper, caller.id).keys().map(((id, _)) => id)
    GameList {
      games: (hosted + played).map(id => Listed {
        id,
        title: access.game(state, caller.id, id).settings.title,
        is_host: hosted.has(id),
      }),
    }
  })
}

data Standing { place: Int, name: Text, score: Int }

// The players, best first. Those who tie share a place.
fn standings(all: [(Text, Island)]) -> List<Standing> {
  players = all.filter(((_, island)) => not island.is_lighthouse())
  players
    .map(((name, island)) => Standing {
      place: 1 + players.count(((_, rival)) => rival.score > island.score),
      name,
      score: island.score,
    })
    .sorted_by(standing => standing.place)
}

data GameView {
  id: Text,
  invitation: Text?,
  settings: Settings,
  nights_scored: Int,
  day: Int?,
  day_ends_at: Moment?,
  lighthouses: List<Text>,
  standings: List<Standing>,
}

GameView is Json { writes_null = true }

fn show_game(caller: SignedIn<Text>, request: Request, id: Str) -> GameView {
  database.read(request, state => {
    game = access.game(state, caller.id, id)
    all = state.islands_of(id)
    GameView {
      id,
      invitation: access.invitation(game, caller.id),
      settings: game.settings,
      nights_scored: game.nights_scored,
      day: game.day(),
      day_ends_at: game.ends_at,
      lighthouses: all.filter(((_, island)) => island.is_lighthouse()).map(((name, _)) => name),
      standings: standings(all),
    }
  })
}
