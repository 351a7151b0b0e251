// The stored data, and the rules that every change to it has to pass.
import server/saved_state { Tx }
import server/store
import ./game { Game }
import ./islands { Island, Lighthouse }

pub data GameIndexes { host: store.Index<Text>, invitation: store.Index<Text> }

pub GameIndexes is store.Indexes<Text, Game> {
  fn add_keys(edit self, _id: Text, game: Game) {
    @host.add(game.host)
    @invitation.add_unique(game.invitation)
  }
}

// A seat is a game's id and a keeper's.
pub data IslandIndexes { keeper: store.Index<Text>, seat: store.Index<(Text, Text)> }

pub IslandIndexes is store.Indexes<(Text, Text), Island> {
  fn add_keys(edit self, key: (Text, Text), island: Island) {
    if island.keeper is some(keeper) {
      @keeper.add(keeper)
      @seat.add_unique((key.0, keeper))
    }
  }
}

pub type State {
  pub games: store.Table<Text, Game, store.InMemory, GameIndexes> = store.Table(),

  // by game and name
  pub islands: store.Table<(Text, Text), Island, store.InMemory, IslandIndexes> = store.Table(),
}

pub State is store.Tables

pub const database = saved_state.Database<State>.new()

pub fn State.add_game(edit self, id: Str, game: Game) {
  @games.insert(id, game)
  for lighthouse in Lighthouse.all {
    @islands.insert((id, lighthouse.name), game.new_lighthouse(lighthouse))
  }
}

pub fn State.remove_game(edit self, id: Str) {
  State { games: _, islands: _ } = self  // A new table won't compile until it's listed here.
  @games.remove(id)
  _ = @islands.remove_range(:under(id))
}

// A game's islands, in the order of their names.
pub fn State.islands_of(self, id: Str) -> List<(Text, Island)> {
  @islands.all().under(id).map(row => (row.key().1, row.value()))
}

// The member's island in a game, with its name.
pub fn State.island_kept_by(self, member: Str, id: Str) -> (Text, Island)? {
  ((_, name), island) = try @islands.find(it => it.seat, (id, member))
  (name, island)
}

// Deletes one of a removed member's games or islands, and returns false if none was left. The
// library calls it as that member.
pub fn State.remove_some_of_member(edit self, edit tx: Tx, _member_id: Str) -> Bool {
  if @games.all_with_key(it => it.host, tx.user_id).limit(1).keys() is [id] {
    @remove_game(id)
    return true
  }

  [key] = @islands.all_with_key(it => it.keeper, tx.user_id).limit(1).keys() else return false
  @islands.remove(key)
  true
}

pub State is saved_state.Stored {
  keeps_members = true

  fn rules(before: State, after: State, edit tx: Tx) {
    State { games, islands } = after  // A new table won't compile until it's listed here.

    host_is_apart = islands.all_changes(before.islands, ((id, _), _, island) => {
      island is none or (games.get(id) is some(game) and island?.keeper != some(game.host))
    })

    tx.guard_rule("an island is in a game that its keeper doesn't host", host_is_apart)

    only_keeper = islands.all_changes(before.islands, (_, was, now) => {
      was is none or now is none or (was?.keeper == some(tx.user_id) and now?.keeper == was?.keeper)
    })

    tx.guard_rule("only its keeper changes an island", only_keeper)

    only_forward = islands.all_changes(before.islands, (_, was, now) => {
      if was is some(earlier) and now is some(later) {
        no_clock_is_behind(later, earlier)
      } else {
        true
      }
    })

    tx.guard_rule("no clock runs backward", only_forward)

    within_allowance = islands.all_changes(before.islands, ((id, _), was, now) => {
      spent = now?.readings.size else return true
      games.get(id) is some(game)
        and (was?.readings.size else 0) <= spent <= game.settings.allowance
    })

    tx.guard_rule("readings come out of the day's allowance", within_allowance)
    guard_quotas(before, after, edit tx)
  }
}

fn no_clock_is_behind(later: Island, earlier: Island) -> Bool {
  earlier.clocks.all(was => later.clocks.any(now => now.kind == was.kind and now.face >= was.face))
}

// A request may break these, so each has a message, which is sent with a 409.
fn guard_quotas(before: State, after: State, edit tx: Tx) {
  State { games, islands } = after
  tx.guard_rule(
    "a member hosts at most 50 games",
    games.all_new_values(
      before.games,
      game => game.host,
      host => games.count_by(it => it.host, host) <= 50,
    ),
    message: "You host too many games. Delete one first.",
  )

  tx.guard_rule(
    "a game has at most 50 players",
    islands.all_changes(
      before.islands,
      ((id, _), _, _) => islands.count_under(id) <= 50 + Lighthouse.all.size,
    ),
    message: "This game is full.",
  )

  tx.guard_rule(
    "a member keeps at most 500 islands",
    islands.count_by(it => it.keeper, tx.user_id) <= 500,
    message: "You keep too many islands.",
  )
}
