// The stored data, and the rules that every change to it has to pass.
import server/saved_state { Tx }
import server/store
import ./game { Game }

pub data GameIndexes { host: store.Index<Text> }

pub GameIndexes is store.Indexes<Text, Game> {
  fn add_keys(edit self, _id: Text, game: Game) { @host.add(game.host) }
}

pub type State { pub games: store.Table<Text, Game, store.InMemory, GameIndexes> = store.Table() }
pub State is store.Tables

pub const database = saved_state.Database<State>.new()

// Deletes the games that a removed member hosted. The library calls it as that member.
pub fn State.remove_member(edit self, edit tx: Tx, _member_id: Str) {
  State { games: _ } = self  // A new table won't compile until it's listed here.
  for id in @games.all_with_key(it => it.host, tx.user_id).keys() { @games.remove(id) }
}

pub State is saved_state.Stored {
  keeps_members = true

  fn rules(before: State, after: State, edit tx: Tx) {
    State { games } = after  // A new table won't compile until it's listed here.

    may_host = games.all_new_values(
      before.games,
      game => game.host,
      host => games.count_by(it => it.host, host) <= 50,
    )

    tx.guard_rule(
      "a member hosts at most 50 games",
      may_host,
      message: "You host too many games. Delete one first.",
    )
  }
}
