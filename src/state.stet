// The stored data: its tables, and how an island is looked up in them.
part state/changes, state/rules, state/specs

import server/saved_state { Tx }
import server/store
import ./game { Game }
import ./islands { Island, Lighthouse, Outcome, had_night }

pub data GameIndexes {
  host: store.Index<Text>,
  invitation: store.Index<Text>,
  whole_day_left: store.Index<Moment>,
  day_ends: store.Due,
}

pub GameIndexes is store.Indexes<Text, Game> {
  fn add_keys(edit self, _id: Text, game: Game) {
    @host.add(game.host)
    @invitation.add_unique(game.invitation)
    if game.whole_day_left_at() is some(time) { @whole_day_left.add(time) }
    @day_ends.add(game.ends_at)
  }
}

// A seat is a game's id and a keeper's.
pub data IslandIndexes { keeper: store.Index<Text>, seat: store.Index<(Text, Text)> }

pub IslandIndexes is store.Indexes<(Text, Text), Island> {
  fn add_keys(edit self, key: (Text, Text), island: Island) {
    if island.keeper is some(keeper) {
      @keeper.add(keeper)
      @seat.add_unique((key.0, keeper))
    }
  }
}

// Counts the steps that a deleted game's sweep has taken, and isn't a date. It's a Moment only
// because the library runs jobs by those. It counts from 1970, so it's due whatever the machine's
// date is.
pub type SweepStep = Moment
const first_sweep_step: SweepStep = Moment.epoch()

// The library only saves a job's change if that removes the row or gives it another time.
fn next_sweep_step(step: SweepStep) -> SweepStep { step + 1ms }

pub data SweepIndexes { due: store.Due }

pub SweepIndexes is store.Indexes<Text, SweepStep> {
  fn add_keys(edit self, _id: Text, step: SweepStep) { @due.add(step) }
}

pub type State {
  pub games: store.Table<Text, Game, store.InMemory, GameIndexes> = store.Table(),

  // by game and name
  pub islands: store.Table<(Text, Text), Island, store.InMemory, IslandIndexes> = store.Table(),

  // by game, night and island
  pub outcomes: store.Table<(Text, Int, Text), Outcome> = store.Table(),

  // Deleted games that may still have outcomes, by id.
  pub sweeps: store.Table<Text, SweepStep, store.InMemory, SweepIndexes> = store.Table(),
}

pub State is store.Tables

pub const database = saved_state.Database<State>.new()

// A game's islands, in the order of their names.
pub fn State.islands_of(self, id: Str) -> List<(Text, Island)> {
  claim every found in result { @islands.row((id, found.0)) == found.1 }
  claim every name: Text {
    if @islands.row((id, name)) is some(island) { result.has((name, island)) }
  }

  @islands.all().under(id).to_list().map((((_, name), island)) => (name, island))
}

// The member's island in a game, with its name.
pub fn State.island_kept_by(self, member: Str, id: Str) -> (Text, Island)? {
  claim if result is some((name, island)) {
    @islands.row((id, name)) == island and island.keeper == member
  }

  claim every name: Text {
    if @islands.row((id, name))?.keeper == member { result?.0 == name }
  }

  ((_, name), island) = try @islands.find(it => it.seat, (id, member))
  (name, island)
}
