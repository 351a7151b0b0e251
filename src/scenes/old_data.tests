// Games that earlier builds saved still carry on. Each folder in test/old_data has the data that a
// build saved in a scene, and the replies that it sent Ann. Never write them again with a later
// build.
import json
import server/scenarios { TestClient, main_host, start }
import ../main { with_stopped_server }
import ../ranges
import ./helpers { Class, log_in }

with scenarios

// Starts the server on these files, and gives the scene Hana's game and its player, Ann.
fn with_old_game(files: [(Str, [u8])], scene: fn(Class, TestClient)) {
  with_stopped_server(() => {
    for (name, bytes) in files {
      main_host().edit_disk(disk => disk.write_file("data/{name}", bytes))
    }

    start([])
    (hana, ann) = (log_in("hana"), log_in("ann"))
    path = "/games/{ann.get("/games").text_at("games.0.id")}"
    scene(Class { host: hana, path, invitation: hana.get(path).text_at("invitation") }, ann)
  })
}

// From the last build without budgets. The game is on its fourth day, and Ann has asked the
// lighthouses.
const budgetless_data = embed "../../test/old_data/before_budgets/data/"
const budgetless_game: Str = embed "../../test/old_data/before_budgets/replies/game.json"
const budgetless_island: Str = embed "../../test/old_data/before_budgets/replies/island.json"
const budgetless_night: Str = embed "../../test/old_data/before_budgets/replies/night.json"

test "a game that was saved before there were budgets carries on" {
  with_old_game(budgetless_data, (class, ann) => {
    expect ann.get(class.path).body == budgetless_game
    expect class.island(ann).body == budgetless_island
    expect ann.get("{class.path}/nights/3").body == budgetless_night

    // Only the nights that fall from now on teach the budget anything.
    fourth = class.budget(ann)
    expect class.end_day(4).status() == 201
    expect class.island(ann).int_at("day") == 5
    fifth = class.budget(ann)
    for at, bound in [2_000, 800, 1_500] {
      whole = json.encode(ranges.Bounds { least: -bound, most: bound })
      expect fourth.json_at("clocks.{at}.bias") == whole
      expect fifth.json_at("clocks.{at}.bias") != whole
      expect fourth.json_at("clocks.{at}.holdover") == "null"
      expect fifth.json_at("clocks.{at}.holdover") != "null"
    }
  })
}

// From the last build without steps. The game is on its second day, and Ann's quartz has a
// correction of 600.
const stepless_data = embed "../../test/old_data/before_steps/data/"
const stepless_island: Str = embed "../../test/old_data/before_steps/replies/island.json"
const stepless_budget: Str = embed "../../test/old_data/before_steps/replies/budget.json"

test "a game that was saved before there were steps carries on" {
  with_old_game(stepless_data, (class, ann) => {
    island = class.island(ann)
    expect island.body == stepless_island and island.int_at("clocks.1.correction") == 600
    expect class.budget(ann).body == stepless_budget

    stepped = class.step(ann, "quartz")
    expect stepped.int_at("clocks.1.face") == island.int_at("clocks.1.face") + 600
    expect class.end_day(2).status() == 201
  })
}
