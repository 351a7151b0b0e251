// Runs the real server on a simulated network, disk and clock, for the tests in src/scenes.
import server/scenarios { anonymous }
import ./clocks
import ./ranges

pub fn with_server(scene: fn()) { scenarios.run(main, scene) }

// Each setting is a variable, as in "NAME=value".
pub fn with_settings(variables: [Str], scene: fn()) {
  scenarios.run(main, settings: variables, scene)
}

// The scene calls `start` itself.
pub fn with_stopped_server(scene: fn()) { scenarios.run(main, autostart: false, scene) }

test "anyone can read the guide, whose tables match the game" with scenarios {
  with_server(() => {
    page = anonymous().get("/").body
    for kind in clocks.Kind.all.filter(kind => kind is not :maser) {
      expect page.contains(
        "| {kind.name} | {kind.per_degree} | {kind.per_day} | {kind.bias} | {kind.wander} |"
      )
    }

    margins: List<ranges.Span> = [0, 25, 50, 200, 450, 5_000]
    points = margins.map(margin => "{ranges.points(ranges.around(0, margin), 0)}")
    expect page.contains("| Points | {points.join(" | ")} | {ranges.miss_points} |")
  })
}
