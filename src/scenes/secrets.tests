// No reply gives away a spoil or the true time.
import server/rules
import server/saved_state
import server/scenarios { Reply, anonymous, kill, start, wait }
import server/two_worlds
import ../clocks
import ../game { Game }
import ../main { with_server }
import ../state { State, database }
import ./helpers { Class, leave, sign_up, start_game }

with scenarios

// Edits the saved data while the server is down. No request could change a secret and leave every
// clock's face as it was.
fn tamper(change: fn(edit State, edit saved_state.Tx)) {
  kill()
  with saved_state.Store = database.open_in("data") {
    database.change(rules.no_caller(), (saved, tx) => change(edit saved, edit tx))
  }

  start([])
}

// Gives Ann's quartz a fault, by a night that takes no time and finds that clock right.
fn plant_fault(rate: clocks.Fault) {
  tamper(
    (saved, tx) => for key in saved.islands.all().keys().filter(key => key.1 == "ann") {
      _ = saved.islands.update(key, island => {
        saved_state.act_as(edit tx, island.keeper else panic("Ann is a player"))
        island.pass_night(island.clocks[1].face, 0, (:quartz, rate))
      })
    }
  )
}

// Gives a game that's on its first day another true time, which is the last of `draws` new ones.
fn Class.redraw_true_time(self, draws: Int) -> Reply {
  tamper(
    (saved, tx) => for (id, was) in saved.games.all().to_list() {
      saved_state.act_as(edit tx, was.host)
      for _ in 0..draws {
        saved.games.put(id, Game(was.host, was.invitation, was.settings, tx.now))
      }
    }
  )

  @host.get(@path)
}

// The name of each field of a reply, at any depth, in the order that they first appear.
fn fields_of(reply: Reply) -> Text {
  var names = List<Str>()
  parts = reply.body.split('"').list()
  for at in 1..parts.size {
    if parts[at].starts_with(":") { names.push_unique(parts[at - 1]) }
  }

  names.join(" ")
}

// The scene runs twice, with the spoil and without it, and players have to be sent just the same.
test "no player can tell that a spoil has been ordered" {
  two_worlds.run(with_server, worlds => {
    class = start_game(sign_up("hana"))
    ann = class.new_player("ann")
    _ = worlds.secretly(
      owner: class.host,
      outsiders: [ann, anonymous()],
      () => class.spoil("ann", "quartz", -4_000),
    )

    _ = class.correct(ann, "quartz", 9)
    expect class.step(ann, "quartz").status() == 200
  })
}

test "on the day that a spoil is at work, the other players can't tell" {
  set_time_limit(5m)
  two_worlds.run(with_server, worlds => {
    class = start_game(sign_up("hana"))
    (ann, bo) = (class.new_player("ann"), class.new_player("bo"))

    // Ann answers by her claimed clock, so Bo hears nothing of her quartz.
    _ = class.make_claim(ann, "pendulum", 5_000)
    _ = worlds.secretly(
      owner: ann,
      outsiders: [bo, anonymous()],
      () => class.spoil("ann", "quartz", -4_000),
    )

    _ = class.end_day(1)
    _ = class.ask(bo, "ann")
    _ = class.correct(bo, "quartz", 9)
    expect class.step(bo, "quartz").status() == 200
  })
}

test "nothing but its face tells a player that their own clock is spoiled" {
  set_time_limit(5m)
  two_worlds.run(with_server, worlds => {
    class = start_game(sign_up("hana"))
    (ann, bo) = (class.new_player("ann"), class.new_player("bo"))
    _ = class.end_day(1)
    _ = worlds.secretly_either(
      owner: class.host,
      outsiders: [ann, bo],
      () => {
        plant_fault(-4_000)
        class.spoil("ann", "quartz", -4_000)
      },
      () => {
        plant_fault(0)
        class.host.delete("{class.path}/spoil")
      },
    )

    _ = class.ask(bo, "ann")
    _ = class.make_claim(ann, "quartz", 9)
    _ = class.correct(ann, "quartz", 9, trim: 9)
    expect class.step(ann, "quartz").status() == 200
  })
}

test "nothing but the clocks tells anyone the true time before nightfall" {
  set_time_limit(5m)
  two_worlds.run(with_server, except: ["POST /games/:id/nights"], worlds => {
    class = start_game(sign_up("hana"))
    (ann, cy) = (class.new_player("ann"), sign_up("cy"))
    _ = worlds.secretly_either(
      owner: cy,
      outsiders: [ann, class.host],
      () => class.redraw_true_time(1),
      () => class.redraw_true_time(2),
    )

    // Cy's new clocks show that the worlds differ. He leaves before Ann can ask him.
    expect class.join(cy, "cy").status() == 201 and leave(cy, "cy password").status() == 204
    wait(1m)
    _ = class.ask(ann, "gannet")
    _ = class.make_claim(ann, "quartz", 9)
    _ = class.correct(ann, "quartz", 9, trim: 9)
    expect class.step(ann, "quartz").status() == 200
  })
}

// A secret could be copied into a row that isn't one. So before you add a field here, make sure
// that it says nothing of the true time or a spoil.
test "a player whose clock is spoiled is sent these fields, and no others" {
  with_server(() => {
    class = start_game(sign_up("hana"))
    ann = class.new_player("ann")
    _ = class.spoil("ann", "quartz", -4_000)
    _ = class.end_day(1)
    expect fields_of(class.ask(ann, "gannet")) == "from round_trip said earliest latest range"
    expect fields_of(class.island(ann))
      == "game name day score forecast clocks kind face age correction trim suggested_correction "
        + "claim clock margin readings_left readings from round_trip said earliest latest range "
        + "agreement asked votes best places majority outvoted"
    expect fields_of(class.budget(ann))
      == "clocks kind bias least most rate suggested_trim holdover earliest latest is_suspect "
        + "error safe_margin"
    expect fields_of(ann.get(class.path))
      == "id invitation settings title nights allowance day_seconds nights_scored day day_ends_at "
        + "lighthouses standings place name score"
    expect fields_of(ann.get("{class.path}/nights/1"))
      == "night true_time islands name claim clock margin range earliest latest is_hit points "
        + "clocks kind error rate"
    expect fields_of(ann.get("/games")) == "games id title is_host"
  })
}
