// What happens to a game when the machine's date is wrong.
import json
import server/scenarios { day, kill, main_host, move_clock, start, wait }
import ../game
import ../main { with_server }
import ./helpers { Class, log_in, sign_up, spoil_json, start_game }

with scenarios

const hourly = `{"title":"a","day_seconds":3600}`

// The date on the server's machine.
fn date() -> Moment { main_host().run_function(() => Clock.now()) }

fn Class.today(self) -> Int { @host.get(@path).int_at("day") }

fn Class.day_ends_at(self) -> Moment {
  json.try_decode<Moment>(@host.get(@path).json_at("day_ends_at")) else panic("the game is over")
}

test "a date that was 20 days ahead costs one night, and stalls no game" {
  with_server(() => {
    classes = [start_game(sign_up("hana"), hourly), start_game(sign_up("ivo"), hourly)]
    (hana, path, ann) = (classes[0].host, classes[0].path, classes[0].new_player("ann"))
    move_clock(20 * day)
    wait(2m)
    expect classes[0].spoil("ann", "quartz", -4_000).status() == 200
    _ = classes[0].ask(ann, "gannet")
    (island, night) = (ann.get("{path}/island"), ann.get("{path}/nights/1"))

    is_restarted = each(false, true)
    if is_restarted { kill() }
    move_clock(-20 * day)
    if is_restarted { start([]) }
    wait(1m)
    for class in classes {
      expect class.today() == 2 and class.day_ends_at() <= date() + 1h
    }

    expect hana.get("{path}/spoil").json_at("spoil") == spoil_json("ann", "quartz", -4_000)
    expect ann.get("{path}/island").body == island.body
    expect ann.get("{path}/nights/1").body == night.body

    wait(57m)
    for class in classes { expect class.today() == 2 }
    wait(4m)
    for class in classes { expect class.today() == 3 }
  })
}

test "a date that's briefly two days behind costs one night, when it's put right" {
  with_server(() => {
    class = start_game(sign_up("hana"), hourly)
    wait(10m)
    move_clock(-2 * day)
    wait(2m)
    expect class.today() == 1

    move_clock(2 * day)
    wait(2m)
    expect class.today() == 2
    wait(55m)
    expect class.today() == 2
  })
}

test "a day keeps its end if the date goes back by less than has been played" {
  with_server(() => {
    class = start_game(sign_up("hana"), hourly)
    ends_at = class.day_ends_at()
    wait(40m)
    move_clock(-10m)
    wait(2m)
    expect class.day_ends_at() == ends_at
  })
}

// Each is how many seconds the date is ahead, and whether the server is restarted.
type SecondsAhead = Int where -100_000_000 <= it <= 100_000_000

type WrongDates = List<(SecondsAhead, Bool)> where it.size <= 6

test "a minute after any change of date, at most a whole day is left, and none was cut short" (
  day_seconds: game.DaySeconds,
  dates: WrongDates,
) {
  with_server(() => {
    wanted = json.object().put("title", "a").put("nights", 365).put("day_seconds", day_seconds)
    length = day_seconds * 1s
    var class = start_game(sign_up("hana"), wanted.finish()), was_ahead = 0
    for (ahead, is_restarted) in dates {
      (today, due) = (class.today(), class.day_ends_at())
      if is_restarted { kill() }
      move_clock((ahead - replace(edit was_ahead, ahead)) * 1s)
      soonest = min(due, date() + length - 1ms)  // A saved time is in whole milliseconds.
      if is_restarted { start([]) }
      wait(1m)

      class.host = log_in("hana")  // A change of over 30 days, either way, ends a session.
      ends_at = class.day_ends_at()
      expect soonest <= ends_at <= date() + length
      if date() + 1s < soonest { expect class.today() == today and ends_at <= due }
    }
  })
}
