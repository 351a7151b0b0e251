// The requests that scenes share. A scene runs the real server on a simulated network, disk and
// clock.
import json
import server/scenarios { Reply, TestClient, anonymous, as_user, kill, start }

// Kills the server, and starts it again on the same disk.
pub fn restart() {
  kill()
  start([])
}

pub fn sign_up(name: Str) -> TestClient {
  as_user(name).with_login(anonymous().post("/join", "name={name}&password={name}+password", :form))
}

pub fn log_in(name: Str) -> TestClient {
  as_user(name)
    .with_login(anonymous().post("/login", "name={name}&password={name}+password", :form))
}

pub fn leave(member: TestClient, password: Str) -> Reply {
  member.call("DELETE", "/me", json.object().put("password", password).finish())
}

pub fn is_refused(reply: Reply, status: Int, code: Str) -> Bool {
  reply.status() == status and reply.text_at("error") == code
}

// A game, with the path that its routes begin with.
pub data Class { host: TestClient, path: Text, invitation: Text }

pub fn start_game(host: TestClient, settings: Str = `{"title":"Spring class"}`) -> Class {
  started = host.post("/games", settings)
  Class { host, path: "/games/{started.text_at("id")}", invitation: started.text_at("invitation") }
}

pub fn Class.join(self, player: TestClient, name: Str) -> Reply {
  player.post("/islands", json.object().put("invitation", @invitation).put("name", name).finish())
}

// Signs up a player, whose island has their name.
pub fn Class.new_player(self, name: Str) -> TestClient {
  player = sign_up(name)
  expect @join(player, name).status() == 201
  player
}

// Hana hosts a game of two nights, with an allowance of 1. Ann keeps "skye", and Bo keeps "mull".
// Returns the game and Ann.
pub fn start_short_game() -> (Class, TestClient) {
  class = start_game(sign_up("hana"), `{"title":"a","nights":2,"allowance":1}`)
  ann = sign_up("ann")
  expect class.join(ann, "skye").status() == 201
  expect class.join(sign_up("bo"), "mull").status() == 201
  (class, ann)
}

pub fn Class.island(self, player: TestClient) -> Reply { player.get("{@path}/island") }

pub fn Class.budget(self, player: TestClient) -> Reply { player.get("{@path}/budget") }

pub fn Class.ask(self, player: TestClient, from: Str) -> Reply {
  player.post("{@path}/readings", json.object().put("from", from).finish())
}

// With no `trim`, the request leaves that field out.
pub fn Class.correct(
  self,
  player: TestClient,
  kind: Str,
  correction: Int,
  trim: Int? = none,
) -> Reply {
  var body = json.object().put("correction", correction)
  if trim is some(rate) { body = body.put("trim", rate) }
  player.patch("{@path}/clocks/{kind}", body.finish())
}

pub fn Class.step(self, player: TestClient, kind: Str) -> Reply {
  player.post("{@path}/clocks/{kind}/step", "")
}

pub fn claim_json(kind: Str, margin: Int, for_day: Int? = none) -> Text {
  body = json.object().put("clock", kind).put("margin", margin)
  if for_day is some(number) { body.put("day", number).finish() } else { body.finish() }
}

pub fn Class.make_claim(
  self,
  player: TestClient,
  kind: Str,
  margin: Int,
  for_day: Int? = none,
) -> Reply {
  player.put("{@path}/claim", claim_json(kind, margin, for_day))
}

pub fn spoil_json(island: Str, kind: Str, rate: Int) -> Text {
  json.object().put("island", island).put("clock", kind).put("rate", rate).finish()
}

pub fn Class.spoil(self, island: Str, kind: Str, rate: Int) -> Reply {
  @host.put("{@path}/spoil", spoil_json(island, kind, rate))
}

pub fn Class.end_day(self, today: Int) -> Reply {
  @host.post("{@path}/nights", json.object().put("day", today).finish())
}
