// The key that a public server asks for before it starts a game.
import server/scenarios {
  Reply, TestClient, anonymous, checkpoint, close, connect_to, count_writes_containing, main_host,
  run_command, start, write_bytes,
}
import ../main { with_server, with_settings, with_stopped_server }
import ./helpers { is_refused, sign_up, start_game }

with scenarios

const the_key = "tide-and-time-wait-1"

fn offer_key(member: TestClient, key: Str) -> Reply {
  member.with_header("Hosting-Key", key).post("/games", `{"title":"a"}`)
}

// Tries to start a game with a header that a TestClient can't send.
fn offer_raw_key(token: Str, key: [u8]) -> Reply {
  head = "POST /games HTTP/1.1\r\nhost: 127.0.0.1\r\nauthorization: Bearer {token}\r\n"
    + "content-type: application/json\r\ncontent-length: 13\r\nhosting-key: "
  connect_to("raw", scenarios.port)
  reply = write_bytes("raw", concat([head, key, "\r\n\r\n", `{"title":"a"}`]), 1s)
  close("raw")
  reply
}

fn needs_key(reply: Reply) -> Bool {
  is_refused(reply, 403, "hosting_key_needed") and not reply.contains(the_key)
}

test "once a hosting key is set, it's needed to start a game, and for nothing else" {
  with_server(() => {
    hana = sign_up("hana")
    class = start_game(hana)
    expect offer_key(sign_up("ivo"), "anything").status() == 201

    since = checkpoint()
    start(["HOSTING_KEY={the_key}"])
    expect needs_key(hana.post("/games", `{"title":"a"}`))
    for wrong in ["tide-and-time-wait-", "TIDE-AND-TIME-WAIT-1", "tide-and-time-wait-11"] {
      expect needs_key(offer_key(hana, wrong))
    }

    expect hana.get("/games").int_at("games.size") == 1
    started = offer_key(hana, the_key)
    expect started.status() == 201 and not started.contains(the_key)
    expect offer_key(anonymous(), the_key).status() == 401

    _ = class.new_player("ann")
    expect class.end_day(1).status() == 201 and hana.delete(class.path).status() == 204
    expect since.places_reached(the_key).is_empty() and count_writes_containing(the_key) == 0
  })
}

test "a malformed hosting key is ignored if none is set, and is otherwise just wrong" {
  with_server(() => {
    token = anonymous().post("/join", "name=hana&password=hana+password", :form).text_at("token")
    empty_binary_and_doubled: List<List<u8>> = [
      [],
      [0xff],
      concat([the_key, "\r\nhosting-key: ", the_key]),
    ]
    for key in empty_binary_and_doubled {
      expect offer_raw_key(token, key).contains("HTTP/1.1 201")
    }

    start(["HOSTING_KEY={the_key}"])
    for key in empty_binary_and_doubled {
      expect offer_raw_key(token, key).contains("hosting_key_needed")
    }
  })
}

test "the hosting key is checked before the body, and on a repeat too" {
  with_settings(["HOSTING_KEY={the_key}"], () => {
    hana = sign_up("hana")
    expect needs_key(hana.post("/games", `{"title":" "}`))
    expect hana.with_header("Hosting-Key", the_key).post("/games", `{"title":" "}`).status() == 400

    retrier = hana.with_header("idempotency-key", "k")
    expect needs_key(offer_key(retrier, "wrong"))
    id = offer_key(retrier, the_key).text_at("id")
    expect needs_key(offer_key(retrier, "wrong"))
    expect offer_key(retrier, the_key).text_at("id") == id
  })
}

test "a host who has only the old hosting key can run their game, but not start another" {
  with_settings(["HOSTING_KEY={the_key}"], () => {
    class = start_game(sign_up("hana").with_header("Hosting-Key", the_key))
    _ = class.new_player("ann")
    start(["HOSTING_KEY=une-clé-toute-neuve"])
    expect needs_key(class.host.post("/games", `{"title":"a"}`))
    expect offer_key(sign_up("ivo"), "une-clé-toute-neuve").status() == 201

    expect class.spoil("ann", "quartz", -4_000).status() == 200
    expect class.end_day(1).status() == 201 and class.host.delete(class.path).status() == 204
  })
}

test "a hosting key of under 16 characters stops the server before it touches its data" {
  with_stopped_server(() => {
    // The last has 16 bytes, but only 15 characters.
    for short in ["tide-and-time-1", "", "tide-and-tíme-1"] {
      refused = run_command("HOSTING_KEY={short} DATA=data PORT=8090")
      expect refused.exit_code == 2 and refused.stderr.contains("HOSTING_KEY")
      expect not (refused.stdout + refused.stderr).contains("tide")
    }

    expect main_host().edit_disk(disk => disk.files.is_empty())
    start(["HOSTING_KEY=tide-and-time-16"])
    expect anonymous().get("/").status() == 200
    expect not main_host().edit_disk(disk => disk.files.is_empty())
  })
}
