// These tests run the real server on a simulated network, disk and clock.
import server/access_test { Customer }
import server/request_search
import server/scenarios { TestClient, anonymous, as_user, day, kill, start, wait }

fn with_server(scenario: fn()) { scenarios.run(main, scenario) }

fn sign_up(name: Str) -> TestClient {
  as_user(name).with_login(anonymous().post("/join", "name={name}&password={name}+password", :form))
}

fn log_in(name: Str) -> TestClient {
  as_user(name)
    .with_login(anonymous().post("/login", "name={name}&password={name}+password", :form))
}

test "a game is started once for each idempotency key, even after a crash" with scenarios {
  with_server(() => {
    hana = sign_up("hana").with_header("idempotency-key", "k")
    first = hana.post("/games", `{"title":"Spring class"}`)
    expect first.status() == 201 and first.int_at("settings.allowance") == 6
    kill()
    start([])
    expect hana.post("/games", `{"title":"Spring class"}`).text_at("id") == first.text_at("id")
  })
}

test "settings that make no sense are refused" with scenarios {
  with_server(() => {
    hana = sign_up("hana")
    for setting in [`"nights":0`, `"nights":366`, `"allowance":0`, `"day_seconds":9`] {
      expect hana.post("/games", `{"title":"a",` + setting + "}").status() == 400
    }

    expect hana.post("/games", `{"title":" "}`).status() == 400
  })
}

test "an old session needs the password to delete the account" with scenarios {
  with_server(() => {
    ann = sign_up("ann")
    wait(day)
    expect ann.delete("/me").status() == 403
    expect ann.call("DELETE", "/me", `{"password":"ann password"}`).status() == 204
  })
}

// A customer is a host with their game. The next two tests find each route by themselves.
fn set_up_customer(name: Str) -> Customer {
  (host, spare) = (sign_up(name), log_in(name))
  Customer { people: [host], leavers: [(spare, spare.new_request("POST", "/logout", ""))] }
}

test "each route keeps games apart" with scenarios {
  set_time_limit(5m)
  access_test.run(with_server, set_up_customer)
}

test "no sequence of requests breaks a rule" (seed: request_search.Seed) with scenarios {
  request_search.run(with_server, seed, set_up_customer)
}
