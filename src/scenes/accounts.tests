// Deleting an account.
import server/scenarios { TestClient, day, move_clock, wait }
import ../main { with_server }
import ./helpers { Class, leave, log_in, sign_up, start_game }

with scenarios

// Hana tries to leave with no password, then with `guess`, and then with her own.
fn check_leaving(class: Class, hana: TestClient, guess: Str) {
  ann = class.new_player("ann")
  expect hana.delete("/me").status() == 403
  for body in ["", `{}`, `{"password":null}`] {
    expect hana.call("DELETE", "/me", body).status() == 403
  }

  if guess != "hana password" { expect leave(hana, guess).status() == 403 }
  wait(1m)
  expect hana.get("/games").status() == 200
  expect hana.get(class.path).status() == 200 and ann.get(class.path).status() == 200

  expect leave(hana, "hana password").status() == 204
  expect hana.get("/games").status() == 401
  wait(1m)
  expect hana.get(class.path).status() == 401 and ann.get(class.path).status() == 404
}

test "deleting an account takes its password, after a sign-up or a login, at once or a day later" {
  with_server(() => {
    class = start_game(sign_up("hana"))
    hana = if each(false, true) { log_in("hana") } else { class.host }
    if each(false, true) { wait(day) }
    check_leaving(class, hana, "not my password")
  })
}

// A session's age is negative if the machine's date has been set back.
type SessionMinutes = Int where -20 <= it <= 20

test "no guess deletes an account, however new the session" (guess: Text, age: SessionMinutes) {
  with_server(() => {
    class = start_game(sign_up("hana"))
    move_clock(age * 1m)
    check_leaving(class, class.host, guess)
  })
}
