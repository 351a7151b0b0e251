// An empty HOSTING_KEY is easily taken for one that isn't set, which would let anyone host. Scenes
// have a fake environment, so this tries it in a real one.
import exec
import settings

fn main() {
  program = settings.program("PROGRAM") else panic("PROGRAM isn't set")
  options = exec.Start {
    settings: [exec.EnvVar { name: "HOSTING_KEY", value: "" }],
    overrides: exec.any_environment(),
  }

  ran = exec.run(program, options, timeout: 20s) catch e { e.result }
  if ran.code() != 2 or not ran.error.contains("HOSTING_KEY") {
    panic("the server didn't refuse an empty hosting key")
  }
}
