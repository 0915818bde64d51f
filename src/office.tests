// Sets up scenes, which run the real main on a simulated network, disk and clock.
import server/scenarios { run_command, start }
import ./client { append, ask, sign_in }
import ./main

// Runs a scene against a server whose users are ann and bob.
pub fn with_office(scene: fn()) {
  scenarios.run(main.main, autostart: false, () => {
    open_office()
    scene()
  })
}

// Adds the users ann and bob, and starts the server.
pub fn open_office() {
  for user in ["ann", "bob"] { add_user(user) }
  start_server()
}

// The password is the one that `sign_in` gives.
pub fn add_user(user: Str) {
  expect run_command("set-password {user}", input: "{user}'s secret\n").exit_code == 0
}

// Stops the server first, if it's running. Afterward, `start([])` uses the same options.
pub fn start_server(options: [Text] = []) {
  command: List<Text> = ["serve", "--listen", "127.0.0.1:8090"]
  start(command + options)
}

// Runs a scene on an empty machine, where the program runs `probe` in place of main if PROBE=yes is
// set. So a scene can do what no client or operator can, such as look inside the store.
pub fn with_probe<E>(probe: concurrent fn() fails E, scene: fn()) {
  scenarios.run(() => main_or(probe), autostart: false, scene)
}

fn main_or<E>(probe: fn() fails E) -> u8 {
  if Env.get("PROBE") != "yes" { return main.main() }
  probe() catch _ { return 1 }
  0
}

// Runs the probe to its end, and returns what it printed. The server has to be stopped.
pub fn run_probe() -> Text {
  outcome = run_command("PROBE=yes")
  expect outcome.exit_code == 0
  outcome.stdout
}

// Clients a and b are Ann's. Her INBOX has the messages "a" to "d", and her folder Work is empty.
pub fn with_mail_to_file(scene: fn()) {
  with_office(() => {
    for connection in ["a", "b"] { sign_in(connection) }
    for day, message in ["a", "b", "c", "d"] {
      _ = append("a", message, "\"0{day + 1}-Feb-2026 09:30:00 +0100\" ")
    }

    expect ask("a", "CREATE Work") == "t OK Done"
    scene()
  })
}
