// Scenes about starting, connecting, signing in and stopping.
import tasks
import server/scenarios {
  checkpoint, close, main_host, run_command, send_sigterm, start, start_command, wait, write_bytes,
}
import ./client { ask, connect, send, sign_in, try_later }
import ./office { start_server, with_office }

with scenarios

const commands_on_a_store: List<Text> = ["restored", "serve --listen 127.0.0.1:0"]

fn expect_no_store(command: Str, folder: Str) {
  process = start_command(command)
  expect process.wait_for_exit(10s) == 2
  expect process.stderr().contains("there's no store in {folder}.") and process.stdout() == ""
}

test "a mistyped data folder is refused, until set-password begins a store there" {
  with_office(() => {
    send_sigterm()
    if each(false, true) {
      main_host().edit_disk(disk => { disk.folders["dta"] = true })
    }

    for command in commands_on_a_store.repeat(2) { expect_no_store("{command} --data dta", "dta") }

    begun = run_command("set-password ann --data dta", input: "ann's secret\n")
    expect begun.exit_code == 0 and begun.stderr.contains("WARNING: the data folder has no store")
    expect run_command("restored --data dta").exit_code == 0
    start_server(["--data", "dta"])
    sign_in("a")
  })
}

// A copy to a full disk may leave these.
const empty_logs: List<(Text, Text)> = [("mail/state.0", ""), ("mail/state.1", "")]

test "wherever there's no store, serve and restored fail and write nothing" {
  (option, folder, files): (Str, Str, List<(Text, Text)>) = each(
    ("", "data", []),
    ("--data no/such/mail", "no/such/mail", []),
    ("--data mail", "mail", [("mail/notes.txt", "hello")]),
    ("--data mail", "mail", [("mail/data/state.0", "a level down")]),
    ("--data mail", "mail", [("mail/store/begun", "")]),
    ("--data mail", "mail", empty_logs),
  )

  scenarios.run(main, autostart: false, () => {
    for (path, contents) in files { scenarios.write_file(path, contents) }
    before = main_host().edit_disk(disk => (disk.files, disk.folders))
    expect_no_store("{each(commands_on_a_store)} {option}", folder)
    expect main_host().edit_disk(disk => (disk.files, disk.folders)) == before
  })
}

test "a password that's refused begins no store" {
  scenarios.run(main, autostart: false, () => {
    expect run_command("set-password cy --data typo", input: "short\n").exit_code == 1
    expect_no_store("serve --listen 127.0.0.1:0 --data typo", "typo")
  })
}

test "whatever set-password refuses, it writes nothing" {
  (user, input, exit_code): (Str, List<u8>, Int) = each(
    ("cy", [], 2),
    ("cy", concat(["\n"]), 1),
    ("cy", concat(["short\n"]), 1),
    ("cy", concat(["password\n"]), 1),
    ("cy", concat(["long enough ", [0xff], "\n"]), 2),
    ("cy", concat(["too long ".repeat(1_000), "\n"]), 1),
    ("Cy", concat(["cy's secret\n"]), 2),
  )

  option = each("", "--data no/such/mail")
  scenarios.run(main, autostart: false, () => {
    before = main_host().edit_disk(disk => (disk.files, disk.folders))
    expect run_command("set-password {user} {option}", input: input).exit_code == exit_code
    expect main_host().edit_disk(disk => (disk.files, disk.folders)) == before
  })
}

test "a store that's in use or damaged isn't taken for a missing one" {
  with_office(() => {
    expect run_command("restored").exit_code == 3
    send_sigterm()
    for log in ["data/state.0", "data/state.1"] { scenarios.write_file(log, "nonsense\n") }
    expect run_command("restored").exit_code == 4
  })
}

// The server, except that every read of stored mail is too slow. It's for damage.tests, and is here
// because it needs main's private functions.
pub fn serve_with_failing_reads() {
  :serve(options) = cli.read<Options>("mailroom").action else panic("the test only serves")
  var opened = open_existing("data")
  opened.fail_reads("\u{1}")  // The key of every piece has that byte.
  with saved_state.Store = edit opened { serve(options) }
}

test "a client signs in and out" {
  with_office(() => {
    connect("a")
    expect ask("a", "capability").starts_with("* CAPABILITY IMAP4rev1")
    expect ask("a", "STARTTLS").starts_with("t NO [CANNOT]")
    expect ask("a", `LOGIN Ann "ann's secret"`) == "t OK Done"
    expect ask("a", `LOGIN bob "bob's secret"`) == "t BAD Already signed in"
    expect send("a", "x FROB\r\n\r\ny NOOP\r\n")
      == "x BAD Unknown command\n* BAD Expected a tag\ny OK Done\n"

    reply = write_bytes("a", "z LOGOUT\r\n", 1s)
    expect reply.bytes() == "* BYE Signing out\r\nz OK Done\r\n" and reply.is_closed()
  })
}

test "a command that clients may try gets NO, and one that the server doesn't know gets BAD" {
  with_office(() => {
    sign_in("a")
    for command in ["ID NIL", "AUTHENTICATE PLAIN"] {
      expect ask("a", command).starts_with("t NO [CANNOT]")
    }

    expect ask("a", "IDLE") == "t BAD Unknown command"
  })
}

test "a wrong name or password closes the connection" {
  with_office(() => {
    for login in [`ann "bob's secret"`, `cy "ann's secret"`, `ann ""`] {
      connect(login)
      reply = write_bytes(login, "t LOGIN {login}\r\nu NOOP\r\n", 5s)
      expect reply.bytes() == "t NO [AUTHENTICATIONFAILED] Wrong name or password\r\n"
      expect reply.is_closed()
    }
  })
}

const wrong_password = "t NO [AUTHENTICATIONFAILED] Wrong name or password"

// Tries a name and a password on a new connection.
fn guess(login: Str, connection: Str = "guesser") -> Text {
  response = ask(connection, "LOGIN {login}")
  close(connection)
  response.lines().last() else ""
}

fn guess_wrong_five_times() {
  for name in ["ann", "Ann", "ANN", "aNn", "anN"] {
    expect guess("{name} not-{name}") == wrong_password
  }
}

test "after five wrong passwords, even the right one has to wait" {
  with_office(() => {
    // The server remembers a recent sign-in, which mustn't give a guesser a way round the limit.
    if each(false, true) { sign_in("earlier") }
    guess_wrong_five_times()

    connect("a")
    expect ask("a", `LOGIN ann "ann's secret"`) == try_later
    expect ask("a", "LOGIN ann another") == try_later
    wait(2s)
    expect ask("a", `LOGIN ann "ann's secret"`) == "t OK Done"
  })
}

test "after a recent sign-in, one wrong password doesn't hold up the right one" {
  with_office(() => {
    sign_in("earlier")
    for _ in 0..5 { expect guess("ann stale") == wrong_password }
    expect guess("ann stale") == try_later
    for _ in 0..40 { _ = guess("ann stale") }
    sign_in("later")
  })
}

test "with no recent sign-in, a wrong password counts each time that it's sent" {
  with_office(() => {
    if each(false, true) {
      sign_in("earlier")
      wait(301s)
    }

    for _ in 0..5 { expect guess("ann stale") == wrong_password }
    expect guess(`ann "ann's secret"`) == try_later
  })
}

test "a guesser doesn't hold up other users, or a client that has signed in" {
  with_office(() => {
    sign_in("ann")
    guess_wrong_five_times()
    sign_in("bob", user: "bob")
    expect ask("ann", "SUBSCRIBE INBOX") == "t OK Done"
  })
}

test "after about 30 wrong passwords a guesser gets one in 30 s, whether or not the user exists" {
  name = each("ann", "nobody")
  with_office(() => {
    var tried = List<Int>()
    for turn in 0..80 {
      response = guess("{name} guess{turn}")
      if response != try_later {
        expect response == wrong_password
        tried.push(turn)
      }

      wait(2s)
    }

    expect tried[..30] == List.filled_by(30, turn => turn)
    expect tried.count(turn => turn >= 40) == 3  // Those turns take a minute and a half.
  })
}

test "guesses that are made at once count too" {
  with_office(() => {
    responses = tasks.map_index(20, number => guess("ann guess{number}", "{number}"))
    expect responses.count(response => response == wrong_password) == 5
    expect responses.count(response => response == try_later) == 15
  })
}

test "a stranger's line that isn't a command closes the connection" {
  with_office(() => {
    connect("a")
    reply = write_bytes("a", "EHLO there\r\nt NOOP\r\n", 1s)
    expect reply.bytes() == "* BYE Sign in first\r\nEHLO BAD Unknown command\r\n"
    expect reply.is_closed()
  })
}

test "a new password replaces the old one, and a weak one is refused" {
  with_office(() => {
    send_sigterm()
    expect run_command("set-password ann", input: "short\n").exit_code != 0
    expect run_command("set-password Ann", input: "another secret\n").exit_code == 2
    expect run_command("set-password ann", input: "another secret\n").exit_code == 0
    start([])
    for connection in ["old", "new"] { connect(connection) }
    expect ask("old", `LOGIN ann "ann's secret"`).starts_with("t NO ")
    expect ask("new", `LOGIN ann "another secret"`) == "t OK Done"
  })
}

test "a stranger may be silent for a minute, and a user for over half an hour" {
  with_office(() => {
    connect("stranger")
    sign_in("user")
    wait(31m, jumps: 10)
    expect send("stranger", "") == "* BYE Idle for too long\n"
    expect ask("user", "NOOP") == "t OK Done"
  })
}

test "a shutdown doesn't wait for an idle client" {
  with_office(() => {
    sign_in("a")
    since = checkpoint()
    send_sigterm()
    expect since.exit_codes() == [0]
    expect checkpoint().at - since.at < 1000
    expect send("a", "") == "* BYE [UNAVAILABLE] The server is shutting down\n"
  })
}

test "a command may hold literals, with or without a wait for the go-ahead" {
  with_office(() => {
    connect("a")
    expect send("a", "t LOGIN \{3}\r\n") == "+ Go ahead\n"
    expect send("a", "ann \{12+}\r\nann's secret\r\n") == "t OK Done\n"
  })
}

test "a literal that's too large is refused, and is never run as commands" {
  with_office(() => {
    size = each("65536", "99999999999999999999999")
    connect("a")
    expect ask("a", "LOGIN \{{size}}") == "t NO [TOOBIG] That's too large"

    reply = write_bytes("a", "t LOGIN \{{size}+}\r\nu NOOP\r\n", 1s)
    expect reply.bytes() == "* BYE [TOOBIG] That command is too long\r\n" and reply.is_closed()
  })
}
