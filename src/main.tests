// Scenes about connecting, signing in and stopping.
import server/scenarios { checkpoint, run_command, send_sigterm, start, wait, write_bytes }
import ./client { ask, connect, send, sign_in, with_office }

with scenarios

test "a client signs in and out" {
  with_office(() => {
    connect("a")
    expect ask("a", "capability").starts_with("* CAPABILITY IMAP4rev1")
    expect ask("a", "STARTTLS").starts_with("t NO [CANNOT]")
    expect ask("a", `LOGIN Ann "ann's secret"`) == "t OK Done"
    expect ask("a", `LOGIN bob "bob's secret"`) == "t BAD Already signed in"
    expect send("a", "x FROB\r\n\r\ny NOOP\r\n")
      == "x BAD Unknown command\n* BAD Expected a tag\ny OK Done\n"

    reply = write_bytes("a", "z LOGOUT\r\n", 1s)
    expect reply.bytes() == "* BYE Signing out\r\nz OK Done\r\n" and reply.is_closed()
  })
}

test "a wrong name or password closes the connection" {
  with_office(() => {
    for login in [`ann "bob's secret"`, `cy "ann's secret"`, `ann ""`] {
      connect(login)
      reply = write_bytes(login, "t LOGIN {login}\r\nu NOOP\r\n", 5s)
      expect reply.bytes() == "t NO [AUTHENTICATIONFAILED] Wrong name or password\r\n"
      expect reply.is_closed()
    }
  })
}

test "a stranger's line that isn't a command closes the connection" {
  with_office(() => {
    connect("a")
    reply = write_bytes("a", "EHLO there\r\nt NOOP\r\n", 1s)
    expect reply.bytes() == "* BYE Sign in first\r\nEHLO BAD Unknown command\r\n"
    expect reply.is_closed()
  })
}

test "a new password replaces the old one, and a weak one is refused" {
  with_office(() => {
    send_sigterm()
    expect run_command("set-password ann", input: "short\n").exit_code != 0
    expect run_command("set-password Ann", input: "another secret\n").exit_code == 2
    expect run_command("set-password ann", input: "another secret\n").exit_code == 0
    start([])
    for connection in ["old", "new"] { connect(connection) }
    expect ask("old", `LOGIN ann "ann's secret"`).starts_with("t NO ")
    expect ask("new", `LOGIN ann "another secret"`) == "t OK Done"
  })
}

test "a stranger may be silent for a minute, and a user for over half an hour" {
  with_office(() => {
    connect("stranger")
    sign_in("user")
    wait(31m, jumps: 10)
    expect send("stranger", "") == "* BYE Idle for too long\n"
    expect ask("user", "NOOP") == "t OK Done"
  })
}

test "a shutdown doesn't wait for an idle client" {
  with_office(() => {
    sign_in("a")
    since = checkpoint()
    send_sigterm()
    expect since.exit_codes() == [0]
    expect checkpoint().at - since.at < 1000
    expect send("a", "") == "* BYE [UNAVAILABLE] The server is shutting down\n"
  })
}

test "a command may hold literals, with or without a wait for the go-ahead" {
  with_office(() => {
    connect("a")
    expect send("a", "t LOGIN \{3}\r\n") == "+ Go ahead\n"
    expect send("a", "ann \{12+}\r\nann's secret\r\n") == "t OK Done\n"
  })
}

test "a literal that's too large is refused, and is never run as commands" {
  with_office(() => {
    size = each("65536", "99999999999999999999999")
    connect("a")
    expect ask("a", "LOGIN \{{size}}") == "t NO [TOOBIG] That's too large"

    reply = write_bytes("a", "t LOGIN \{{size}+}\r\nu NOOP\r\n", 1s)
    expect reply.bytes() == "* BYE [TOOBIG] That command is too long\r\n" and reply.is_closed()
  })
}
