// Scenes about `--keep-trash`.
import tasks
import server/scenarios { kill, move_clock, set_disk_fault, start, start_command, wait }
import ./client { append, ask, mail_in, open_mail, sign_in, validity_of }
import ./office { start_server, with_office }

with scenarios

const keep_4s: List<Text> = ["--keep-trash", "4s"]
const in_2020 = `"01-Feb-2020 09:30:00 +0100"`

// Clients a and b are Ann's, and a has selected INBOX, which has the messages "a" to "d".
fn with_trash(options: [Text], scene: fn()) {
  with_office(() => {
    start_server(options)
    for connection in ["a", "b"] { sign_in(connection) }
    for message in ["a", "b", "c", "d"] { _ = append("a", message, "{in_2020} ") }
    run("a", ["CREATE Trash", "SELECT INBOX"])
    scene()
  })
}

fn run(connection: Str, commands: [Text]) {
  for command in commands { expect ask(connection, command).contains("t OK ") }
}

// Returns the folder's mail, as `open_mail` does, and checks that SELECT described just that.
fn select(connection: Str, folder: Str = "Trash") -> Text {
  response = ask(connection, "SELECT {folder}")
  mail = open_mail(connection)
  expect response.lines().filter(line => line.ends_with("EXISTS") or line.ends_with("EXPUNGE"))
    == ["* {mail.words().count()} EXISTS"]
  expect response.ends_with("t OK [READ-WRITE] Done")
  mail
}

test "SELECT purges the mail whose time in Trash is up, and until then STATUS counts it" {
  with_trash(keep_4s, () => {
    validity = validity_of("a", "Trash")
    run("a", ["UID MOVE 1 Trash", "UID COPY 2 Trash"])
    wait(3s)
    run("a", ["UID MOVE 3 Trash"])
    wait(2s)
    expect ask("a", "STATUS Trash (MESSAGES)").contains("(MESSAGES 3)")

    response = ask("a", "SELECT Trash")
    expect response.contains("* 1 EXISTS") and response.contains("[UIDNEXT 4]")
    expect response.contains("[UIDVALIDITY {validity}]") and not response.contains("EXPUNGE")
    expect ask("a", "FETCH 1 FLAGS") == "* 1 FETCH (FLAGS ())\nt OK Done"
    expect open_mail("a") == "3=c" and mail_in("a", "INBOX") == "2=b 4=d"
  })
}

test "flags make no difference, and other clients hear of it as of any purge" {
  with_trash(keep_4s, () => {
    run("a", ["UID MOVE 1:2 Trash"])
    expect select("b") == "1=a 2=b"
    wait(3s)
    run("a", ["UID MOVE 3 Trash"])
    run("b", ["NOOP", `STORE 2 +FLAGS \Flagged`, `STORE 3 +FLAGS \Deleted`])
    wait(2s)
    expect select("a") == "3=c"
    expect ask("a", "FETCH 1 FLAGS") == "* 1 FETCH (FLAGS (\\Deleted))\nt OK Done"
    expect ask("b", "FETCH 3 (UID)") == "* 3 FETCH (UID 3)\nt OK Done"
    expect ask("b", "NOOP") == "* 1 EXPUNGE\n* 1 EXPUNGE\nt OK Done"
    expect open_mail("b") == "3=c"
  })
}

test "mail that's moved out is safe, and mail that's moved within Trash starts again" {
  with_trash(keep_4s, () => {
    run("a", ["UID MOVE 1:3 Trash", "SELECT Trash"])
    wait(3s)
    run("a", ["UID MOVE 1 INBOX", "UID MOVE 2 Trash"])
    wait(2s)
    expect select("a") == "4=b" and ask("a", "FETCH 1 INTERNALDATE").contains(in_2020)
    wait(3s)
    expect select("a") == ""
    expect append("a", "e", "{in_2020} ", folder: "Trash") == 5
    expect select("a") == "5=e" and select("a", "INBOX") == "4=d 5=a"
  })
}

test "mail can be rescued after its time is up, even along with a newer copy of it" {
  with_trash(keep_4s, () => {
    run("a", ["UID MOVE 1 Trash", "SELECT Trash"])
    wait(5s)
    run("a", ["COPY 1 Trash", "MOVE 1:2 INBOX"])
    expect select("a") == "" and select("a", "INBOX") == "2=b 3=c 4=d 5=a 6=a"
  })
}

test "only the top-level folder that's named exactly Trash is emptied" {
  with_trash(keep_4s, () => {
    others = [("trash", "a"), ("Trash/Old", "b"), ("Work/Trash", "c")]
    for (name, _) in others { run("a", ["CREATE {name}", "MOVE 1 {name}"]) }
    wait(5s)
    expect select("a") == ""
    for (name, message) in others { expect select("a", name) == "1={message}" }
    expect select("a", "INBOX") == "4=d"
  })
}

test "the time starts when a RENAME makes a folder Trash" {
  with_trash(keep_4s, () => {
    run("a", ["CREATE Work", "MOVE 1 Work", "MOVE 1 Trash"])
    wait(5s)
    (commands, mail): (List<Text>, Str) = each(
      (["DELETE Trash", "RENAME Work Trash"], "1=a"),
      (["DELETE Trash", "RENAME INBOX Trash"], "1=c 2=d"),
      (["RENAME Trash Kept", "RENAME Kept Trash"], "1=b"),
    )
    run("a", commands)
    expect select("a") == mail
    wait(5s)
    expect select("a") == ""
  })
}

test "the time runs on without the option, and while the server is stopped" {
  with_trash([], () => {
    run("a", ["UID MOVE 1 Trash"])
    wait(5s)
    expect select("b") == "1=a"
    run("a", ["UID MOVE 2 Trash"])
    kill()
    start_server(keep_4s)
    wait(2s)
    sign_in("second")
    expect select("second") == "2=b"

    kill()
    wait(3s)
    has_option = each(false, true)
    start_server(if has_option { keep_4s } else { [] })
    sign_in("third")
    expect select("third") == if has_option { "" } else { "2=b" }
  })
}

test "EXAMINE purges nothing, and nor does selecting another folder or another user's Trash" {
  with_trash(keep_4s, () => {
    run("a", ["UID MOVE 1 Trash"])
    wait(5s)
    sign_in("bob", user: "bob")
    expect ask("bob", "SELECT Trash").starts_with("t NO [NONEXISTENT]")
    run("bob", ["CREATE Trash", "SELECT Trash"])
    run("a", ["SELECT INBOX", "EXAMINE Trash", "CLOSE"])
    expect mail_in("a", "Trash") == "1=a"
    expect ask("a", "FETCH 1 FLAGS") == "* 1 FETCH (FLAGS ())\nt OK Done"

    expect select("b") == ""
    expect ask("a", "NOOP") == "* 1 EXPUNGE\nt OK Done"
  })
}

test "serve starts only with a TIME that's well formed and in range" {
  with_office(() => {
    kill()
    for time in ["0s", "30", "1.5h", "3651d", "soon"] {
      process = start_command("serve --listen 127.0.0.1:0 --keep-trash {time}")
      expect process.wait_for_exit(10s) == 2
      expect process.stderr().contains("--keep-trash") and process.stdout() == ""
    }

    for time in ["1s", "90m", "720h", "3650d"] {
      start_server(["--keep-trash", time])
      sign_in(time)
    }
  })
}

test "setting the clock back ages no mail" {
  with_old_and_new_mail(() => {
    move_clock(each(-30s, -24h * 3_650))
    expect select("a") == "1=a 2=b 3=c"
  })
}

// ## Failures and races

// In Trash, the time of "a" and "b" is up, and "c" has almost an hour left. Client a has it open.
fn with_old_and_new_mail(scene: fn()) {
  with_trash(["--keep-trash", "1h"], () => {
    run("a", ["UID MOVE 1:2 Trash"])
    move_clock(59m + 50s)
    run("a", ["UID MOVE 3 Trash", "SELECT Trash"])
    move_clock(20s)
    scene()
  })
}

test "if the disk refuses the purge, Trash opens with its mail unmarked, and a later SELECT purges" {
  with_old_and_new_mail(() => {
    set_disk_fault(each(:full, :error))
    expect select("b") == "1=a 2=b 3=c"
    expect ask("b", "SEARCH DELETED") == "* SEARCH\nt OK Done"
    set_disk_fault(:ok)
    wait(10s)
    expect select("b") == "3=c"
  })
}

test "the server starts with the option while the disk is full" {
  with_old_and_new_mail(() => {
    kill()
    set_disk_fault(:full)
    start([])
    sign_in("later")
    expect select("later") == "1=a 2=b 3=c"
    set_disk_fault(:ok)
    wait(10s)
    expect select("later") == "3=c"
  })
}

test "whatever fails, SELECT isn't refused, marks nothing, and what it showed purged stays so" {
  set_time_limit(120s)
  with_old_and_new_mail(() => {
    response = simulate(() => ask("b", "SELECT Trash"))
    expect not response.contains("t NO") and not response.contains("BYE [UNAVAILABLE] That")
    start([])
    sign_in("later")
    mail = mail_in("later", "Trash")
    expect mail == "3=c" or (mail == "1=a 2=b 3=c" and not response.contains("* 1 EXISTS"))
    expect ask("later", "SEARCH DELETED") == "* SEARCH\nt OK Done"
    expect select("later") == "3=c" and select("later", "INBOX") == "4=d"
  })
}

test "two clients that select Trash at once both find it emptied" {
  with_old_and_new_mail(() => {
    set_disk_fault(:slow(40ms))
    expect simulate(only: [], () => tasks.all(() => select("a"), () => select("b")))
      == ("3=c", "3=c")
  })
}

test "mail that's rescued as Trash is emptied either arrives unmarked, or doesn't move" {
  with_old_and_new_mail(() => {
    set_disk_fault(:slow(40ms))
    (moved, _) = simulate(
      only: [],
      () => tasks.all(() => ask("a", "UID MOVE 1 INBOX"), () => run("b", ["SELECT Trash"])),
    )
    expect mail_in("a", "Trash") == "3=c"
    expect mail_in("a", "INBOX") == if moved.contains("COPYUID") { "4=d 5=a" } else { "4=d" }
    expect ask("a", "SEARCH DELETED") == "* SEARCH\nt OK Done"
  })
}

// SELECT finds the expired mail in the saved data, where the folder is still Trash.
test "a folder whose RENAME is still being saved isn't emptied as Trash" {
  with_old_and_new_mail(() => {
    set_disk_fault(:slow(1s))
    (_, response) = tasks.all(
      () => run("a", ["RENAME Trash Kept"]),
      () => {
        wait(100ms)
        ask("b", "SELECT Trash")
      },
    )

    expect response.starts_with("t NO [NONEXISTENT]")
    expect mail_in("a", "Kept") == "1=a 2=b 3=c"
  })
}
