// Scenes about MOVE.
import tasks
import server/scenarios { start }
import ./client { append, ask, mail_in, open_mail, sign_in, validity_of }
import ./office { with_mail_to_file }

with scenarios

fn with_inbox_open(scene: fn()) {
  with_mail_to_file(() => {
    for connection in ["a", "b"] { _ = ask(connection, "SELECT INBOX") }
    scene()
  })
}

test "MOVE files messages with their flags and times, and purges nothing else" {
  with_inbox_open(() => {
    expect ask("a", "CAPABILITY").contains(" MOVE ")
    _ = ask("a", `STORE 2 +FLAGS \Flagged`)
    _ = ask("a", `STORE 3 +FLAGS \Deleted`)
    expect ask("a", "MOVE 2,4 Work").lines() == [
      "* OK [COPYUID {validity_of("a", "Work")} 2,4 1:2] Moved",
      "* 2 EXPUNGE",
      "* 3 EXPUNGE",
      "t OK Done",
    ]
    expect open_mail("a") == "1=a 3=c"

    // Client b hasn't been told, so its second position names mail that has gone.
    expect ask("b", "MOVE 1:2 Work").lines() == [
      "* 2 EXPUNGE",
      `* 2 FETCH (UID 3 FLAGS (\Deleted))`,
      "* 3 EXPUNGE",
      "t NO [EXPUNGEISSUED] Some of those messages have been purged",
    ]
    expect open_mail("b") == "1=a 3=c"
    expect mail_in("a", "Work") == "1=b 2=d"
    expect ask("a", "FETCH 1:* (FLAGS INTERNALDATE)").lines() == [
      `* 1 FETCH (FLAGS (\Flagged) INTERNALDATE "02-Feb-2026 09:30:00 +0100")`,
      `* 2 FETCH (FLAGS () INTERNALDATE "04-Feb-2026 09:30:00 +0100")`,
      "t OK Done",
    ]
  })
}

test "MOVE treats sets and a missing target as COPY does" {
  with_inbox_open(() => {
    expect ask("a", "MOVE 1 Nowhere").starts_with("t NO [TRYCREATE]")
    expect ask("a", "MOVE 5 Work").starts_with("t BAD ")
    expect ask("a", "UID MOVE 9 Work") == "t OK Done"
    expect open_mail("a") == "1=a 2=b 3=c 4=d"
  })
}

test "UID COPY and UID MOVE pass over purged mail, and need a target even if they name nothing" {
  with_inbox_open(() => {
    validity = validity_of("a", "Work")
    for command in [`UID STORE 2 +FLAGS \Deleted`, "EXPUNGE"] { _ = ask("b", command) }
    expect ask("a", "UID COPY 1:3 Work") == "* 2 EXPUNGE\nt OK [COPYUID {validity} 1,3 1:2] Done"

    for command in [`UID STORE 3 +FLAGS \Deleted`, "EXPUNGE"] { _ = ask("b", command) }
    expect ask("a", "UID MOVE 3:4 Work").lines()
      == ["* OK [COPYUID {validity} 4 3] Moved", "* 2 EXPUNGE", "* 2 EXPUNGE", "t OK Done"]

    for verb in ["COPY", "MOVE"] {
      expect ask("a", "UID {verb} 9 Nowhere").starts_with("t NO [TRYCREATE]")
    }
  })
}

test "mail that's moved to the open folder goes to its end" {
  with_inbox_open(() => {
    news = "* 1 EXPUNGE\n* 4 EXISTS\nt OK Done"
    expect ask("a", "UID MOVE 1 INBOX")
      == "* OK [COPYUID {validity_of("a", "INBOX")} 1 5] Moved\n{news}"
    expect ask("b", "NOOP") == news
    expect open_mail("a") == "2=b 3=c 4=d 5=a"
    expect ask("a", "UID MOVE 1:9 INBOX").contains(" 2:5 6:9] ")
    expect open_mail("a") == "6=b 7=c 8=d 9=a"
  })
}

test "a client that has the target open hears of new mail, which keeps its deleted mark" {
  with_inbox_open(() => {
    _ = ask("b", "SELECT Work")
    _ = ask("a", `STORE 1 +FLAGS \Deleted`)
    _ = ask("a", "MOVE 1 Work")
    expect ask("b", "NOOP") == "* 1 EXISTS\nt OK Done"
    expect ask("b", "FETCH 1 FLAGS") == `* 1 FETCH (FLAGS (\Deleted))` + "\nt OK Done"
  })
}

test "UID MOVE takes a number that was learned on another connection" {
  with_inbox_open(() => {
    expect ask("a", "UID MOVE {append("b", "e")} Work").lines() == [
      "* 5 EXISTS",
      "* OK [COPYUID {validity_of("a", "Work")} 5 1] Moved",
      "* 5 EXPUNGE",
      "t OK Done",
    ]
  })
}

test "a message that two clients file at once ends up in one folder" {
  with_inbox_open(() => {
    _ = ask("a", "CREATE Other")
    (first, second) = simulate(
      only: [],
      () => tasks.all(() => ask("a", "UID MOVE 2 Work"), () => ask("b", "UID MOVE 2 Other")),
    )
    for response in [first, second] { expect response.ends_with("* 2 EXPUNGE\nt OK Done") }
    expect first.contains("COPYUID") != second.contains("COPYUID")
    expect mail_in("a", "INBOX") == "1=a 3=c 4=d"
    expect mail_in("a", "Work") == if first.contains("COPYUID") { "1=b" } else { "" }
    expect mail_in("a", "Other") == if second.contains("COPYUID") { "1=b" } else { "" }
  })
}

test "MOVE is refused in a folder that's open only for reading" {
  with_inbox_open(() => {
    _ = ask("a", "EXAMINE INBOX")
    expect ask("a", each("MOVE 1 Work", "UID MOVE 1 INBOX")).starts_with("t NO [READ-ONLY]")
    expect ask("b", "NOOP") == "t OK Done"
  })
}

test "whatever fails, a MOVE happens whole or not at all" {
  set_time_limit(120s)
  with_inbox_open(() => {
    response = simulate(() => ask("a", "MOVE 2,4 Work"))
    start([])
    sign_in("later")
    mail = [mail_in("later", "INBOX"), mail_in("later", "Work")]
    was_moved = mail == ["1=a 3=c", "1=b 2=d"]
    expect was_moved or mail == ["1=a 2=b 3=c 4=d", ""]
    expect not response.contains(if was_moved { "t NO" } else { "OK" })
  })
}
