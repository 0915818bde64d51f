// Scenes about DELETE.
import tasks
import server/scenarios { kill, start, write_bytes }
import ./client { append, ask, folders_listed, mail_in, open_mail, send, sign_in, validity_of }
import ./office { with_mail_to_file }

with scenarios

// Work has copies of a and b, and its own message e.
fn with_mail_in_work(scene: fn()) {
  with_mail_to_file(() => {
    _ = ask("a", "SELECT INBOX")
    _ = ask("a", "COPY 1:2 Work")
    _ = append("a", "e", `(\Deleted) `, "Work")
    scene()
  })
}

test "DELETE removes a folder and its subscription, and leaves copies elsewhere" {
  with_mail_in_work(() => {
    expect ask("a", "DELETE Work") == "t OK Done"
    expect folders_listed("a") == "INBOX" and folders_listed("a", "LSUB") == "INBOX"
    expect open_mail("a") == "1=a 2=b 3=c 4=d"
    expect ask("a", "UNSUBSCRIBE Work") == "t OK Done"
  })
}

test "DELETE refuses INBOX, a missing folder and one with folders under it" {
  with_mail_in_work(() => {
    for folder in ["Work/Sub", "Work/Subway"] { _ = ask("a", "CREATE {folder}") }
    expect ask("a", "DELETE Work").starts_with("t NO [HASCHILDREN]")
    expect ask("a", "DELETE inbox").starts_with("t NO [CANNOT]")
    expect ask("a", "DELETE Nowhere").starts_with("t NO [NONEXISTENT]")
    expect folders_listed("a") == "INBOX Work Work/Sub Work/Subway"
    expect mail_in("b", "Work") == "1=a 2=b 3=e"
    expect ask("a", "DELETE Work/Sub") == "t OK Done"
  })
}

test "a name that's used again has a higher UIDVALIDITY, even after a crash" {
  with_mail_in_work(() => {
    (inbox, work) = (validity_of("a", "INBOX"), validity_of("a", "Work"))
    expect ask("a", "DELETE Work") == "t OK Done"
    if each(false, true) {
      kill()
      start([])
    }

    sign_in("later")
    expect ask("later", "CREATE Work") == "t OK Done"
    _ = append("later", "f", folder: "Work")
    expect mail_in("later", "Work") == "1=f" and validity_of("later", "Work") > work
    expect mail_in("later", "INBOX") == "1=a 2=b 3=c 4=d" and validity_of("later", "INBOX") == inbox
  })
}

test "another client that has the folder open gets BYE, even if its name is used again" {
  with_mail_in_work(() => {
    _ = ask("b", each("SELECT Work", "EXAMINE Work"))
    for command in ["DELETE Work", "CREATE Work"] { expect ask("a", command) == "t OK Done" }
    _ = append("a", "f", folder: "Work")

    command = each("UID FETCH 1:* BODY[]", "NOOP", "SEARCH ALL", "UID MOVE 1 INBOX", "CLOSE")
    reply = write_bytes("b", "t {command}\r\nu NOOP\r\n", 1s)
    expect reply.bytes().utf8_lossy().lines()
      == ["* BYE The open folder has been deleted", "t NO [NONEXISTENT] There's no such folder"]
    expect reply.is_closed()
  })
}

test "a client whose folder has been deleted may go on to other things" {
  with_mail_in_work(() => {
    _ = ask("b", "SELECT Work")
    _ = ask("a", "DELETE Work")
    expect ask("b", "CREATE Work") == "* 1 EXPUNGE\n".repeat(3) + "t OK Done"
    expect ask("b", "DELETE Work") == "t OK Done"
    if each(false, true) {
      expect mail_in("b", "INBOX") == "1=a 2=b 3=c 4=d"
    } else {
      expect ask("b", "NOOP").starts_with("* BYE ")
    }
  })
}

test "a client may delete its open folder, unless it's only reading it" {
  with_mail_in_work(() => {
    _ = ask("a", "CREATE Other")
    _ = ask("a", "EXAMINE Work")
    expect ask("a", "DELETE Work").starts_with("t NO [READ-ONLY]")
    expect ask("a", "DELETE Other") == "t OK Done"
    expect open_mail("a") == "1=a 2=b 3=e"

    _ = ask("a", "SELECT Work")
    expect ask("a", "DELETE Work") == "t OK Done"
    expect ask("a", "UID FETCH 1:* FLAGS") == "t BAD No folder is open"
    expect ask("a", "NOOP") == "t OK Done"
    expect mail_in("a", "INBOX") == "1=a 2=b 3=c 4=d"
    expect ask("a", "SEARCH OR OR SEEN DELETED FLAGGED") == "* SEARCH\nt OK Done"
  })
}

test "mail that's on its way into a folder arrives before the DELETE, or is refused" {
  command = each("APPEND Work \{1+}\r\nf", "COPY 3 Work", "MOVE 3 Work")
  with_mail_in_work(() => {
    (sent, deleted) =
      simulate(only: [], () => tasks.all(() => ask("a", command), () => ask("b", "DELETE Work")))
    has_arrived = sent.contains("t OK")
    expect deleted == "t OK Done" and (has_arrived or sent.starts_with("t NO [TRYCREATE]"))
    has_left = has_arrived and command.starts_with("MOVE")
    expect open_mail("a") == if has_left { "1=a 2=b 4=d" } else { "1=a 2=b 3=c 4=d" }
    _ = ask("a", "CREATE Work")
    expect mail_in("a", "Work") == ""
  })
}

test "a message that's still being sent when its folder is deleted is refused" {
  with_mail_in_work(() => {
    expect send("b", "t APPEND Work \{2}\r\nf") == "+ Go ahead\n"
    _ = ask("a", "DELETE Work")
    expect send("b", "f\r\n").starts_with("t NO [TRYCREATE]")
  })
}

test "mail that's on its way out of a folder leaves before the DELETE, or its client gets BYE" {
  with_mail_in_work(() => {
    _ = ask("a", "SELECT Work")
    (moved, _) = simulate(
      only: [],
      () => tasks.all(() => ask("a", "UID MOVE 3 INBOX"), () => ask("b", "DELETE Work")),
    )
    has_left = moved.contains("COPYUID")
    expect has_left or moved.starts_with("* BYE ")
    expect mail_in("b", "INBOX") == "1=a 2=b 3=c 4=d" + if has_left { " 5=e" } else { "" }
  })
}

test "whatever fails, a DELETE happens whole or not at all" {
  set_time_limit(120s)
  with_mail_in_work(() => {
    validity = validity_of("a", "Work")
    response = simulate(() => ask("a", "DELETE Work"))
    start([])
    sign_in("later")
    was_deleted = ask("later", "CREATE Work") == "t OK Done"
    expect not response.contains(if was_deleted { "t NO" } else { "t OK" })
    expect mail_in("later", "Work") == if was_deleted { "" } else { "1=a 2=b 3=e" }
    expect (validity_of("later", "Work") > validity) == was_deleted
    expect mail_in("later", "INBOX") == "1=a 2=b 3=c 4=d"
  })
}
