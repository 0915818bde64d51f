// Scenes about the commands on the open folder's messages, and the news that follows them.
import tasks
import server/scenarios { power_loss, start }
import ./client { append, ask, sign_in }
import ./office { with_mail_to_file, with_office }

with scenarios

// Clients a and b both have Ann's INBOX open. It has messages 1 to 5, of 1 to 5 bytes.
fn with_inbox(scene: fn()) {
  with_office(() => {
    for connection in ["a", "b"] { sign_in(connection) }
    for size in 1..=5 {
      _ = append("a", "x".repeat(size), `"07-Feb-2026 09:30:00 +0100" `)
    }

    for connection in ["a", "b"] { _ = ask(connection, "SELECT INBOX") }
    scene()
  })
}

test "FETCH answers once for each message, in order" {
  with_inbox(() => {
    expect ask("a", "FETCH *,2:1,2 rfc822.size").lines() == [
      "* 1 FETCH (RFC822.SIZE 1)",
      "* 2 FETCH (RFC822.SIZE 2)",
      "* 5 FETCH (RFC822.SIZE 5)",
      "t OK Done",
    ]
    expect ask("a", "UID FETCH 3 FAST").lines() == [
      `* 3 FETCH (UID 3 FLAGS () INTERNALDATE "07-Feb-2026 09:30:00 +0100" RFC822.SIZE 3)`,
      "t OK Done",
    ]
    expect ask("a", "FETCH 1 (FLAGS COLOR)") == "t BAD Unknown item to fetch"
  })
}

test "a position has to exist, but a permanent number needn't" {
  with_inbox(() => {
    expect ask("a", "FETCH 4:6 UID") == "t BAD There's no message at that position"
    expect ask("a", "UID FETCH 6:4294967295 UID") == "t OK Done"
    expect ask("a", "UID FETCH 9:* UID") == "* 5 FETCH (UID 5)\nt OK Done"

    expect ask("a", "CREATE Empty") == "t OK Done"
    _ = ask("a", "SELECT Empty")
    expect ask("a", "FETCH * UID") == "t BAD There's no message at that position"
    expect ask("a", "UID FETCH 1:* UID") == "t OK Done"
  })
}

test "a star is the last message that the client knows of" {
  with_inbox(() => {
    _ = append("b", "new")
    expect ask("a", "FETCH * UID") == "* 5 FETCH (UID 5)\n* 6 EXISTS\nt OK Done"
  })
}

test "a range from new mail to a star reaches back to the last message that the client knows of" {
  with_mail_to_file(() => {
    _ = ask("a", "SELECT INBOX")
    expect append("b", "e") == 5
    expect ask("a", `UID STORE 5:* +FLAGS (\Flagged)`).lines()
      == [`* 4 FETCH (UID 4 FLAGS (\Flagged))`, "* 5 EXISTS", "t OK Done"]
    expect ask("a", "UID SEARCH FLAGGED") == "* SEARCH 4\nt OK Done"
  })
}

test "STORE adds, removes and replaces flags, and other clients hear of it" {
  with_inbox(() => {
    expect ask("a", `STORE 1:2 +FLAGS (\Seen \Flagged)`).lines()
      == [`* 1 FETCH (FLAGS (\Flagged \Seen))`, `* 2 FETCH (FLAGS (\Flagged \Seen))`, "t OK Done"]
    expect ask("a", `UID STORE 1 -FLAGS \Seen`).lines()
      == [`* 1 FETCH (UID 1 FLAGS (\Flagged))`, "t OK Done"]
    expect ask("a", `STORE 2 flags.silent (\Draft)`) == "t OK Done"
    expect ask("b", "NOOP").lines()
      == [`* 1 FETCH (UID 1 FLAGS (\Flagged))`, `* 2 FETCH (UID 2 FLAGS (\Draft))`, "t OK Done"]
    expect ask("a", `STORE 5:6 +FLAGS \Seen`).starts_with("t BAD ")
    expect ask("b", "NOOP") == "t OK Done"
  })
}

test "a silent STORE still reports what another client changed" {
  with_inbox(() => {
    _ = ask("b", `STORE 1 +FLAGS \Flagged`)
    expect ask("a", `STORE 1 +FLAGS.SILENT \Seen`).lines()
      == [`* 1 FETCH (UID 1 FLAGS (\Flagged \Seen))`, "t OK Done"]
  })
}

test "STORE 1:* leaves alone a message that the client hasn't heard of" {
  with_inbox(() => {
    _ = append("b", "new")
    aim = each("STORE 1:*", "UID STORE 1:*", "UID STORE 6,1:*", "UID STORE 1:4294967295")
    store_all = aim + ` +FLAGS.SILENT \Deleted`
    expect ask("a", store_all) == "* 6 EXISTS\nt OK Done"
    expect ask("a", "FETCH 6 FLAGS") == "* 6 FETCH (FLAGS ())\nt OK Done"
  })
}

test "flags that clients add at once are all kept" {
  with_inbox(() => {
    _ = simulate(
      only: [],
      () => tasks.all(
        () => ask("a", `STORE 1 +FLAGS \Seen`),
        () => ask("b", `STORE 1 +FLAGS \Draft`),
      ),
    )
    expect ask("a", "FETCH 1 FLAGS") == `* 1 FETCH (FLAGS (\Seen \Draft))` + "\nt OK Done"
  })
}

test "STORE is refused in a folder that's open only for reading" {
  with_inbox(() => {
    _ = ask("a", "EXAMINE INBOX")
    expect ask("a", each("STORE", "UID STORE") + ` 1 +FLAGS \Seen`).starts_with("t NO [READ-ONLY]")
    expect ask("b", "NOOP") == "t OK Done"
  })
}

test "EXPUNGE purges what's marked deleted, and each client hears as positions shift" {
  with_inbox(() => {
    _ = ask("a", `STORE 2:3,5 +FLAGS \Deleted`)
    notices = "* 2 EXPUNGE\n* 2 EXPUNGE\n* 3 EXPUNGE\nt OK Done"
    expect ask("a", "EXPUNGE") == notices
    expect ask("b", "NOOP") == notices
    expect ask("b", "FETCH 1:* UID") == "* 1 FETCH (UID 1)\n* 2 FETCH (UID 4)\nt OK Done"
  })
}

test "UID EXPUNGE purges only the deleted messages that it names" {
  with_inbox(() => {
    _ = ask("a", `STORE 1:2 +FLAGS \Deleted`)
    expect ask("a", "UID EXPUNGE 2:4") == "* 2 EXPUNGE\nt OK Done"
  })
}

test "positions keep their meaning until the client can be told of a purge" {
  with_inbox(() => {
    _ = ask("b", `STORE 1 +FLAGS \Deleted`)
    _ = ask("b", "EXPUNGE")

    purged = "t NO [EXPUNGEISSUED] Some of those messages have been purged"
    expect ask("a", "FETCH 1:2 UID") == "* 2 FETCH (UID 2)\n{purged}"
    expect ask("a", `STORE 1 +FLAGS \Seen`) == purged
    expect ask("a", `STORE 3 +FLAGS.SILENT \Deleted`) == "t OK Done"
    expect ask("a", "FETCH 1") == "t BAD Expected ' '"
    expect ask("a", "UID FETCH 1:2 UID") == "* 2 FETCH (UID 2)\n* 1 EXPUNGE\nt OK Done"
    expect ask("b", "NOOP") == `* 2 FETCH (UID 3 FLAGS (\Deleted))` + "\nt OK Done"
  })
}

test "CLOSE purges silently, and nothing purges a folder that's open only for reading" {
  with_inbox(() => {
    _ = ask("b", `STORE 1 +FLAGS \Deleted`)
    _ = ask("a", "EXAMINE INBOX")
    for command in ["EXPUNGE", "UID EXPUNGE 1"] {
      expect ask("a", command).starts_with("t NO [READ-ONLY]")
    }

    expect ask("a", "CLOSE") == "t OK Done"
    for command in ["SELECT INBOX", "UNSELECT", "SELECT INBOX"] { _ = ask("a", command) }
    expect ask("b", "NOOP") == "t OK Done"
    expect ask("a", "CLOSE") == "t OK Done"
    expect ask("b", "NOOP") == "* 1 EXPUNGE\nt OK Done"
  })
}

test "when two clients purge at once, each hears of every message once" {
  with_inbox(() => {
    _ = ask("a", `STORE 1,4 +FLAGS \Deleted`)
    responses = simulate(only: [], () => tasks.map(["a", "b"], client => ask(client, "EXPUNGE")))
    expect responses.all(response => response == "* 1 EXPUNGE\n* 3 EXPUNGE\nt OK Done")
  })
}

test "a number isn't used again, even after the folder is emptied and the power fails" {
  with_inbox(() => {
    _ = ask("a", `STORE 1:* +FLAGS \Deleted`)
    _ = ask("a", "EXPUNGE")
    power_loss()
    start([])
    sign_in("later")
    expect append("later", "new") == 6
  })
}

test "SEARCH answers with the client's positions, and leaves out what has been purged" {
  with_inbox(() => {
    expect ask("a", "SEARCH LARGER 5") == "* SEARCH\nt OK Done"
    _ = ask("b", `STORE 2 +FLAGS \Deleted`)
    _ = ask("b", "EXPUNGE")
    expect ask("a", "SEARCH BODY x SMALLER 5") == "* SEARCH 1 3 4\nt OK Done"
    expect ask("a", "UID SEARCH 3:9") == "* SEARCH 3 4 5\n* 2 EXPUNGE\nt OK Done"
    expect ask("a", "UID SEARCH 3:9") == "* SEARCH 4 5\nt OK Done"
    expect ask("a", "SEARCH OR UID 2:3 UID *") == "* SEARCH 2 4\nt OK Done"
  })
}

test "stored mail is found across a broken line, and is still fetched as it was appended" {
  mail = "Subject: annual general\r\n\tmeeting\r\n\r\nis  on \r\nFriday"
  with_office(() => {
    sign_in("a")
    _ = append("a", mail)
    power_loss()
    start([])
    sign_in("b")
    _ = ask("b", "SELECT INBOX")
    expect ask("b", `SEARCH SUBJECT "general meeting" BODY "is on friday"`)
      == "* SEARCH 1\nt OK Done"
    expect scenarios.write_bytes("b", "t FETCH 1 BODY.PEEK[]\r\n", 1s).bytes()
      == "* 1 FETCH (BODY[] \{{mail.size}}\r\n{mail})\r\nt OK Done\r\n"
  })
}

test "a copy keeps its flags and its bytes, and outlives the original" {
  with_inbox(() => {
    _ = ask("a", "CREATE Old")
    _ = ask("a", `STORE 2:3 +FLAGS \Deleted`)
    expect ask("a", "COPY 1,3:4 Old").ends_with(" 1,3:4 1:3] Done")
    _ = ask("a", "CLOSE")
    _ = ask("a", "EXAMINE Old")
    expect ask("a", "FETCH 2 (FLAGS BODY[])").lines()
      == [`* 2 FETCH (FLAGS (\Deleted) BODY[] {3}`, "xxx)", "t OK Done"]

    // A folder that's open only for reading can be copied from.
    expect ask("a", "UID COPY 3 INBOX").ends_with(" 3 6] Done")
    expect ask("a", "UID COPY 9 INBOX") == "t OK Done"
  })
}

test "a client moves a message whose number it learned on another connection" {
  with_inbox(() => {
    _ = ask("a", "CREATE Old")
    uid = append("b", "new")
    for command in ["COPY {uid} Old", "STORE {uid} +FLAGS.SILENT \\Deleted", "EXPUNGE {uid}"] {
      expect ask("a", "UID {command}").contains("t OK ")
    }

    _ = ask("a", "EXAMINE Old")
    expect ask("a", "UID FETCH 1:* BODY[]") == "* 1 FETCH (UID 1 BODY[] \{3}\nnew)\nt OK Done"
  })
}

test "news comes first if a command mentions new mail, unless it relies on positions" {
  with_inbox(() => {
    _ = ask("b", `STORE 1 +FLAGS \Deleted`)
    _ = ask("b", "EXPUNGE")
    _ = ask("b", `UID STORE 5 +FLAGS \Draft`)
    _ = append("b", "new")
    news = "* 1 EXPUNGE\n* 4 FETCH (UID 5 FLAGS (\\Draft))\n* 5 EXISTS\n"
    stored = "* 4 FETCH (UID 5 FLAGS (\\Seen \\Draft))\n* 5 FETCH (UID 6 FLAGS (\\Seen))\n"
    (command, response) = each(
      ("UID SEARCH UID 5:6", "{news}* SEARCH 5 6\n"),
      (`UID STORE 5:6 +FLAGS.SILENT \Seen`, "{news}{stored}"),
      ("UID SEARCH OR 2 UID 6", "* SEARCH 2\n{news}"),
      ("SEARCH UID 5:6", "* SEARCH 5\n"),
    )
    expect ask("a", command) == "{response}t OK Done"
  })
}

test "a COPY that's refused copies nothing" {
  with_inbox(() => {
    sign_in("bob", user: "bob")
    _ = ask("bob", "CREATE Bobs")
    expect ask("a", "COPY 1 Bobs").starts_with("t NO [TRYCREATE]")

    _ = ask("b", `STORE 5 +FLAGS \Deleted`)
    _ = ask("b", "EXPUNGE")
    expect ask("a", "COPY 4:5 INBOX").starts_with("* 5 EXPUNGE\nt NO [EXPUNGEISSUED]")
    expect ask("b", "NOOP") == "t OK Done"
  })
}

test "no message is missed or repeated where one batch ends and the next begins" {
  with_inbox(() => {
    count = 2 * batch_size + 1
    var copied = 5
    while copied < count {
      more = min(copied, count - copied)
      _ = ask("a", "COPY 1:{more} INBOX")
      copied += more
    }

    everything = "* SEARCH {List.filled_by(count, index => "{index + 1}").join(" ")}\nt OK Done"
    expect ask("a", `STORE 1:* +FLAGS.SILENT \Deleted`) == "t OK Done"
    for search in ["SEARCH", "UID SEARCH"] { expect ask("a", "{search} DELETED") == everything }
    expect ask("a", "EXPUNGE") == "* 1 EXPUNGE\n".repeat(count) + "t OK Done"
  })
}
