// Scenes in which the disk or the process fails. `simulate` tries a crash, a power loss, a full
// disk or a failed sync at each step in turn.
import server/scenarios { set_disk_fault, start }
import ./client { append, ask, sign_in, with_office }

with scenarios

// Returns the messages in Ann's INBOX after a restart, and leaves "later" signed in.
fn inbox_after_restart() -> Text {
  start([])
  sign_in("later")
  _ = ask("later", "SELECT INBOX")
  response = ask("later", "UID FETCH 1:* BODY.PEEK[]").replace("}\n", "} ")
  expect response.ends_with("t OK Done")
  response.lines()
    .filter(line => line.starts_with("* "))
    .map(line => line.cut('(').1 else "")
    .join("")
}

const one = "UID 1 BODY[] \{3} one)"
const two = "UID 2 BODY[] \{3} two)"

fn with_two_messages(scene: fn()) {
  with_office(() => {
    sign_in("a")
    _ = append("a", "one")
    _ = append("a", "two", `(\Deleted) `)
    _ = ask("a", "SELECT INBOX")
    scene()
  })
}

test "whatever fails, mail that got OK is kept, and mail that got NO isn't" {
  set_time_limit(120s)
  (command, added) = each(
    ("APPEND INBOX \{3+}\r\nnew", "UID 3 BODY[] \{3} new)"),
    ("COPY 1:2 INBOX", "UID 3 BODY[] \{3} one)UID 4 BODY[] \{3} two)"),
  )

  with_two_messages(() => {
    response = simulate(() => ask("a", command))
    inbox = inbox_after_restart()
    was_kept = inbox == one + two + added
    expect was_kept or inbox == one + two
    expect not response.contains(if was_kept { "t NO" } else { "t OK" })
  })
}

test "whatever fails, a purge that was announced stays done, and its number isn't used again" {
  set_time_limit(120s)
  with_two_messages(() => {
    response = simulate(() => ask("a", "EXPUNGE"))
    inbox = inbox_after_restart()
    expect inbox == one
      or (inbox == one + two and not response.contains("EXPUNGE") and not response.contains("t OK"))
    expect append("later", "new") == 3
  })
}

test "while the disk is full, mail is refused but can still be read" {
  with_two_messages(() => {
    set_disk_fault(:full)
    expect ask("a", "APPEND INBOX \{3+}\r\nnew") == "t NO [OVERQUOTA] There's no room for that"
    expect ask("a", "FETCH 1 BODY[]") == "* 1 FETCH (BODY[] \{3}\none)\nt OK Done"
    set_disk_fault(:ok)
    expect append("a", "new") == 3
  })
}
