import server/scenarios
import ./client { append, ask, sign_in, with_office }

with scenarios

// Clients a and b both have Ann's INBOX open. It has messages 1 to 5, of 1 to 5 bytes.
fn with_inbox(scene: fn()) {
  with_office(() => {
    for connection in ["a", "b"] { sign_in(connection) }
    for size in 1..=5 {
      _ = append("a", "x".repeat(size), `"07-Feb-2026 09:30:00 +0100" `)
    }

    for connection in ["a", "b"] { _ = ask(connection, "SELECT INBOX") }
    scene()
  })
}

test "FETCH answers once for each message, in order" {
  with_inbox(() => {
    expect ask("a", "FETCH *,2:1,2 rfc822.size").lines() == [
      "* 1 FETCH (RFC822.SIZE 1)",
      "* 2 FETCH (RFC822.SIZE 2)",
      "* 5 FETCH (RFC822.SIZE 5)",
      "t OK Done",
    ]
    expect ask("a", "UID FETCH 3 FAST").lines() == [
      `* 3 FETCH (UID 3 FLAGS () INTERNALDATE "07-Feb-2026 09:30:00 +0100" RFC822.SIZE 3)`,
      "t OK Done",
    ]
    expect ask("a", "FETCH 1 (FLAGS COLOR)") == "t BAD Unknown item to fetch"
  })
}

test "a position has to exist, but a permanent number needn't" {
  with_inbox(() => {
    expect ask("a", "FETCH 4:6 UID") == "t BAD There's no message at that position"
    expect ask("a", "UID FETCH 6:4294967295 UID") == "t OK Done"
    expect ask("a", "UID FETCH 9:* UID") == "* 5 FETCH (UID 5)\nt OK Done"

    expect ask("a", "CREATE Empty") == "t OK Done"
    _ = ask("a", "SELECT Empty")
    expect ask("a", "FETCH * UID") == "t BAD There's no message at that position"
    expect ask("a", "UID FETCH 1:* UID") == "t OK Done"
  })
}

test "a star is the last message that the client knows of" {
  with_inbox(() => {
    _ = append("b", "new")
    expect ask("a", "FETCH * UID") == "* 5 FETCH (UID 5)\n* 6 EXISTS\nt OK Done"
  })
}
