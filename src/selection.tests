import server/scenarios
import ./client { append, ask, sign_in }
import ./office { with_office }

with scenarios

test "SELECT and EXAMINE describe the folder" {
  with_office(() => {
    sign_in("a")
    _ = append("a", "one", `(\Seen) `)
    _ = append("a", "two")
    selected = ask("a", "SELECT inbox")
    lines = selected.lines()
    expect lines[..5] == [
      `* FLAGS (\Answered \Flagged \Deleted \Seen \Draft)`,
      "* 2 EXISTS",
      "* 0 RECENT",
      "* OK [UNSEEN 2] First unseen",
      `* OK [PERMANENTFLAGS (\Answered \Flagged \Deleted \Seen \Draft)] Flags that can change`,
    ]
    expect lines[5].starts_with("* OK [UIDVALIDITY ")
    expect lines[6..] == ["* OK [UIDNEXT 3] Next number", "t OK [READ-WRITE] Done"]

    examined = ask("a", "EXAMINE INBOX")
    expect examined.contains("[PERMANENTFLAGS ()]") and examined.ends_with("t OK [READ-ONLY] Done")
  })
}

test "a client hears once of new mail in its open folder, and of no other" {
  with_office(() => {
    for connection in ["a", "b"] { sign_in(connection) }
    expect ask("a", "CREATE Old") == "t OK Done"
    _ = ask("a", "SELECT INBOX")
    _ = append("b", "elsewhere", folder: "Old")
    expect ask("a", "NOOP") == "t OK Done"
    for message in ["one", "two"] { _ = append("b", message) }
    expect ask("a", "NOOP") == "* 2 EXISTS\nt OK Done"
    expect ask("a", "CHECK") == "t OK Done"
    expect ask("a", "APPEND INBOX \{5+}\r\nthree").starts_with("* 3 EXISTS\nt OK [APPENDUID ")
  })
}

test "UNSELECT closes the open folder, and so does a SELECT that fails" {
  with_office(() => {
    sign_in("a")
    _ = ask("a", "SELECT INBOX")
    (command, response) = each(("UNSELECT", "t OK Done"), ("SELECT Missing", "t NO [NONEXISTENT]"))
    expect ask("a", command).starts_with(response)
    expect ask("a", "CHECK") == "t BAD No folder is open"
  })
}
