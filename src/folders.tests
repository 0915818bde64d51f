// Scenes about CREATE, LIST, subscriptions, STATUS and APPEND.
import tasks
import server/scenarios { power_loss, start, wait }
import ./client { append, ask, connect, send, sign_in }
import ./office { with_office }

with scenarios

test "a user starts with an INBOX, and creates folders with their parents" {
  with_office(() => {
    sign_in("a")
    expect ask("a", `LIST "" ""`) == `* LIST (\Noselect) "/" ""` + "\nt OK Done"
    expect ask("a", `CREATE "Work/\"Q1\" bills/"`) == "t OK Done"
    expect ask("a", `LIST "" *`).lines() == [
      `* LIST () "/" "INBOX"`,
      `* LIST () "/" "Work"`,
      `* LIST () "/" "Work/\"Q1\" bills"`,
      "t OK Done",
    ]
    expect ask("a", `LIST "" %`).lines().size == 3
    expect ask("a", `LIST Work/ %`).lines().size == 2
    expect ask("a", `LIST "" inbox`).lines().size == 2
    expect ask("a", "CREATE inbox").starts_with("t NO [ALREADYEXISTS]")
    expect ask("a", "CREATE a//b").starts_with("t NO [CANNOT]")
  })
}

test "LSUB lists the folders that are subscribed, as a new one is" {
  with_office(() => {
    sign_in("a")
    expect ask("a", "CREATE Old") == "t OK Done"
    expect ask("a", "UNSUBSCRIBE INBOX") == "t OK Done"
    expect ask("a", `LSUB "" *`) == `* LSUB () "/" "Old"` + "\nt OK Done"
    expect ask("a", "SUBSCRIBE INBOX") == "t OK Done"
    expect ask("a", `LSUB "" *`).lines().size == 3
    expect ask("a", "SUBSCRIBE Missing").starts_with("t NO [NONEXISTENT]")
    expect ask("a", "UNSUBSCRIBE Missing") == "t OK Done"
    expect ask("a", `LIST "" *`).lines().size == 3
  })
}

test "LSUB with % leads to a subscribed folder whose parent isn't subscribed" {
  with_office(() => {
    sign_in("a")
    expect ask("a", "CREATE Work/Bills") == "t OK Done"
    expect ask("a", "UNSUBSCRIBE Work") == "t OK Done"
    expect ask("a", `LSUB "" %`).lines()
      == [`* LSUB () "/" "INBOX"`, `* LSUB (\Noselect) "/" "Work"`, "t OK Done"]
  })
}

// Returns the folders that a client finds with LSUB, going down a level at a time.
fn subscribed_under(state: State, parent: Str) -> List<Text> {
  var names = List<Text>()
  for line in list(state, "ann", "{parent}%", only_subscribed: true).lines() {
    ["*", "LSUB", attributes, _, name] = line.words().list() else panic("got {line}")
    if attributes == "()" { names.push(name.trim_chars(`"`)) }
    below = subscribed_under(state, name.trim_chars(`"`) + "/")
    expect attributes == "()" or not below.is_empty()
    names.append(below)
  }

  names
}

test "LSUB finds just the subscribed folders, all at once or a level at a time" {
  var state = State.new(), subscribed = List<Text>()
  state.set_password("ann", "hash")
  for name in ["INBOX", "a", "a/b", "a/b/c", "a/d", "ab"] {
    if name != "INBOX" { state.create_folder("ann", name) }
    is_subscribed = each(false, true)
    state.subscribe("ann", name, is_subscribed)
    if is_subscribed { subscribed.push(name) }
  }

  expect subscribed_under(state, "") == subscribed
  expect list(state, "ann", "*", only_subscribed: true)
    == subscribed.map(name => "* LSUB () \"/\" \"{name}\"\r\n").join("")
}

test "each folder numbers its own messages, and STATUS counts them" {
  with_office(() => {
    sign_in("a")
    expect ask("a", "CREATE Old") == "t OK Done"
    expect append("a", "one") == 1
    expect append("a", "two", `(\Seen) " 7-Feb-2026 09:30:00 +0100" `) == 2
    expect append("a", "three", folder: "Old") == 1
    expect ask("a", "STATUS inbox (MESSAGES UNSEEN RECENT UIDNEXT)")
      == "* STATUS \"INBOX\" (MESSAGES 2 UNSEEN 1 RECENT 0 UIDNEXT 3)\nt OK Done"
    expect ask("a", "STATUS Missing (MESSAGES)").starts_with("t NO [NONEXISTENT]")
    expect ask("a", "APPEND Missing \{1+}\r\nx").starts_with("t NO [TRYCREATE]")
  })
}

test "APPEND drops a keyword, and refuses the flag for recent mail" {
  with_office(() => {
    sign_in("a")
    expect ask("a", "APPEND INBOX (\\Recent) \{1+}\r\na").starts_with("t BAD ")
    expect append("a", "b", `($Junk \Seen) `) == 1
    _ = ask("a", "EXAMINE INBOX")
    expect ask("a", "FETCH 1:* FLAGS").lines() == [`* 1 FETCH (FLAGS (\Seen))`, "t OK Done"]
  })
}

test "only a user's APPEND may have a large literal" {
  with_office(() => {
    connect("stranger")
    expect ask("stranger", "APPEND INBOX \{100000}").starts_with("t NO [TOOBIG]")
    sign_in("a")
    expect ask("a", "CREATE \{100000}").starts_with("t NO [TOOBIG]")
    expect ask("a", "APPEND INBOX \{60000000}").starts_with("t NO [TOOBIG]")
    expect send("a", "t append INBOX \{100000}\r\n") == "+ Go ahead\n"
  })
}

test "clients that append at once get different numbers" {
  with_office(() => {
    for client in 0..3 { sign_in("{client}") }
    uids = simulate(only: [], () => tasks.map_index(3, client => append("{client}", "mail")))
    expect uids.sorted() == [1, 2, 3]
  })
}

test "a power failure keeps the mail and its numbering" {
  with_office(() => {
    sign_in("before")
    expect append("before", "one") == 1
    before = ask("before", "STATUS INBOX (MESSAGES UIDNEXT UIDVALIDITY)")
    power_loss()
    wait(5s)
    start([])
    sign_in("after")
    expect ask("after", "STATUS INBOX (MESSAGES UIDNEXT UIDVALIDITY)") == before
  })
}

test "mail that arrived in a leap second is taken to have come a second earlier" {
  with_office(() => {
    sign_in("a")
    _ = append("a", "late", `"31-Dec-2016 23:59:60 -0500" `)
    expect ask("a", "APPEND INBOX \"31-Dec-2016 23:59:61 -0500\" \{1+}\r\na").starts_with("t BAD ")
    _ = ask("a", "SELECT INBOX")
    expect ask("a", "FETCH 1:* INTERNALDATE")
      == "* 1 FETCH (INTERNALDATE \"31-Dec-2016 23:59:59 -0500\")\nt OK Done"
    expect ask("a", "SEARCH ON 31-Dec-2016") == "* SEARCH 1\nt OK Done"
  })
}
