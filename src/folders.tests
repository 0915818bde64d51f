import server/scenarios
import ./client { ask, connect, sign_in, with_office }

with scenarios

test "a user starts with an INBOX, and creates folders with their parents" {
  with_office(() => {
    sign_in("a")
    expect ask("a", `LIST "" ""`) == `* LIST (\Noselect) "/" ""` + "\nt OK Done"
    expect ask("a", `CREATE "Work/\"Q1\" bills/"`) == "t OK Done"
    expect ask("a", `LIST "" *`).lines() == [
      `* LIST () "/" "INBOX"`,
      `* LIST () "/" "Work"`,
      `* LIST () "/" "Work/\"Q1\" bills"`,
      "t OK Done",
    ]
    expect ask("a", `LIST "" %`).lines().size == 3
    expect ask("a", `LIST Work/ %`).lines().size == 2
    expect ask("a", `LIST "" inbox`).lines().size == 2
    expect ask("a", "CREATE inbox").starts_with("t NO [ALREADYEXISTS]")
    expect ask("a", "CREATE a//b").starts_with("t NO [CANNOT]")
  })
}

test "LSUB lists the folders that are subscribed, as a new one is" {
  with_office(() => {
    sign_in("a")
    expect ask("a", "CREATE Old") == "t OK Done"
    expect ask("a", "UNSUBSCRIBE INBOX") == "t OK Done"
    expect ask("a", `LSUB "" *`) == `* LSUB () "/" "Old"` + "\nt OK Done"
    expect ask("a", "SUBSCRIBE INBOX") == "t OK Done"
    expect ask("a", `LSUB "" *`).lines().size == 3
    expect ask("a", "SUBSCRIBE Missing").starts_with("t NO [NONEXISTENT]")
  })
}

test "a user's folders are hidden from other users and from strangers" {
  with_office(() => {
    sign_in("ann")
    expect ask("ann", "CREATE Private") == "t OK Done"
    sign_in("bob", user: "bob")
    expect ask("bob", `LIST "" *`) == `* LIST () "/" "INBOX"` + "\nt OK Done"
    connect("stranger")
    expect ask("stranger", `LIST "" *`) == "* BYE Sign in first\nt BAD Not signed in"
  })
}
