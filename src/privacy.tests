// Scenes about keeping one user's mail from another, and from strangers.
import random
import server/scenarios
import ./client { append, ask, connect, sign_in }
import ./office { with_office }

with scenarios

// Each command that names a folder, with FOLDER in its place.
const folder_commands: List<Text> = [
  "SELECT FOLDER",
  "EXAMINE FOLDER",
  "STATUS FOLDER (MESSAGES UNSEEN UIDNEXT UIDVALIDITY)",
  "SUBSCRIBE FOLDER",
  "UNSUBSCRIBE FOLDER",
  `LIST "" FOLDER`,
  `LSUB "" FOLDER`,
  "APPEND FOLDER \"07-Feb-2026 09:30:00 +0100\" \{22+}\r\nFrom: USER\r\n\r\nFor USER\r\n",
  "COPY 1 FOLDER",
  "UID COPY 1:* FOLDER",
  "MOVE 1 FOLDER",
  "UID MOVE 1:* FOLDER",
  "RENAME FOLDER New",
  "DELETE FOLDER",
]

// Each command that works on the open folder.
const message_commands: List<Text> = [
  "FETCH 1:* (UID FULL BODY[])",
  "UID FETCH 1:* (FLAGS BODY.PEEK[])",
  "SEARCH OR FROM ann BODY bob",
  "UID SEARCH UNSEEN",
  `STORE 1 +FLAGS \Deleted`,
  `UID STORE 1:* FLAGS \Flagged`,
  "EXPUNGE",
  "UID EXPUNGE 1:*",
  "CHECK",
  "CLOSE",
  "UNSELECT",
]

// Returns all that the user can learn of these folders, without changing them.
fn everything_in(connection: Str, folders: [Str]) -> List<Text> {
  var responses: List<Text> = [ask(connection, `LIST "" *`), ask(connection, `LSUB "" *`)]
  for folder in folders {
    responses.push(ask(connection, "EXAMINE {folder}"))
    responses.push(ask(connection, "UID FETCH 1:* (FAST BODY.PEEK[])"))
  }

  responses
}

// Runs the scene once Ann has mail in INBOX and in Private, and expects it to leave that alone.
fn beside_anns_mail(scene: fn()) {
  with_office(() => {
    sign_in("ann")
    expect ask("ann", "CREATE Private") == "t OK Done"
    for folder in ["INBOX", "Private"] { _ = append("ann", "secret", `(\Deleted) `, folder) }
    before = everything_in("ann", ["INBOX", "Private"])
    expect before.count(response => response.contains("secret")) == 2
    scene()
    expect everything_in("ann", ["INBOX", "Private"]) == before
  })
}

test "a user's folders are hidden from other users and from strangers" {
  with_office(() => {
    sign_in("ann")
    expect ask("ann", "CREATE Private") == "t OK Done"
    sign_in("bob", user: "bob")
    expect ask("bob", `LIST "" *`) == `* LIST () "/" "INBOX"` + "\nt OK Done"
    connect("stranger")
    expect ask("stranger", `LIST "" *`) == "* BYE Sign in first\nt BAD Not signed in"
  })
}

test "another user's folder is treated as one that doesn't exist" {
  beside_anns_mail(() => {
    sign_in("bob", user: "bob")
    _ = append("bob", "mine")
    for command in folder_commands {
      responses = ["Missing", "Private", "ann/Private", "../ann/INBOX"].map(folder => {
        _ = ask("bob", "SELECT INBOX")
        ask("bob", command.replace("FOLDER", folder).replace("USER", "bob"))
      })

      expect responses.all(response => response == responses[0])
      is_accepted = command.starts_with("L") or command.starts_with("UNSUBSCRIBE")
      expect responses[0].starts_with(if is_accepted { "t OK" } else { "t NO" })
    }

    // He can have one of the same name, which starts empty.
    expect ask("bob", "CREATE Private") == "t OK Done"
    expect append("bob", "mine", folder: "Private") == 1
  })
}

test "a client that hasn't signed in is refused every command on mail" {
  beside_anns_mail(() => {
    for command in folder_commands + message_commands + ["CREATE FOLDER/new"] {
      connect(command)
      response = ask(command, command.replace("FOLDER", "INBOX").replace("USER", "eve"))
      expect response.starts_with("* BYE Sign in first\nt BAD ") and response.lines().size == 2
    }
  })
}

// Ann and Bob send random commands, about folders of the same names. Only those of `senders` reach
// the server. Returns all that `viewer` is told.
fn told_to(viewer: Str, senders: [Str], seed: Int) -> List<Text> {
  var rng = random.new(seed), responses = List<Text>()
  folders: List<Str> = ["INBOX", "Old", "Old/er"]

  // The repeats keep a folder open, with mail in it.
  commands = folder_commands
    + message_commands
    + ["CREATE FOLDER", "CREATE FOLDER", "RENAME New FOLDER"]
    + folder_commands
      .filter(command => command.starts_with("SELECT") or command.contains("USER"))
      .flat_map(command => List.filled(3, command))

  with_office(() => {
    for user in senders { sign_in(user, user) }
    for _ in 0..800 {
      (user, folder) = (["ann", "bob"][rng.below(2)], folders[rng.below(folders.size)])
      command = commands[rng.below(commands.size)].replace("FOLDER", folder).replace("USER", user)
      if not senders.has(user) { continue }
      response = ask(user, command)
      if user == viewer { responses.push(response) }
    }

    responses.append(everything_in(viewer, folders))
  })

  responses
}

test "each user is told just what they would be if the other never used the server" {
  set_time_limit(120s)
  (viewer, seed) = (each("ann", "bob"), each(1, 2, 3))
  alone = told_to(viewer, [viewer], seed)
  for at, response in told_to(viewer, ["ann", "bob"], seed) { expect response == alone[at] }
  for sign_of_life in ["For {viewer}", "COPYUID", "* STATUS"] {
    expect alone.any(response => response.contains(sign_of_life))
  }
}
