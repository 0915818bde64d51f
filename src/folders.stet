// The commands that a signed-in user may send without opening a folder.
import server/listener { Connection }
import server/rules
import ./command { UserCommand }
import ./folder_names
import ./state { database }
import ./syntax { quoted }

// Sends the command's untagged responses, and returns the text for its OK.
pub fn run(edit connection: Connection, user: Str, command: UserCommand) -> Text {
  match command {
    :create(name) => {
      database.change(rules.no_caller(), (state, _) => state.create_folder(user, name))
    }
    :subscribe(name, is_subscribed) => {
      database.change(rules.no_caller(), (state, _) => state.subscribe(user, name, is_subscribed))
    }
    :list(pattern, only_subscribed) => connection.send(list(user, pattern, only_subscribed))
  }

  "Done"
}

fn list(user: Str, pattern: Str, only_subscribed: Bool) -> Text {
  word = if only_subscribed { "LSUB" } else { "LIST" }

  // That's how a client asks what separates a name's levels.
  if pattern.is_empty() { return "* {word} (\\Noselect) \"/\" \"\"\r\n" }

  var lines = ""
  for folder in database.state().folders_of(user) {
    if (folder.is_subscribed or not only_subscribed)
        and folder_names.matches(pattern, folder.name) {
      lines.add("* {word} () \"/\" {quoted(folder.name)}\r\n")
    }
  }

  lines
}
