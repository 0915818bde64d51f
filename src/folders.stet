// The commands that a signed-in user may send without opening a folder.
import server/listener { Connection }
import ./command { Append, StatusItem, UserCommand }
import ./dates { DateTime }
import ./folder_names
import ./messages { Facts }
import ./refusal { No }
import ./state { change_for, database, Folder, FolderId, State }
import ./syntax { quoted }

pub data Outcome {
  text: Text = "Done",        // for the command's OK
  deleted: FolderId? = none,  // which the session has to close, if it's the open folder
}

// Sends the command's untagged responses. `read_only` is the folder that the client has open only
// for reading, which has to keep its mail.
pub fn run(
  edit connection: Connection,
  user: Str,
  command: UserCommand,
  read_only: FolderId?,
) -> Outcome {
  match command {
    :create(name) => {
      change_for(user, (state, _) => state.create_folder(user, name))
    }
    :rename(old_name, new_name) => rename(user, old_name, new_name, read_only)
    :delete(name) => return Outcome { deleted: delete(user, name, read_only) }
    :subscribe(name, is_subscribed) => {
      change_for(user, (state, _) => state.subscribe(user, name, is_subscribed))
    }
    :list(pattern, only_subscribed) =>
      connection.send(list(database.state(), user, pattern, only_subscribed))
    :status(name, items) => connection.send(status(database.state(), user, name, items))
    :append(mail) => return Outcome { text: add_mail(user, mail) }
  }

  Outcome {}
}

fn rename(user: Str, old_name: Str, new_name: Str, read_only: FolderId?) {
  // **Users.** It acts as this user, and looks only in their folders.
  claim before change_for(acting, _) { acting == user }
  claim before State.find_folder(_, owner, _) { owner == user }
  claim before State.messages_in(_, id) { was_found(id) }
  claim before State.message(_, id, _) { was_found(id) }

  // **Reading.** No mail leaves the folder that's open only for reading.
  claim before State.move_messages(_, from, _, _, _) { from != read_only }

  change_for(user, (state, tx) => state.rename(user, old_name, new_name, read_only, tx.now))
}

spec fn was_found(id: FolderId) -> Bool {
  any State.find_folder(_, _, _) returned found { found == id }
}

// Returns the folder that was deleted.
fn delete(user: Str, name: Str, read_only: FolderId?) -> FolderId {
  change_for(user, (state, tx) => {
    tx.allow_when_full()
    id = state.find_folder(user, name) else fail No.no_such_folder
    if id == read_only { fail No.read_only }
    state.delete_folder(id)
    id
  })
}

pub fn list(state: State, user: Str, pattern: Str, only_subscribed: Bool) -> Text {
  word = if only_subscribed { "LSUB" } else { "LIST" }

  // That's how a client asks what separates a name's levels.
  if pattern.is_empty() { return "* {word} (\\Noselect) \"/\" \"\"\r\n" }

  folders = state.folders_of(user)
  parents = if only_subscribed { parents_to_show(folders, pattern) } else { Set<Text>() }
  var lines = ""
  for folder in folders {
    is_wanted = folder.is_subscribed or not only_subscribed
    if (is_wanted or parents.has(folder.name)) and folder_names.matches(pattern, folder.name) {
      attributes = if is_wanted { "" } else { `\Noselect` }
      lines.add("* {word} ({attributes}) \"/\" {quoted(folder.name)}\r\n")
    }
  }

  lines
}

// A client that lists its subscriptions a level at a time needs the parents of those further down,
// even if they aren't subscribed (RFC 3501, section 6.3.9).
fn parents_to_show(folders: [Folder], pattern: Str) -> Set<Text> {
  var names = Set<Text>()
  if not pattern.ends_with("%") { return names }
  for folder in folders {
    if folder.is_subscribed and not folder_names.matches(pattern, folder.name) {
      names.extend(folder_names.with_parents(folder.name))
    }
  }

  names
}

pub fn status(state: State, user: Str, name: Str, items: [StatusItem]) -> Text {
  id = state.find_folder(user, name) else fail No.no_such_folder
  pairs = items.map(item => {
    value: Int = match item {
      :messages => state.messages_in(id).count()
      :recent => 0
      :uidnext => state.next_uid(id)
      :uidvalidity => state.validity(id)
      :unseen => state.list(id).count(entry => not entry.flags.has(:seen))
    }

    "{item.name.upper_ascii()} {value}"
  })

  "* STATUS {quoted(name)} ({pairs.join(" ")})\r\n"
}

fn add_mail(user: Str, mail: Append) -> Text {
  facts = Facts.of(mail.bytes, mail.received else DateTime.in_utc(Clock.now()))
  change_for(user, (state, tx) => {
    id = state.find_folder(user, mail.folder) else fail No.create_first
    uid = state.append(id, mail.bytes, facts, mail.flags, tx.now)
    "[APPENDUID {state.validity(id)} {uid}] Done"
  })
}
