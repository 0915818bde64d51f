// What the server knows of one client, and the commands that it carries out for it.
import server/account
import server/credentials
import server/listener { Connection }
import server/saved_state
import ./command { Command, FolderCommand }
import ./emptying
import ./folder_names
import ./folders
import ./notices
import ./refusal { Bad, No }
import ./selected
import ./selection { Selection }
import ./state { change_for, database, FolderId, State }
import ./syntax { bad }

pub const capabilities = "IMAP4rev1 LITERAL+ MOVE UIDPLUS UNSELECT"

pub type Session {
  user: Text? = none,
  selection: Selection? = none,
  pub readonly is_over: Bool = false,
}
  claim if @selection is some(selection) { @user == selection.user }
  claim every method except [run, sign_in] { @user == old @user }

  // Only SELECT and EXAMINE open a folder, and it stays open in the same way until it's closed.
  claim every method except [run, select] { @opened() is none or @opened() == (old self).opened() }

// The folder that's open, and whether that's only for reading.
spec fn Session.opened(self) -> (FolderId, Bool)? {
  selection = try @selection
  (selection.folder, selection.is_read_only)
}

// Whether the folder is open, or this command has found it among the user's.
spec fn Session.may_look_in(self, id: FolderId) -> Bool {
  @selection?.folder == id or any State.find_folder(_, _, _) returned found { found == id }
}

spec fn Session.may_write(self) -> Bool { @opened() is some((_, false)) }

spec fn selects_trash(command: Command) -> Bool {
  command is :select(name, is_read_only) and name == "Trash" and not is_read_only
}

pub fn Session.new() -> Session {
  claim not result.is_signed_in()

  Session {}
}

pub fn Session.is_signed_in(self) -> Bool { @user is not none }

fn Session.signed_in_user(self) -> Text { @user else fail bad("Not signed in") }

fn Session.open_folder(self) -> read Selection { @selection else fail no_open_folder() }

fn Session.read_only_folder(self) -> FolderId? {
  claim result == if @opened() is some((id, true)) { id } else { none }

  selection = try @selection
  if selection.is_read_only { selection.folder } else { none }
}

// Whether another client has deleted the open folder.
pub fn Session.has_lost_its_folder(self) -> Bool {
  @selection is some(selection) and database.state().is_deleted_folder(selection.folder)
}

fn no_open_folder() -> Bad { bad("No folder is open") }

// Sends the command's untagged responses, and returns the text for its OK.
pub fn Session.run(edit self, edit connection: Connection, command: Command) -> Text {
  // **Users.** A session gets its user once, from a password that passed.
  claim @user == old @user
    or (old @user is none
      and any account.authenticate_conn returned :known(caller) { @user == caller.caller_id })

  // Until then, nothing but that check reads the stored data.
  claim before saved_state.Database.state(_) { old @user is not none or command is :login(_, _) }

  // Afterward, it acts as that user, and looks only in their folders.
  claim before change_for(user, _) { old @user == user }
  claim before State.find_folder(_, user, _) { old @user == user }
  claim before State.folders_of(_, user) { old @user == user }
  claim before State.messages_in(_, id) { (old self).may_look_in(id) }
  claim before State.message(_, id, _) { (old self).may_look_in(id) }
  claim before State.delete_folder(_, id) { (old self).may_look_in(id) }

  claim if command is :select(_, is_read_only) {
    if succeeds { @opened() is some((_, mode)) and mode == is_read_only } else { @opened() is none }
  } else {
    @opened() is none or @opened() == (old self).opened()
  }

  // **Positions.** No news comes before a command whose meaning it could change.
  claim before Selection.catch_up(_, _, _) {
    command is :in_folder(action)
      and every targets in action.sets() { targets.by is :uid and not targets.set.has_star() }
  }

  // **Reading.** Unless a folder is open for writing, no flag is changed and nothing is purged.
  claim before State.change_flags(_, _, _, _) { (old self).may_write() }
  claim before State.purge(_, _, _) { (old self).may_write() }

  // **Trash.** Only a SELECT of Trash empties it.
  claim before State.purge_expired(_, id, _, _) {
    selects_trash(command) and (old self).may_look_in(id)
  }

  // No mail is taken out of a folder that's open only for reading.
  claim before State.move_messages(_, from, _, _, _) { (old self).read_only_folder() != from }
  claim before State.delete_folder(_, id) { (old self).read_only_folder() != id }

  // All that's saved then is a change to the user's folders, or new mail. EXAMINE saves nothing.
  claim before saved_state.Database.change(_, _, _) {
    command is :for_user(:create(_) | :rename(_, _) | :delete(_) | :subscribe(_, _) | :append(_))
      or command is :in_folder(:copy_to(_, _))
      or selects_trash(command)
      or ((old self).may_write() and command is :in_folder(_) | :close)
  }

  if command.uses_open_folder() and @has_lost_its_folder() { fail No.no_such_folder }
  match command {
    :capability => connection.send("* CAPABILITY {capabilities}\r\n")
    :noop => {}
    :logout => @end(edit connection, "Signing out")
    :login(user, password) => @sign_in(edit connection, user, password)
    :unsupported => fail No.unsupported
    :select(name, is_read_only) => return @select(edit connection, name, is_read_only)
    :unselect => {
      _ = @open_folder()
      @selection = none
    }
    :close => {
      if not @open_folder().is_read_only { _ = @run_in_folder(edit connection, :expunge(none)) }
      @selection = none  // So no notices are sent.
    }
    :check => _ = @open_folder()  // Every change is already on disk.
    :for_user(action) => {
      outcome = folders.run(edit connection, @signed_in_user(), action, @read_only_folder())
      if outcome.deleted is some(id) and @selection?.folder == id { @selection = none }
      return outcome.text
    }
    :in_folder(action) => return @run_in_folder(edit connection, action)
  }

  "Done"
}

fn Session.run_in_folder(edit self, edit connection: Connection, command: FolderCommand) -> Text {
  claim before State.message(_, id, _) { (old @selection)?.folder == id }

  _ = @signed_in_user()

  // Otherwise a move would copy nothing, and then purge the message once it had been announced.
  needs_news_first =
    command.lets_positions_shift() and @open_folder().lags_behind(command.sets(), database.state())
  if needs_news_first { @send_news(edit connection, may_shift: true) }

  edit selection = @selection else fail no_open_folder()

  // That news may have had flags from before the change, which mustn't be the last word.
  if needs_news_first and command is :store(targets, change, _) {
    return selected.run(edit connection, edit selection, :store(targets, change, is_silent: false))
  }

  selected.run(edit connection, edit selection, command)
}

// Tells the client how its open folder has changed.
pub fn Session.send_news(edit self, edit connection: Connection, may_shift: Bool) {
  claim before State.messages_in(_, id) { (old @selection)?.folder == id }
  claim if not old @is_over and old @selection is not none { Selection.catch_up called }

  // **Purge notices.** The client is sent every notice, in order, and nothing else.
  claim before Connection.send(_, bytes) {
    not Connection.send called
      and last Selection.catch_up returned news
      and bytes == notices.text_of(news)
  }

  claim after Selection.catch_up(_, _, _) returned news {
    news.is_empty() or Connection.send called
  }

  if @is_over { return }
  edit selection = @selection else return
  news = selection.catch_up(database.state(), may_shift)
  if not news.is_empty() { connection.send(notices.text_of(news)) }
}

// The connection closes once the current command has been answered.
pub fn Session.end(edit self, edit connection: Connection, reason: Str) {
  @is_over = true
  connection.send("* BYE {reason}\r\n")
}

fn Session.sign_in(edit self, edit connection: Connection, user: Str, password: [u8]) {
  if @is_signed_in() { fail bad("Already signed in") }
  connection.flush()
  outcome = account.authenticate_conn(
    connection.socket,
    credentials.wrap_password(user, password),
    name => {
      // The password is compared with the hash of the user that the session would become.
      claim if succeeds and result is some((id, stored_hash, _)) {
        any State.password_hash(_, owner) returned found { owner == id and found == stored_hash }
      }

      stored_name = name.lower_ascii()
      hash = try database.state().password_hash(stored_name)
      (stored_name, hash, 0)
    },
  )

  match outcome {
    :known(caller) => {
      @user = caller.caller_id
      connection.idle_timeout = 35m  // RFC 3501 asks for at least 30 minutes.
    }
    :down | :failed(_) => fail No.try_later
    :unknown | :bad | :expired | :bad_with_reason(_) => {
      @is_over = true
      fail No.wrong_password
    }
  }
}

fn Session.select(edit self, edit connection: Connection, name: Str, is_read_only: Bool) -> Text {
  @selection = none
  user = @signed_in_user()
  if name == folder_names.trash and not is_read_only {
    // Trash opens whether or not this is saved.
    emptying.empty_trash(user) catch e { Log.line("can't empty Trash: {e}") }
  }

  state = database.state()
  folder = state.find_folder(user, name) else fail No.no_such_folder
  selection = Selection(state, user, folder, is_read_only)
  connection.send(selection.description(state))
  @selection = selection
  if is_read_only { "[READ-ONLY] Done" } else { "[READ-WRITE] Done" }
}
