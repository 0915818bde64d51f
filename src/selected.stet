// The commands that work on the messages in the open folder.
import server/listener { Connection }
import server/saved_state
import server/store
import ./command { FolderCommand }
import ./conditions { Query }
import ./fetch
import ./marking
import ./messages { Uid }
import ./number_sets
import ./refusal { No }
import ./search { Search }
import ./selection { Numbering, Selection, Targets }
import ./state { batch_size, change_for, database, FolderId, State }

// Sends the command's untagged responses, and returns the text for its OK.
pub fn run(edit connection: Connection, edit selection: Selection, command: FolderCommand) -> Text {
  // **Reading.** In a folder that's open only for reading, nothing is saved but a COPY's copies.
  claim if old selection.is_read_only and command is not :copy_to(_, _) {
    saved_state.Database.change never called
  }

  // **Users.** It reads messages only in the open folder.
  claim before State.message(_, id, _) { id == old selection.folder }

  match command {
    :fetch(targets, items) => fetch.send_all(edit connection, edit selection, targets, items)
    :store(targets, change, is_silent) => {
      marking.set_flags(edit selection, targets, change, is_silent)
      if not is_silent {
        fetch.send_all(edit connection, edit selection, targets, [:flags])
      }
    }
    :search(query, by) => connection.send(search_all(selection, query, by))
    :copy_to(targets, name) => {
      if copy_all(selection, targets, name) is some(code) { return "{code} Done" }
    }
    :move_to(targets, name) => {
      // The code has to come before the purge notices, so it can't wait for the OK (RFC 6851).
      if move_all(selection, targets, name) is some(code) {
        connection.send("* OK {code} Moved\r\n")
      }
    }
    :expunge(only) => expunge(selection, only)
  }

  "Done"
}

fn search_all(selection: Selection, query: Query, by: Numbering) -> Text {
  search = Search(query, selection)
  var line = "* SEARCH"
  for start in 0..selection.picture.size by batch_size {
    end = min(start + batch_size, selection.picture.size)
    matches = store.read_state(database.state(), state => search.matches_in(state, start, end))
    for index in matches {
      line.add(if by is :uid { " {selection.picture[index].uid}" } else { " {index + 1}" })
    }
  }

  line + "\r\n"
}

// Returns its COPYUID, if anything was copied.
fn copy_all(selection: Selection, targets: Targets, name: Str) -> Text? {
  claim never uses State.change_flags
  claim never uses State.purge
  claim before State.copy_messages(_, from, uids, _, _) {
    from == selection.folder and every uid: Uid { uids.has(uid) == selection.means(targets, uid) }
  }

  file_all(selection, targets, name, (state, uids, to, now) => {
    state.copy_messages(selection.folder, uids, to, now)
  })
}

// Returns its COPYUID, if anything moved.
fn move_all(selection: Selection, targets: Targets, name: Str) -> Text? {
  claim never uses State.change_flags
  claim never uses State.purge
  claim before State.move_messages(_, from, uids, _, _) {
    from == selection.folder and every uid: Uid { uids.has(uid) == selection.means(targets, uid) }
  }

  writable = selection.writable() else fail No.read_only
  file_all(selection, targets, name, (state, uids, to, now) => {
    state.move_messages(writable.folder, uids, to, now)
  })
}

// Has `place` put the targets in the named folder. A COPY or a MOVE that fails has to leave nothing
// behind, so it's one change however many messages it has.
inline fn file_all(
  selection: Selection,
  targets: Targets,
  name: Str,
  place: pure fn(edit State, [Uid], FolderId, Moment) -> List<(Uid, Uid)> fails No,
) -> Text? {
  uids = selection.uids_of(targets)
  change_for(selection.user, (state, tx) => {
    to = state.find_folder(selection.user, name) else fail No.create_first
    pairs = place(edit state, uids, to, tx.now)
    if pairs.size < uids.size and targets.by is :position { fail No.already_purged }
    if pairs.is_empty() { none } else { copy_code(state.validity(to), pairs) }
  })
}

// Each pair is a message's number and its new one (RFC 4315).
fn copy_code(validity: u32, pairs: [(Uid, Uid)]) -> Text {
  originals = number_sets.written(pairs.map(pair => Int(pair.0)))
  copies = number_sets.written(pairs.map(pair => Int(pair.1)))
  "[COPYUID {validity} {originals} {copies}]"
}

// The client hears of its own purges as it does of anyone's, from `Selection.catch_up`.
fn expunge(selection: Selection, only: Targets?) {
  // UID EXPUNGE spares the messages that it doesn't name.
  claim before State.purge(_, writable, purged) {
    writable.folder == selection.folder
      and if only is some(targets) {
        every uid in purged { selection.means(targets, uid) }
      }
  }

  writable = selection.writable() else fail No.read_only
  uids = marked_deleted(database.state(), selection, only)
  for batch in uids.chunks(batch_size) {
    change_for(writable.user, (state, tx) => {
      tx.allow_when_full()
      state.purge(writable, batch)
    })
  }
}

fn marked_deleted(state: State, selection: Selection, only: Targets?) -> List<Uid> {
  claim if succeeds and only is some(targets) {
    every uid in result { selection.means(targets, uid) }
  }

  uids = match only {
    some(targets) => selection.uids_of(targets)
    none => state.list(selection.folder).map(entry => entry.uid)
  }

  uids.filter(uid => state.message(selection.folder, uid)?.flags.has(:deleted) == true)
}
