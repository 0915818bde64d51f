// The commands that work on the messages in the open folder.
import server/listener { Connection }
import server/rules
import server/saved_state
import ./command { FolderCommand }
import ./fetch { Item }
import ./flags { FlagChange }
import ./messages { Uid }
import ./refusal { No }
import ./selection { Selection, Targets }
import ./state { database, State }

// A long response is sent whenever this much of it is ready.
const send_size = 64 << 10

// Every other writer waits for a change, so a long command makes one for each of these batches.
const batch_size = 2_000
const batch_bytes = 16 << 20  // of mail that's purged

// Sends the command's untagged responses, and returns the text for its OK.
pub fn run(edit connection: Connection, edit selection: Selection, command: FolderCommand) -> Text {
  // **Reading.** In a folder that's open only for reading, nothing is saved.
  claim if old selection.is_read_only { saved_state.Database.change never called }

  match command {
    :fetch(targets, items) => fetch_all(edit connection, edit selection, targets, items)
    :store(targets, change, is_silent) => {
      store(edit selection, targets, change, is_silent)
      if not is_silent {
        fetch_all(edit connection, edit selection, targets, [:flags])
      }
    }
    :expunge(only) => expunge(selection, only)
  }

  "Done"
}

fn store(edit selection: Selection, targets: Targets, change: FlagChange, is_silent: Bool) {
  writable = selection.writable() else fail No.read_only
  indexes = selection.indexes_of(targets)
  for batch in selection.uids_at(indexes).chunks(batch_size) {
    database.change(rules.no_caller(), (state, tx) => {
      tx.allow_when_full()  // Making room begins with marking mail deleted.
      state.change_flags(writable, batch, change)
    })
  }

  // The client then makes the change itself, and only needs to hear of other clients' changes.
  if is_silent {
    for index in indexes {
      selection.record_flags(index, selection.picture[index].flags.after(change))
    }
  }
}

// The client hears of its own purges as it does of anyone's, from `Selection.catch_up`.
fn expunge(selection: Selection, only: Targets?) {
  writable = selection.writable() else fail No.read_only
  for batch in batches_to_purge(database.state(), selection, only) {
    database.change(rules.no_caller(), (state, tx) => {
      tx.allow_when_full()
      state.purge(writable, batch)
    })
  }
}

fn batches_to_purge(state: State, selection: Selection, only: Targets?) -> List<List<Uid>> {
  uids = match only {
    some(targets) => selection.uids_at(selection.indexes_of(targets))
    none => state.list(selection.folder).map(entry => entry.uid)
  }

  var batches = List<List<Uid>>(), batch = List<Uid>(), bytes = 0
  for uid in uids {
    message = state.message(selection.folder, uid) else continue
    if not message.flags.has(:deleted) { continue }
    batch.push(uid)
    bytes += message.facts.size
    if batch.size == batch_size or bytes >= batch_bytes {
      batches.push(replace(edit batch, []))
      bytes = 0
    }
  }

  if not batch.is_empty() { batches.push(batch) }
  batches
}

fn fetch_all(
  edit connection: Connection,
  edit selection: Selection,
  targets: Targets,
  asked: [Item],
) {
  var items = copy asked, out = List<u8>(), missed_any = false
  if targets.by is :uid and not items.has(:uid) { items.insert(0, :uid) }
  for index in selection.indexes_of(targets) {
    uid = selection.picture[index].uid
    message = database.state().message(selection.folder, uid) else {
      missed_any = true
      continue
    }

    out.extend("* {index + 1} FETCH (")
    for at, item in items {
      if at > 0 { out.push(' ') }
      item.write(edit out, uid, message)
    }

    out.extend(")\r\n")
    if items.has(:flags) { selection.record_flags(index, message.flags) }
    if out.size >= send_size { connection.send(replace(edit out, [])) }
  }

  connection.send(out)
  check_none_missed(targets, missed_any)
}

// A position can name a message that another client has purged (RFC 2180). A permanent number that
// names nothing is just ignored.
fn check_none_missed(targets: Targets, missed_any: Bool) {
  if missed_any and targets.by is :position { fail No.already_purged }
}
