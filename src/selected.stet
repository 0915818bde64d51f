// The commands that work on the messages in the open folder.
import cores
import error
import tasks
import server/listener { Connection, EndReason }
import server/saved_state
import server/store
import ./command { FolderCommand }
import ./conditions { Query }
import ./fetch { Item, Loaded }
import ./flags { FlagChange, Flags }
import ./messages { ContentId, Message, Uid }
import ./number_sets
import ./outlines { Outline }
import ./refusal { No }
import ./search { Search }
import ./sections { ByteRange, Excerpt }
import ./selection { Numbering, Selection, Targets, Writable }
import ./state { batch_size, change_for, database, State }

// A long response is sent whenever this much of it is ready.
const send_size = 64 << 10

// Sends the command's untagged responses, and returns the text for its OK.
pub fn run(edit connection: Connection, edit selection: Selection, command: FolderCommand) -> Text {
  // **Reading.** In a folder that's open only for reading, nothing is saved but a COPY's copies.
  claim if old selection.is_read_only and command is not :copy_to(_, _) {
    saved_state.Database.change never called
  }

  // **Users.** It reads messages only in the open folder.
  claim before State.message(_, id, _) { id == old selection.folder }

  match command {
    :fetch(targets, items) => fetch_all(edit connection, edit selection, targets, items)
    :store(targets, change, is_silent) => {
      set_flags(edit selection, targets, change, is_silent)
      if not is_silent {
        fetch_all(edit connection, edit selection, targets, [:flags])
      }
    }
    :search(query, by) => connection.send(search_all(selection, query, by))
    :copy_to(targets, name) => return copy_all(selection, targets, name)
    :move_to(targets, name) => {
      if move_all(selection, targets, name) is some(code) {
        connection.send("* OK {code} Moved\r\n")
      }
    }
    :expunge(only) => expunge(selection, only)
  }

  "Done"
}

fn search_all(selection: Selection, query: Query, by: Numbering) -> Text {
  search = Search(query, selection)
  var line = "* SEARCH"
  for start in 0..selection.picture.size by batch_size {
    end = min(start + batch_size, selection.picture.size)
    matches = store.read_state(database.state(), state => search.matches_in(state, start, end))
    for index in matches {
      line.add(if by is :uid { " {selection.picture[index].uid}" } else { " {index + 1}" })
    }
  }

  line + "\r\n"
}

fn set_flags(edit selection: Selection, targets: Targets, change: FlagChange, is_silent: Bool) {
  // **Positions.** STORE makes its change to just the messages that the client means.
  claim before State.change_flags(_, writable, changed, made) {
    writable.folder == old selection.folder
      and made == change
      and every uid in changed { (old selection).means(targets, uid) }
  }

  claim if succeeds {
    every uid: Uid { not (old selection).means(targets, uid) or was_saved(uid) }
  }

  writable = selection.writable() else fail No.read_only
  indexes = selection.indexes_of(targets)
  uids = selection.uids_at(indexes)
  prove every uid: Uid { not selection.means(targets, uid) or uids.has(uid) }
  for batch in uids.chunks(batch_size) {
    invariant every uid in uids {
      was_saved(uid) or any later in _rest.remaining() { later.has(uid) }
    }

    save_flags(writable, batch, change)
  }

  // The client then makes the change itself, and only needs to hear of other clients' changes.
  if is_silent {
    for index in indexes {
      selection.record_flags(index, selection.picture[index].flags.after(change))
    }
  }
}

spec fn was_saved(uid: Uid) -> Bool {
  any save_flags(_, uids, _) returned _ { uids.has(uid) }
}

fn save_flags(writable: Writable, uids: [Uid], change: FlagChange) {
  claim if succeeds {
    any State.change_flags(_, _, changed, _) returned _ { changed == uids }
  }

  change_for(writable.user, (state, tx) => {
    tx.allow_when_full()  // Making room begins with marking mail deleted.
    state.change_flags(writable, uids, change)
  })
}

// A COPY that fails has to leave nothing behind, so it's one change however many messages it has.
fn copy_all(selection: Selection, targets: Targets, name: Str) -> Text {
  claim never uses State.change_flags
  claim never uses State.purge
  claim before State.copy_messages(_, from, uids, _, _) {
    from == selection.folder and every uid: Uid { uids.has(uid) == selection.means(targets, uid) }
  }

  uids = selection.uids_of(targets)
  change_for(selection.user, (state, tx) => {
    to = state.find_folder(selection.user, name) else fail No.create_first
    pairs = state.copy_messages(selection.folder, uids, to, tx.now)
    if pairs.size < uids.size and targets.by is :position { fail No.already_purged }
    if pairs.is_empty() { "Done" } else { "{copy_code(state.validity(to), pairs)} Done" }
  })
}

// A MOVE is one change too. Returns its COPYUID, if anything moved.
fn move_all(selection: Selection, targets: Targets, name: Str) -> Text? {
  claim never uses State.change_flags
  claim never uses State.purge
  claim before State.move_messages(_, from, uids, _, _) {
    from == selection.folder and every uid: Uid { uids.has(uid) == selection.means(targets, uid) }
  }

  writable = selection.writable() else fail No.read_only
  uids = selection.uids_of(targets)
  change_for(writable.user, (state, tx) => {
    to = state.find_folder(writable.user, name) else fail No.create_first
    pairs = state.move_messages(writable.folder, uids, to, tx.now)
    if pairs.size < uids.size and targets.by is :position { fail No.already_purged }
    if pairs.is_empty() { none } else { copy_code(state.validity(to), pairs) }
  })
}

// Each pair is a message's number and its new one (RFC 4315).
fn copy_code(validity: u32, pairs: [(Uid, Uid)]) -> Text {
  originals = number_sets.written(pairs.map(pair => Int(pair.0)))
  copies = number_sets.written(pairs.map(pair => Int(pair.1)))
  "[COPYUID {validity} {originals} {copies}]"
}

// The client hears of its own purges as it does of anyone's, from `Selection.catch_up`.
fn expunge(selection: Selection, only: Targets?) {
  // UID EXPUNGE spares the messages that it doesn't name.
  claim before State.purge(_, writable, purged) {
    writable.folder == selection.folder
      and if only is some(targets) {
        every uid in purged { selection.means(targets, uid) }
      }
  }

  writable = selection.writable() else fail No.read_only
  uids = marked_deleted(database.state(), selection, only)
  for batch in uids.chunks(batch_size) {
    change_for(writable.user, (state, tx) => {
      tx.allow_when_full()
      state.purge(writable, batch)
    })
  }
}

fn marked_deleted(state: State, selection: Selection, only: Targets?) -> List<Uid> {
  claim if succeeds and only is some(targets) {
    every uid in result { selection.means(targets, uid) }
  }

  uids = match only {
    some(targets) => selection.uids_of(targets)
    none => state.list(selection.folder).map(entry => entry.uid)
  }

  uids.filter(uid => state.message(selection.folder, uid)?.flags.has(:deleted) == true)
}

fn fetch_all(
  edit connection: Connection,
  edit selection: Selection,
  targets: Targets,
  asked: [Item],
) {
  // FETCH goes through just the positions that the client means.
  claim before fetch_one(_, _, now, index, _) {
    targets.include(old selection.picture, index)
      and now.picture[index].uid == (old selection.picture)[index].uid
  }

  claim if succeeds {
    every index: Size {
      not targets.include(old selection.picture, index) or fetch_one(index: index) returned _
    }
  }

  var items = copy asked, out = List<u8>(), missed_any = false
  if targets.by is :uid and not items.has(:uid) { items.insert(0, :uid) }
  for index in selection.indexes_of(targets) {
    was_found = fetch_one(
      edit connection,
      edit out,
      edit selection,
      index,
      items,
    ) catch error.Error(e) {
      connection.send(out)  // The picture counts on the client's getting the earlier messages.
      fail e
    }

    if not was_found { missed_any = true }
  }

  connection.send(out)

  // A position can name a message that another client has purged (RFC 2180). A permanent number
  // that names nothing is just ignored.
  if missed_any and targets.by is :position { fail No.already_purged }
}

// `out` is the output that hasn't been sent yet. Returns false if the message has been purged.
fn fetch_one(
  edit connection: Connection,
  edit out: List<u8>,
  edit selection: Selection,
  index: Size,
  asked: [Item],
) -> Bool {
  // What it reads and marks seen is the message that the client has at that position.
  claim before State.message(_, folder, uid) {
    folder == old selection.folder and (old selection.picture).get(index)?.uid == uid
  }

  claim before State.change_flags(_, _, uids, _) {
    every uid in uids { (old selection.picture).get(index)?.uid == uid }
  }

  uid = selection.picture[index].uid
  (found, loaded) = load(edit connection, edit selection, uid, asked) else return false
  var message = copy found, items = copy asked
  is_first_reading = items.any(item => item.marks_seen()) and not message.flags.has(:seen)
  if is_first_reading and mark_seen(selection, uid) {
    message.flags = message.flags.after(add_seen)
    if not items.has(:flags) { items.insert(0, :flags) }
  }

  out.extend("* {index + 1} FETCH (")
  for at, item in items {
    if at > 0 { out.push(' ') }
    write_item(edit out, item, uid, message, loaded)
    if out.size >= send_size {
      connection.send(replace(edit out, []))
      if not tasks.yield_now() { fail EndReason.aborted }
    }
  }

  out.extend(")\r\n")
  if items.has(:flags) { selection.record_flags(index, message.flags) }
  true
}

// Parsing this much takes long enough to hold up other clients, so another core does it.
const slow_size = 16 << 10

fn write_item(edit out: List<u8>, item: Item, uid: Uid, message: Message, loaded: Loaded) {
  if loaded.excerpt.bytes.size < slow_size or not item.needs_parsing() {
    return item.write(edit out, uid, message, loaded)
  }

  written = cores.compute(() => {
    var bytes = List<u8>()
    item.write(edit bytes, uid, message, loaded)
    bytes
  })

  // It's too late for NO, since part of the response may have been sent.
  out.append(written else fail EndReason.aborted)
}

fn find_outline(message: [u8]) -> Outline {
  if message.size < slow_size { return Outline.of(message) }
  cores.compute(() => Outline.of(message)) else fail EndReason.aborted
}

const add_seen = FlagChange.add(Flags.of(:seen))

// Returns whether it did. Mail can still be read while the disk is full, and then stays unseen.
fn mark_seen(selection: Selection, uid: Uid) -> Bool {
  writable = selection.writable() else return false
  save_flags(writable, [uid], add_seen) catch e {
    if not e.had_no_effect() { fail e }
    Log.line("can't mark a message seen: {e}")
    return false
  }

  true
}

// Returns the message and as many of its bytes as the items need, both from one version of the
// state, so a purge can't come between them.
fn load(
  edit connection: Connection,
  edit selection: Selection,
  uid: Uid,
  items: [Item],
) -> (Message, Loaded)? {
  snapshot = database.state()
  message = try snapshot.message(selection.folder, uid)
  outline = selection.outline_of(message.content)
  if outline is none and items.any(item => item.needs_outline()) {
    whole = ByteRange { start: 0, end: message.facts.size }
    excerpt = read_excerpt(edit connection, snapshot, message.content, whole)
    found = find_outline(excerpt.bytes)
    selection.keep_outline(message.content, found)
    return (message, Loaded { excerpt, outline: found })
  }

  range = fetch.source_of(items, message.facts, outline) else return (message, Loaded { outline })
  excerpt = read_excerpt(edit connection, snapshot, message.content, range)
  (message, Loaded { excerpt, outline })
}

fn read_excerpt(
  edit connection: Connection,
  snapshot: Frozen<State>,
  content: ContentId,
  range: ByteRange,
) -> Excerpt {
  // The bytes are in the excerpt, in an item and in the output.
  connection.reserve_memory(3 * (range.end - range.start))
  store.read_state(snapshot, state => state.excerpt(content, range))
}
