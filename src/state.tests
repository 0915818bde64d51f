import error
import server/saved_state_disk
import server/scenarios { kill, run_command, set_disk_fault, wait }
import ./dates { DateTime }
import ./office { add_user, run_probe, start_server, with_probe }
import ./selection { Selection }

const noon = Moment.epoch() + 12h

fn new_state() -> State {
  var state = State {}
  for user in ["ann", "bob"] { state.set_password(user, "hash") }
  state.begin_numbering(Moment.epoch())
  state
}

test "a new password keeps the user's folders" {
  var state = new_state()
  inbox = state.find_folder("ann", "INBOX")
  state.set_password("ann", "another")
  expect state.find_folder("ann", "INBOX") == inbox and state.folders_of("ann").size == 1
}

test "each user has a quota of folders" {
  var state = new_state()
  for number in 1..max_folders { state.create_folder("ann", "{number}") }
  expect state.create_folder("ann", "last") fails No.over_quota
  state.create_folder("bob", "last")
}

test "a rename counts against the quota of folders only if it adds a parent" {
  var state = new_state()
  for number in 1..max_folders { state.create_folder("ann", "{number}") }
  state.rename_folder("ann", "1", "2/1", noon)
  expect state.rename_folder("ann", "3", "new/3", noon) fails No.over_quota
}

const anns_inbox = FolderId(1)

fn State.add_mail(edit self, text: Str, flags: Flags = Flags {}) -> Uid {
  @append(anns_inbox, text, Facts.of(text, DateTime.in_utc(Moment.epoch())), flags, noon)
}

test "each user has a quota of messages and of bytes" {
  var state = new_state()
  (message_count, byte_count) = each((max_messages - 1, 0), (0, max_bytes - 4))
  state.charge("ann", message_count, byte_count)
  expect state.add_mail("fits") == 1
  expect state.add_mail("x") fails No.over_quota
}

test "a user who's at their quota can move mail, which frees nothing" {
  var state = new_state()
  state.charge("ann", max_messages - 1, max_bytes - 4)
  uid = state.add_mail("fits")
  account = state.accounts.get("ann")
  expect state.move_messages(anns_inbox, [uid], anns_inbox, noon) == [(1, 2)]
  expect state.accounts.get("ann") == account
}

test "an older copy gets a UIDVALIDITY above those that a burst of renames gave out since" {
  var state = new_state()
  _ = state.add_mail("mail")
  state.create_folder("ann", "0")
  var backup = copy state
  for number in 0..max_folders { state.rename_folder("ann", "{number}", "{number + 1}", noon) }

  // The store's own backups have no UIDVALIDITY, so they don't need `restored`.
  if each(false, true) {
    backup.uid_validity.remove(0)
    backup.begin_numbering(Moment.epoch())
  } else {
    backup.renew_validity(Moment.epoch())
  }

  id = backup.find_folder("ann", "0") else panic("it's in the backup")
  expect backup.validity(id) > state.validity(id)
}

test "restored raises a UIDVALIDITY however far it is ahead of the clock" {
  var state = new_state()
  state.create_folder("ann", "Old")
  _ = state.accounts.update("ann", account => { account.validity = 1_000_000 })
  state.rename_folder("ann", "Old", "New", noon)
  state.renew_validity(Moment.epoch())
  id = state.find_folder("ann", "New") else panic("it was just renamed")
  expect state.validity(id) == 1_000_002
}

test "a folder that has used up its numbers takes no more mail" {
  var state = new_state()
  _ = state.folders.update(anns_inbox, folder => { folder.next_uid = (1 << 32) - 2 })
  expect state.add_mail("last") == (1 << 32) - 2
  expect state.add_mail("x") fails No.out_of_numbers
}

fn State.sweep_all(edit self) { @sweep(@next_discarded(none, 10, 100)) }

test "purging a message's last copy frees its bytes and its quota" {
  var state = new_state()
  uid = state.add_mail("Subject: old\r\n\r\nmail", Flags.of(:deleted))
  expect state.copy_messages(anns_inbox, [uid], anns_inbox, noon) == [(1, 2)]
  writable =
    Selection(state, "ann", anns_inbox, is_read_only: false).writable() else panic("it's writable")
  state.purge(writable, [1])
  state.sweep_all()
  expect state.pieces.size() == 2
  state.purge(writable, [1, 2])
  state.sweep_all()
  expect state.pieces.size() == 0
  expect state.accounts.get("ann") == Account { password_hash: "hash" }
}

test "deleting a folder frees its quota, and the bytes that have no copy elsewhere" {
  var state = new_state()
  for number in 1..max_folders { state.create_folder("ann", "{number}") }
  id = state.find_folder("ann", "{max_folders - 1}") else panic("it was just created")
  (kept, lost) = (state.add_mail("kept"), state.add_mail("lost too"))
  _ = state.copy_messages(anns_inbox, [kept], id, noon)
  _ = state.move_messages(anns_inbox, [lost], id, noon)
  state.delete_folder(id)
  expect state.account("ann").message_count == 1 and state.account("ann").byte_count == 4
  expect state.messages.size() == 1
  state.sweep_all()
  expect not state.needs_sweeping()
  expect state.pieces.all().values() == [Piece { bytes: "kept".bytes }]

  // It had the highest id, which the next folder mustn't get.
  state.create_folder(each("ann", "bob"), "New")
  expect state.is_deleted_folder(id)
}

test "a sweep stops at its count or its size, and the next one carries on" {
  var state = new_state()
  state.create_folder("ann", "Old")
  id = state.find_folder("ann", "Old") else panic("it was just created")
  _ = state.move_messages(anns_inbox, List.filled_by(5, _ => state.add_mail("mail")), id, noon)
  state.delete_folder(id)
  (max_count, max_size) = each((2, 100), (100, 5))
  for left in [3, 1, 0] {
    expect state.needs_sweeping()
    state.sweep(state.next_discarded(none, max_count, max_size))
    expect state.pieces.size() == left
  }

  expect not state.needs_sweeping()
}

// Returns the rule that this edit breaks, starting from an inbox that has only message 2.
fn rule_broken_by(make_edit: fn(edit State, Message)) -> Text? {
  var before = new_state()
  _ = before.folders.update(anns_inbox, folder => { folder.next_uid = 2 })
  uid = before.add_mail("mail") catch _ { panic("there's room") }

  var after = copy before, tx = saved_state.fake_tx("", Moment.epoch())
  make_edit(edit after, before.messages.get((anns_inbox, uid)) else panic("it was just added"))
  saved_state.run_rules(before, after, edit tx)
  tx.broken_rule.map(rule => "{rule}")
}

// The commands never do any of these.
test "the rules refuse a bad change" {
  expect rule_broken_by((_, _) => {}) is none
  expect rule_broken_by((state, message) => state.remove_content(message.content))
    == "a message's bytes stay as they are until its last copy goes"
  expect rule_broken_by((state, message) => {
    state.pieces.insert((message.content, 1), Piece { bytes: ['x'] })
  }) == "a message's bytes stay as they are until its last copy goes"

  expect rule_broken_by((state, _) => {
    _ = state.folders.update(anns_inbox, folder => { folder.next_uid = 2 })
  }) == "a folder's next number never falls"

  expect rule_broken_by((state, _) => state.folders.remove(anns_inbox))
    == "a deleted folder's id is never used again"

  expect rule_broken_by((state, _) => {
    _ = state.folders.update(anns_inbox, folder => { folder.owner = "cy" })
  }) == "a folder keeps its owner"

  expect rule_broken_by((state, message) => state.messages.put((anns_inbox, each(1, 3)), message))
    == "a new message gets a fresh number"
  expect rule_broken_by((state, _) => state.messages.remove((anns_inbox, 2)))
    == "mail goes only if it's deleted, expired or moved"
  expect rule_broken_by((state, message) => {
    state.messages.remove((anns_inbox, 2))
    for _ in 0..2 {
      _ = state.place_message(anns_inbox, message, noon) catch _ { panic("there's room") }
    }
  }) == "mail goes only if it's deleted, expired or moved"

  expect rule_broken_by((state, message) => {
    state.messages.put((anns_inbox, 2), Message { ..message, content: ContentId(9) })
  }) == "only a message's flags change"

  expect rule_broken_by((state, message) => {
    state.messages.put((anns_inbox, 2), Message { ..message, filed_at: noon - 1s })
  }) == "only a message's flags change"

  expect rule_broken_by((state, message) => {
    state.messages.put((anns_inbox, 2), Message { ..message, flags: Flags.of(:seen) })
  }) == "a change to a message raises the revision"
}

type Meddling =
  | add_mail
  | mark_mail
  | move_mail
  | create_folder
  | rename_folder
  | delete_folder
  | unsubscribe
  | use_quota
  | set_password

// The commands never do any of these to another user.
test "a change is kept only if it's made for the user whose data it edits" {
  var before = new_state()
  uid = before.add_mail("mail")
  before.create_folder("ann", "Old")
  old_folder = before.find_folder("ann", "Old") else panic("it was just created")
  writable =
    Selection(before, "ann", anns_inbox, is_read_only: false).writable() else panic("it's writable")

  var after = copy before
  meddling = each(Meddling.all)
  match meddling {
    :add_mail => _ = after.add_mail("more")
    :mark_mail => after.change_flags(writable, [uid], :add(Flags.of(:seen)))
    :create_folder => after.create_folder("ann", "New")
    :move_mail => _ = after.move_messages(anns_inbox, [uid], old_folder, noon)
    :rename_folder => after.rename_folder("ann", "Old", "New", noon)
    :delete_folder => after.delete_folder(old_folder)
    :unsubscribe => after.subscribe("ann", "INBOX", false)
    :use_quota => after.charge("ann", 1, 0)
    :set_password => after.set_password("ann", "another")
  }

  expect not after.changes_only_for("bob", before)

  // Only the operator sets passwords.
  expect after.changes_only_for("ann", before) == (meddling is not :set_password)
}

fn create_anns_folders() {
  with saved_state.Store = saved_state_disk.open_in(database, "data") {
    database.change(rules.no_caller(), (state, _) => state.set_password("ann", "hash"))
    for user in ["ann", "bob"] {
      change_for(user, (state, _) => state.create_folder("ann", "by {user}")) catch error.Error(_) {
        Console.print("{user} was refused")
      }
    }

    Console.print(database.state().folders_of("ann").map(folder => folder.name).join(", "))
  }
}

test "the store saves nothing of a change that edits another user's data" with scenarios {
  with_probe(create_anns_folders, () => {
    expect run_probe() == "bob was refused\nINBOX, by ann\n"
  })
}

test "any range of a message reads back, wherever its pieces were cut" {
  var state = new_state(), text = "Subject: long\r\n\r\n"
  for number in 0..30_000 { text.add("{number} ") }
  uids = [state.add_mail("before"), state.add_mail(text), state.add_mail("after")]
  message = state.message(anns_inbox, uids[1]) else panic("it was just added")
  cut = message.facts.header_size + max_piece_size
  edges = [0, 1, 16, 17, 18, cut - 1, cut, cut + 1, text.size - 1, text.size]
  for at, start in edges {
    for end in edges[at..] {
      expect state.excerpt(message.content, ByteRange { start, end }).bytes
        == text.bytes[start..end]
    }
  }
}

// ## Trash

fn State.add_anns_folder(edit self, name: Str) -> FolderId {
  @create_folder("ann", name)
  @find_folder("ann", name) else panic("it was just created")
}

test "a message's time in Trash starts when it's copied or moved in, even from Trash" {
  var state = new_state()
  trash = state.add_anns_folder("Trash")
  uid = state.add_mail("mail")
  _ = state.copy_messages(anns_inbox, [uid], trash, noon + 1s)
  expect state.trashed_at(anns_inbox, uid) is none
  _ = state.move_messages(anns_inbox, [uid], trash, noon + 2s)
  _ = state.copy_messages(trash, [1, 2], trash, noon + 3s)
  _ = state.move_messages(trash, [4], trash, noon + 5s)
  for kept in [1, 2, 3, 5] { expect state.trashed_at(trash, kept) == noon + 1s * kept }
  expect state.trashed_at(trash, 4) is none
}

test "a message's time in Trash starts again whenever its folder becomes Trash" {
  var state = new_state()
  id = state.add_anns_folder("Trash")
  _ = state.move_messages(anns_inbox, [state.add_mail("mail")], id, noon)
  state.rename_folder("ann", "Trash", "Kept", noon + 1s)
  expect state.trashed_at(id, 1) is none
  state.rename_folder("ann", "Kept", "Trash", noon + 2s)
  _ = state.copy_messages(id, [1], id, noon + 3s)
  expect state.trashed_at(id, 1) == noon + 2s and state.trashed_at(id, 2) == noon + 3s
}

test "the time of mail that was stored without one starts when it's first served" {
  var state = new_state()
  trash = state.add_anns_folder("Trash")
  _ = state.move_messages(anns_inbox, [state.add_mail("mail")], trash, noon)
  _ = state.messages.update((trash, 1), message => { message.filed_at = none })
  expect state.trashed_at(trash, 1) is none
  for served_at in [noon + 1m, noon + 2m] { state.begin_timing(served_at) }
  expect state.trashed_at(trash, 1) == noon + 1m
}

// Prints how many whole minutes ago timing began.
fn report_timing() {
  with saved_state.Store = saved_state_disk.open_in(database, "data") {
    began = database.state().timing_began else return Console.print("never")
    Console.print("{(Clock.now() - began).seconds() / 60}")
  }
}

test "timing begins at the first serve, even if the disk is full then" with scenarios {
  with_probe(report_timing, () => {
    add_user("ann")
    expect run_command("restored").exit_code == 0
    expect run_probe() == "never\n"

    set_disk_fault(:full)
    start_server()
    wait(2m)
    set_disk_fault(:ok)
    wait(15s)
    kill()
    expect run_probe() == "2\n"
  })
}

test "mail is purged just as its time is up, which frees its quota and its bytes" {
  var state = new_state()
  state.keep_trash_for(4s)
  trash = state.add_anns_folder("Trash")
  _ = state.move_messages(anns_inbox, [state.add_mail("mail")], trash, noon)
  for early in [noon - 1h, noon, noon + 3_999ms] {
    state.purge_expired(trash, [1], early)
    expect state.expired_in(trash, early).is_empty() and state.messages.size() == 1
  }

  state.purge_expired(trash, state.expired_in(trash, noon + 4s), noon + 4s)
  state.sweep_all()
  expect state.messages.size() == 0 and state.pieces.size() == 0
  expect state.accounts.get("ann") == Account { password_hash: "hash" }
}
