// The stored data, and the rules that every change to it has to follow.
part contents, filing, history, owners, trash, validity

import server/rules
import server/saved_state
import server/store
import ./folder_names
import ./flags { FlagChange, Flags }
import ./messages { ContentId, Facts, Message, Uid }
import ./notices { Entry }
import ./refusal { No }
import ./sections { ByteRange, Excerpt }
import ./selection { Writable }

// Each user's quotas.
const max_folders = 2_000
const max_messages = 500_000
const max_bytes = 50 << 30

const name_chars = ascii_set("abcdefghijklmnopqrstuvwxyz0123456789._-@")

pub type UserName = Text
  where 1 <= it.size <= 255 and it.bytes.all(byte => name_chars.has(byte)),
    "a user's name has up to 255 of a-z, 0-9, and . _ - @"

data Account {
  password_hash: Text,
  message_count: Int = 0,
  byte_count: Int = 0,
  validity: u32 = 0,  // for the next folder that takes a name (validity.stet)
}

// Folders are numbered from 1, across all users. A deleted folder's id is never used again.
pub type FolderId = distinct Int

pub data Folder {
  owner: Text,
  name: Text,
  is_subscribed: Bool = true,
  next_uid: Uid = 1,
  revision: Int = 0,  // This rises whenever the folder's messages change.
  validity: u32 = 0,  // its account's, from when it took its name
  renamed_at: Moment? = none,
}

data FolderIndexes { name: store.Index<(Text, Text)> }

FolderIndexes is store.Indexes<FolderId, Folder> {
  fn add_keys(edit self, _id: FolderId, folder: Folder) {
    @name.add_unique((folder.owner, folder.name))
  }
}

pub type MessageKey = (FolderId, Uid)

data MessageIndexes { content: store.Index<ContentId> }

MessageIndexes is store.Indexes<MessageKey, Message> {
  fn add_keys(edit self, _key: MessageKey, message: Message) { @content.add(message.content) }
}

data Piece { bytes: List<u8> }

pub type State {
  accounts: store.Table<Text, Account> = store.Table(),
  folders: store.Table<FolderId, Folder, store.InMemory, FolderIndexes> = store.Table(),
  highest_deleted_folder: Int = 0,
  messages: store.Table<MessageKey, Message, store.InMemory, MessageIndexes> = store.Table(),
  timing_began: Moment? = none,  // This stands in for a message's `filed_at` if it has none.

  // Each piece is under the offset at which it ends.
  pieces: store.Table<(ContentId, Int), Piece, store.OnDisk> = store.Table(),
  contents_added: Int = 0,

  // The contents of purged and deleted mail, with their sizes, until `sweep` has dealt with them.
  discarded: store.Table<ContentId, Int> = store.Table(),

  // This has one row, the least UIDVALIDITY of any folder. A backup would give out numbers for a
  // second time, so it needs a new one, which tells clients to forget those that they know. The
  // store drops the row from its own backups, but can't recognize a plain copy of its folder.
  uid_validity: store.Table<Int, u32> = store.Table(clear_in_copies: true),

  // With `--keep-trash`, this has one row, its TIME. It's here so that the rules can see it.
  keep_trash: store.Table<Int, Duration, store.Unsaved> = store.Table(),
}

pub State is store.Tables

pub const database = saved_state.Database<State>.new()

// A long job works on this many messages at a time, since other writers wait for a change, and a
// read keeps an old version of the state alive.
pub const batch_size = 2_000

pub fn State.new() -> State { State {} }

// ## Rules

pub State is saved_state.Stored {
  // This runs after every change, and nothing is saved if a rule is broken.
  fn rules(before: State, after: State, edit tx: saved_state.Tx) {
    keep(edit tx, "a deleted folder's id is never used again", ids_are_fresh(before, after))
    keep(edit tx, "a folder's next number never falls", numbers_rise(before, after))
    keep(edit tx, "a folder keeps its owner", owners_stay(before, after))
    keep(edit tx, "a new message gets a fresh number", numbers_are_fresh(before, after))
    keep(edit tx, "only a message's flags change", only_flags_change(before, after))

    // These two are only checked, since they count a message's copies in every folder, and no proof
    // here follows those counts. `accounts_for_mail_of` is the first in a form that's proved.
    tx.guard_rule(
      "mail goes only if it's deleted, expired or moved",
      after.keeps_copies_of(before, tx.now),
    )

    tx.guard_rule(
      "a message's bytes stay as they are until its last copy goes",
      bytes_stay(before, after),
    )

    // A session only looks for news when the revision has moved.
    keep(edit tx, "a change to a message raises the revision", changes_show(before, after))

    // These never run, and are proved of every change.
    if not tx.skips_proof {
      proved require after.follows(before)
      proved require after.names_follow(before)
      proved require if before.has_valid_names() { after.has_valid_names() }
      proved require after.accounts_for_mail_of(before, tx.now)
      proved require if before.is_valid() { after.is_valid() }
      proved require if before.is_valid() { after.times_trash_after(before, tx.now) }
    }
  }
}

// Checks a rule as a change ends, and has it proved that no change could break it.
inline fn keep(edit tx: saved_state.Tx, name: Literal, holds: Bool) {
  kept = tx.keeps_rule(name, holds)
  proved require kept
}

fn ids_are_fresh(before: State, after: State) -> Bool {
  after.highest_deleted_folder >= before.highest_deleted_folder
    and after.folders.all_changes(before.folders, (id, _, later) => {
      not before.is_deleted_folder(id) and (later is not none or after.is_deleted_folder(id))
    })
}

fn numbers_rise(before: State, after: State) -> Bool {
  after.folders.all_changes(before.folders, (id, _, _) => after.next_uid(id) >= before.next_uid(id))
}

fn owners_stay(before: State, after: State) -> Bool {
  after.folders.all_changes(before.folders, (_, earlier, later) => {
    was = earlier else return true
    later is none or later?.owner == was.owner
  })
}

fn numbers_are_fresh(before: State, after: State) -> Bool {
  after.messages.all_changes(before.messages, ((id, uid), earlier, _) => {
    earlier is not none or before.next_uid(id) <= uid < after.next_uid(id)
  })
}

fn only_flags_change(before: State, after: State) -> Bool {
  after.messages.all_changes(before.messages, (_, earlier, later) => {
    was = earlier else return true
    now = later else return true
    now.content == was.content and now.facts == was.facts and now.filed_at == was.filed_at
  })
}

fn bytes_stay(before: State, after: State) -> Bool {
  after.pieces.all_changes(before.pieces, ((content, _), earlier, _) => {
    not if earlier is none { before.is_in_use(content) } else { after.is_in_use(content) }
  })
}

fn changes_show(before: State, after: State) -> Bool {
  after.messages.all_changes(before.messages, ((id, _), _, _) => {
    after.revision(id) > before.revision(id)
  })
}

// Whether each message that was there still is, or had been marked deleted, or had had its time in
// Trash, or went with its folder, or has arrived somewhere else just as it was.
spec fn State.accounts_for_mail_of(self, before: State, now: Moment) -> Bool {
  every key: MessageKey {
    if before.messages.row(key) is some(was) and @messages.row(key) is none {
      was.flags.has(:deleted)
        or before.is_expired(key, now)
        or @is_deleted_folder(key.0)
        or any place: MessageKey {
          before.messages.row(place) is none
            and @messages.row(place) == Message { ..was, filed_at: now }
        }
    }
  }
}

// ## Accounts

// Adds the user if they're new.
pub fn State.set_password(edit self, user: UserName, password_hash: Str) {
  if @accounts.update(user, account => { account.password_hash = password_hash }) { return }
  @accounts.insert(user, Account { password_hash })
  @add_folder_if_new(user, folder_names.inbox)
}

pub fn State.password_hash(self, user: Str) -> Text? { @accounts.get(user)?.password_hash }

fn State.account(self, user: Str) -> Account {
  @accounts.get(user) else panic("every folder's owner has an account")
}

// Both amounts are negative for mail that's removed.
fn State.charge(edit self, user: Str, message_count: Int, byte_count: Int) {
  var account = @account(user)
  account.message_count += message_count
  account.byte_count += byte_count
  is_over_quota = account.message_count > max_messages or account.byte_count > max_bytes
  if is_over_quota and message_count > 0 { fail No.over_quota }
  @accounts.put(user, account)
}

// ## Folders

fn State.folder(self, id: FolderId) -> Folder {
  @folders.get(id) else panic("the folder was found, or has mail, in this version")
}

pub fn State.is_deleted_folder(self, id: FolderId) -> Bool {
  Int(id) <= @highest_deleted_folder and not @folders.has(id)
}

// Neither of these ever falls. A folder that hasn't been created yet counts as a new one, and one
// that has been deleted has no numbers left to give, and no changes to come.
pub fn State.next_uid(self, id: FolderId) -> Uid {
  @folders.get(id)?.next_uid else if @is_deleted_folder(id) { (1 << 32) - 1 } else { 1 }
}

pub fn State.revision(self, id: FolderId) -> Int {
  @folders.get(id)?.revision else if @is_deleted_folder(id) { Int.max_value() } else { 0 }
}

// A client can only reach a folder through this, which looks among its own user's.
pub fn State.find_folder(self, user: Str, name: Str) -> FolderId? {
  claim if result is some(id) { @owner(id) == user and @folders.row(id)?.name == name }
  claim if result is none {
    every id: FolderId { not (@owner(id) == user and @folders.row(id)?.name == name) }
  }

  (id, _) = try @folders.find(it => it.name, (user, name))
  id
}

pub fn State.folders_of(self, user: Str) -> List<Folder> {
  // They're just the user's own, in the order of their names.
  claim every folder in result {
    folder.owner == user and any id: FolderId { @folders.row(id) == folder }
  }

  claim every id: FolderId {
    if @folders.row(id) is some(folder) and folder.owner == user { result.has(folder) }
  }

  claim every i in 1..result.size { result[i - 1].name <= result[i].name }

  @folders.all_by(it => it.name).under(user).values()
}

// Also creates any of its parents that are missing.
pub fn State.create_folder(edit self, user: Str, name: Str) {
  claim @keeps_mail_of(old self)
  claim @only_adds_folders_to(old self, user)

  if not folder_names.is_valid(name) { fail No.bad_folder_name }
  if @find_folder(user, name) is not none { fail No.folder_exists }
  @add_missing_levels(user, name)
}

// Whether any folders that differ are new ones of the user's, with ids and names that were free.
spec fn State.only_adds_folders_to(self, before: State, user: Str) -> Bool {
  every id: FolderId {
    @folders.row(id) == before.folders.row(id)
      or (before.folders.row(id) is none
        and Int(id) > before.highest_deleted_folder
        and @folders.row(id) is some(new)
        and new.owner == user
        and new.next_uid == 1
        and new.revision == 0
        and before.accounts.row(user)?.validity == new.validity
        and before.lacks_name(user, new.name))
  }
}

spec fn State.has_name(self, id: FolderId, user: Str, name: Str) -> Bool {
  @owner(id) == user and @folders.row(id)?.name == name
}

spec fn State.lacks_name(self, user: Str, name: Str) -> Bool {
  every id: FolderId { not @has_name(id, user, name) }
}

fn State.add_missing_levels(edit self, user: Str, name: Str) {
  claim @only_adds_folders_to(old self, user)

  for level in folder_names.with_parents(name) {
    invariant @only_adds_folders_to(old self, user)

    @add_folder_if_new(user, level)
  }

  if @folders.all_by(it => it.name).under(user).count() > max_folders { fail No.over_quota }
}

fn State.add_folder_if_new(edit self, user: Str, name: Str) {
  if @find_folder(user, name) is not none { return }
  folder = Folder { owner: user, name, validity: @account(user).validity }
  highest = Int(@folders.all().reversed().limit(1).keys().first() else FolderId(0))
  @folders.insert(FolderId(max(highest, @highest_deleted_folder) + 1), folder)
}

pub fn State.subscribe(edit self, user: Str, name: Str, is_subscribed: Bool) {
  claim @keeps_mail_of(old self)

  id = @find_folder(user, name) else {
    if is_subscribed { fail No.no_such_folder }
    return  // Clients unsubscribe from a name after they've renamed or deleted it.
  }

  _ = @folders.update(id, folder => { folder.is_subscribed = is_subscribed })
}

// ## Messages

pub fn State.message(self, id: FolderId, uid: Uid) -> Message? { @messages.get((id, uid)) }

pub fn State.messages_in(self, id: FolderId) -> store.Iter<MessageKey, Message> {
  @messages.all().under(id)
}

// Whether these are the numbers of all the folder's messages, in order.
pub spec fn State.has_numbers(self, id: FolderId, entries: [Entry]) -> Bool {
  notices.is_ascending(entries)
    and (every entry in entries { @messages.row((id, entry.uid)) is not none })
    and every uid: Uid {
      @messages.row((id, uid)) is none or any entry in entries { entry.uid == uid }
    }
}

// Whether they are, and each has its message's flags too.
pub spec fn State.has_list(self, id: FolderId, entries: [Entry]) -> Bool {
  @has_numbers(id, entries)
    and every entry in entries { @messages.row((id, entry.uid))?.flags == entry.flags }
}

pub fn State.list(self, id: FolderId) -> List<Entry> {
  claim @has_list(id, result)

  var entries = List<Entry>()
  for row in @messages_in(id) {
    invariant notices.is_ascending(entries)
    invariant every entry in entries { @messages.row((id, entry.uid))?.flags == entry.flags }
    invariant every key: MessageKey {
      if _rest.rows_left().get(key) is not none {
        key.0 == id and every entry in entries { entry.uid < key.1 }
      }
    }

    invariant every uid: Uid {
      @messages.row((id, uid)) is none
        or _rest.rows_left().get((id, uid)) is not none
        or any entry in entries { entry.uid == uid }
    }

    entries.push(Entry { uid: row.key().1, flags: row.value().flags })
  }

  entries
}

pub fn State.append(
  edit self,
  id: FolderId,
  bytes: [u8],
  facts: Facts,
  flags: Flags,
  now: Moment,
) -> Uid {
  require bytes.size == facts.size
  claim @keeps_mail_of(old self)
  claim if succeeds and (old self).is_valid() {
    @messages.row((id, result)) is some(message)
      and message.flags == flags
      and message.facts == facts
      and @holds(message.content, bytes)
  }

  content = @add_content(bytes, facts.header_size)
  @add_message(id, Message { flags, content, facts }, now)
}

// Returns each message's number and its copy's. Messages that have been purged are passed over.
pub fn State.copy_messages(
  edit self,
  from: FolderId,
  uids: [Uid],
  to: FolderId,
  now: Moment,
) -> List<(Uid, Uid)> {
  claim @keeps_mail_of(old self)

  var pairs = List<(Uid, Uid)>()
  for uid in uids {
    invariant @folders_follow(old self) and @shows_changes_from(old self)
    invariant @only_adds_mail_to(old self, now)

    message = @message(from, uid) else continue
    pairs.push((uid, @add_message(to, message, now)))
  }

  pairs
}

fn State.add_message(edit self, id: FolderId, message: Message, now: Moment) -> Uid {
  uid = @place_message(id, message, now)
  @charge(@folder(id).owner, 1, message.facts.size)
  uid
}

// Gives it the folder's next number, starts its time there, and leaves the quota alone.
fn State.place_message(edit self, id: FolderId, message: Message, now: Moment) -> Uid {
  var folder = @folder(id)
  uid = folder.next_uid
  folder.next_uid = Uid.of(uid + 1) else fail No.out_of_numbers
  folder.revision += 1
  @folders.put(id, folder)
  @messages.insert((id, uid), Message { ..message, filed_at: now })
  uid
}

// Messages that have been purged are passed over.
pub fn State.change_flags(edit self, writable: Writable, uids: [Uid], change: FlagChange) {
  // It changes the flags of just these messages.
  claim every key: MessageKey {
    was = (old self).messages.row(key)
    if key.0 == writable.folder and uids.has(key.1) and was is some(message) {
      @messages.row(key)?.flags == message.flags.after(change)
    } else {
      @messages.row(key) == was
    }
  }

  for at, uid in uids {
    invariant every key: MessageKey {
      was = (old self).messages.row(key)
      if key.0 == writable.folder and uids[..at].has(key.1) and was is some(message) {
        @messages.row(key)?.flags == message.flags.after(change)
      } else {
        @messages.row(key) == was
      }
    }

    invariant @folders_follow(old self) and @shows_changes_from(old self)
    invariant @only_changes_flags_of(old self)

    message = @message(writable.folder, uid) else continue
    flags = message.flags.after(change)
    if flags == message.flags { continue }
    @raise_revision(writable.folder)
    @messages.put((writable.folder, uid), Message { ..message, flags })
  }
}

// Removes those of the messages that are still marked deleted.
pub fn State.purge(edit self, writable: Writable, uids: [Uid]) {
  claim if succeeds {
    every key: MessageKey {
      was = (old self).messages.row(key)
      goes = key.0 == writable.folder and uids.has(key.1) and was?.flags.has(:deleted) == true
      @messages.row(key) == if goes { none } else { was }
    }
  }

  for at, uid in uids {
    invariant every key: MessageKey {
      was = (old self).messages.row(key)
      goes = key.0 == writable.folder and uids[..at].has(key.1) and was?.flags.has(:deleted) == true
      @messages.row(key) == if goes { none } else { was }
    }

    invariant @folders_follow(old self) and @shows_changes_from(old self)

    message = @message(writable.folder, uid) else continue
    if message.flags.has(:deleted) { @remove_message(writable.folder, uid, message) }
  }
}

// Frees its quota. Its bytes are left for `sweep`, since they can't be removed without being read.
fn State.remove_message(edit self, id: FolderId, uid: Uid, message: Message) {
  @raise_revision(id)
  @charge(@folder(id).owner, -1, -message.facts.size)
  @messages.remove((id, uid))
  @discarded.put(message.content, message.facts.size)
}

fn State.raise_revision(edit self, id: FolderId) {
  folder = @folder(id)
  @folders.put(id, Folder { ..folder, revision: folder.revision + 1 })
}

// ## For the proofs of changes

// Whether no folder has come, gone or been renamed, and no next number or revision has fallen.
spec fn State.folders_follow(self, before: State) -> Bool {
  every id: FolderId {
    if before.folders.row(id) is some(was) {
      @folders.row(id) is some(now)
        and now.owner == was.owner
        and now.name == was.name
        and now.validity == was.validity
        and now.renamed_at == was.renamed_at
        and now.next_uid >= was.next_uid
        and now.revision >= was.revision
    } else {
      @folders.row(id) is none
    }
  }
}

// Whether each message that differs has raised its folder's revision.
spec fn State.shows_changes_from(self, before: State) -> Bool {
  every key: MessageKey {
    @messages.row(key) == before.messages.row(key) or @revision(key.0) > before.revision(key.0)
  }
}

// Whether each message that differs is a new one, with a fresh number, that was filed `now`.
spec fn State.only_adds_mail_to(self, before: State, now: Moment) -> Bool {
  every key: MessageKey {
    @messages.row(key) == before.messages.row(key)
      or (before.messages.row(key) is none
        and @messages.row(key)?.filed_at == now
        and before.next_uid(key.0) <= key.1 < @next_uid(key.0))
  }
}

spec fn State.only_changes_flags_of(self, before: State) -> Bool {
  every key: MessageKey {
    @messages.row(key) == before.messages.row(key)
      or (before.messages.row(key) is some(was)
        and @messages.row(key) is some(now)
        and now.content == was.content
        and now.facts == was.facts
        and now.filed_at == was.filed_at)
  }
}

// Whether every message that was there is as it was. A change that claims this needs no `Writable`.
spec fn State.keeps_mail_of(self, before: State) -> Bool {
  every key: MessageKey {
    before.messages.row(key) is none or @messages.row(key) == before.messages.row(key)
  }
}
