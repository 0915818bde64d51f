// The stored data, and the rules that every change to it has to follow.
import server/saved_state
import server/store
import ./folder_names
import ./refusal { No }

const max_folders = 2_000  // for each user

const name_chars = ascii_set("abcdefghijklmnopqrstuvwxyz0123456789._-@")

pub type UserName = Text
  where 1 <= it.size <= 255 and it.bytes.all(byte => name_chars.has(byte)),
    "a user's name has up to 255 of a-z, 0-9, and . _ - @"

data Account { password_hash: Text }

// Folders are numbered from 1, across all users, and are never removed.
pub type FolderId = distinct Int

pub data Folder { owner: Text, name: Text, is_subscribed: Bool = true }

data FolderIndexes { name: store.Index<(Text, Text)> }

FolderIndexes is store.Indexes<FolderId, Folder> {
  fn add_keys(edit self, _id: FolderId, folder: Folder) {
    @name.add_unique((folder.owner, folder.name))
  }
}

pub type State {
  accounts: store.Table<Text, Account> = store.Table(),
  folders: store.Table<FolderId, Folder, store.InMemory, FolderIndexes> = store.Table(),
}

pub State is store.Tables

pub const database = saved_state.Database<State>.new()

pub State is saved_state.Stored {
  // This runs after every change, and nothing is saved if a rule is broken.
  fn rules(_before: State, _after: State, edit _tx: saved_state.Tx) {}
}

// ## Accounts

// Adds the user if they're new.
pub fn State.set_password(edit self, user: UserName, password_hash: Str) {
  @accounts.put(user, Account { password_hash })
  @add_folder_if_new(user, folder_names.inbox)
}

pub fn State.password_hash(self, user: Str) -> Text? { @accounts.get(user)?.password_hash }

// ## Folders

// A client can only reach a folder through this, which looks among its own user's.
pub fn State.find_folder(self, user: Str, name: Str) -> FolderId? {
  (id, _) = try @folders.find(it => it.name, (user, name))
  id
}

// They're in the order of their names.
pub fn State.folders_of(self, user: Str) -> List<Folder> {
  @folders.all_by(it => it.name).under(user).values()
}

// Also creates any of its parents that are missing.
pub fn State.create_folder(edit self, user: Str, name: Str) {
  if not folder_names.is_valid(name) { fail No.bad_folder_name }
  if @find_folder(user, name) is not none { fail No.folder_exists }
  for level in folder_names.with_parents(name) { @add_folder_if_new(user, level) }
  if @folders.all_by(it => it.name).under(user).count() > max_folders { fail No.over_quota }
}

fn State.add_folder_if_new(edit self, user: Str, name: Str) {
  if @find_folder(user, name) is not none { return }
  @folders.insert(FolderId(@folders.size() + 1), Folder { owner: user, name })
}

pub fn State.subscribe(edit self, user: Str, name: Str, is_subscribed: Bool) {
  id = @find_folder(user, name) else fail No.no_such_folder
  _ = @folders.update(id, folder => { folder.is_subscribed = is_subscribed })
}
