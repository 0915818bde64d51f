// The stored data, and the rules that every change to it has to follow.
import server/saved_state
import server/store

const name_chars = ascii_set("abcdefghijklmnopqrstuvwxyz0123456789._-@")

pub type UserName = Text
  where 1 <= it.size <= 255 and it.bytes.all(byte => name_chars.has(byte)),
    "a user's name has up to 255 of a-z, 0-9, and . _ - @"

data Account { password_hash: Text }

pub type State { accounts: store.Table<Text, Account> = store.Table() }

pub State is store.Tables

pub const database = saved_state.Database<State>.new()

pub State is saved_state.Stored {
  // This runs after every change, and nothing is saved if a rule is broken.
  fn rules(_before: State, _after: State, edit _tx: saved_state.Tx) {}
}

// ## Accounts

// Adds the user if they're new.
pub fn State.set_password(edit self, user: UserName, password_hash: Str) {
  @accounts.put(user, Account { password_hash })
}

pub fn State.password_hash(self, user: Str) -> Text? { @accounts.get(user)?.password_hash }
