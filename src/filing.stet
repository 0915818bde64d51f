// Moving mail, and renaming and deleting folders. Each is one change, so it's saved whole or not at
// all.
part of state

// Returns each message's number and its new one. Messages that have gone are passed over.
pub fn State.move_messages(
  edit self,
  from: FolderId,
  uids: [Uid],
  to: FolderId,
  now: Moment,
) -> List<(Uid, Uid)> {
  // Otherwise a message could be moved twice within one folder.
  require uids.all(uid => uid < @next_uid(from))

  // **Moving.** Each of those messages leaves, and arrives once. No other is touched.
  claim if succeeds { @has_moved(old self, from, to, result, now) }
  claim if succeeds {
    every uid: Uid {
      (any pair in result { pair.0 == uid })
        == (uids.has(uid) and (old self).messages.row((from, uid)) is not none)
    }
  }

  claim if succeeds {
    @folders_follow(old self) and @shows_moves_from(old self, from)
  }

  var pairs = List<(Uid, Uid)>()
  for at, uid in uids {
    invariant @folders_follow(old self) and @shows_moves_from(old self, from)
    invariant @has_moved(old self, from, to, pairs, now)
    invariant every pair in pairs { uids[..at].has(pair.0) and pair.1 < @next_uid(to) }
    invariant every done in uids[..at] { @messages.row((from, done)) is none }

    message = @message(from, uid) else continue
    @raise_revision(from)
    @messages.remove((from, uid))
    pairs.push((uid, @place_message(to, message, now)))
  }

  pairs
}

// Whether the only change to the mail is that each pair's message has left its number in `from`,
// and has the new one in `to`, filed `now`. No two share either number, and the new ones rise.
spec fn State.has_moved(
  self,
  before: State,
  from: FolderId,
  to: FolderId,
  pairs: [(Uid, Uid)],
  now: Moment,
) -> Bool {
  (every (uid, new_uid) in pairs {
    before.messages.row((from, uid)) is some(message)
      and @messages.row((from, uid)) is none
      and before.messages.row((to, new_uid)) is none
      and @messages.row((to, new_uid)) == Message { ..message, filed_at: now }
  })
    and (every i in 0..pairs.size {
      every j in i + 1..pairs.size { pairs[i].0 != pairs[j].0 and pairs[i].1 < pairs[j].1 }
    })
    and every key: MessageKey {
      @messages.row(key) == before.messages.row(key)
        or any pair in pairs { key == (from, pair.0) or key == (to, pair.1) }
    }
}

// Whether each message that differs has left `from` or has a fresh number, and raised a revision.
spec fn State.shows_moves_from(self, before: State, from: FolderId) -> Bool {
  every key: MessageKey {
    @messages.row(key) == before.messages.row(key)
      or (@revision(key.0) > before.revision(key.0)
        and if before.messages.row(key) is none {
          before.next_uid(key.0) <= key.1 < @next_uid(key.0)
        } else {
          @messages.row(key) is none and key.0 == from and key.1 < before.next_uid(from)
        })
  }
}

// `read_only` is a folder that has to keep its mail.
pub fn State.rename(
  edit self,
  user: Str,
  old_name: Str,
  new_name: Str,
  read_only: FolderId?,
  now: Moment,
) {
  id = @find_folder(user, old_name) else fail No.no_such_folder
  if old_name != folder_names.inbox { return @rename_folder(user, old_name, new_name, now) }

  // INBOX stays, and only its mail goes (RFC 3501, section 6.3.5).
  if id == read_only { fail No.read_only }
  @create_folder(user, new_name)
  to = @find_folder(user, new_name) else panic("it was just created")
  _ = @move_messages(id, @list(id).map(entry => entry.uid), to, now)
}

// A folder keeps its id, so its mail isn't touched, and a session that has it open carries on.
fn State.rename_folder(edit self, user: Str, old_name: Str, new_name: Str, now: Moment) {
  // **Renaming.** No message is touched, and a folder changes only its name, its UIDVALIDITY and
  // when it was renamed.
  claim identical(@messages, old @messages)
  claim if succeeds {
    every id: FolderId {
      if (old self).folders.row(id) is some(was) {
        @folders.row(id) is some(renamed) and (renamed == was or renamed.is_renamed(was, now))
      } else if @folders.row(id) is some(new) {
        Int(id) > @highest_deleted_folder and new.next_uid == 1 and new.revision == 0
      }
    }
  }

  claim if succeeds { @names_follow(old self) }
  claim if succeeds and (old self).has_valid_names() { @has_valid_names() }

  if @find_folder(user, new_name) is not none { fail No.folder_exists }
  if folder_names.is_under(new_name, old_name) { fail No.under_itself }
  @raise_validity(user)
  validity = @account(user).validity
  for id in @folders.all_by(it => it.name).under(user).keys() {
    invariant every other: FolderId {
      @folders.row(other) == (old self).folders.row(other)
        or ((old self).folders.row(other) is some(was)
          and @folders.row(other) is some(renamed)
          and renamed.is_renamed(was, now)
          and renamed.owner == user
          and renamed.validity == validity)
    }

    folder = @folder(id)
    if folder.name != old_name and not folder_names.is_under(folder.name, old_name) { continue }
    name = new_name + folder.name[old_name.size..]
    if not folder_names.is_valid(name) { fail No.bad_folder_name }
    @folders.put(id, Folder { ..folder, name, validity, renamed_at: now })
  }

  @add_missing_levels(user, new_name)
}

spec fn Folder.is_renamed(self, was: Folder, now: Moment) -> Bool {
  self == Folder { ..was, name: @name, validity: @validity, renamed_at: now }
}

// The mail's bytes are left for `sweep`, since one change couldn't hold a large folder's in memory.
pub fn State.delete_folder(edit self, id: FolderId) {
  // **Deleting.** The folder goes, with all of its mail and no other.
  claim if succeeds {
    @is_deleted_folder(id)
      and (every other: FolderId {
        other == id or @folders.row(other) == (old self).folders.row(other)
      })
      and every key: MessageKey {
        @messages.row(key) == if key.0 == id { none } else { (old self).messages.row(key) }
      }
  }

  folder = @folder(id)
  if folder.name == folder_names.inbox { fail No.inbox_stays }
  if @folders_of(folder.owner).any(other => folder_names.is_under(other.name, folder.name)) {
    fail No.has_subfolders
  }

  @raise_validity(folder.owner)
  @raise_revision(id)
  keys = @messages.keys_in(:under(id))
  var byte_count = 0
  for at, key in keys {
    invariant every other: MessageKey {
      @messages.row(other)
        == if keys[..at].has(other) { none } else { (old self).messages.row(other) }
    }

    message = @messages.get(key) else panic("it was just listed")
    @messages.remove(key)
    @discarded.put(message.content, message.facts.size)
    byte_count += message.facts.size
  }

  @charge(folder.owner, -keys.size, -byte_count)
  @folders.remove(id)
  @highest_deleted_folder = max(@highest_deleted_folder, Int(id))
}
