// Moving mail, and renaming and deleting folders. Each is one change, so it's saved whole or not at
// all.
part of state

// Returns each message's number and its new one. Messages that have gone are passed over.
pub fn State.move_messages(
  edit self,
  from: FolderId,
  uids: [Uid],
  to: FolderId,
) -> List<(Uid, Uid)> {
  // Otherwise a message could be moved twice within one folder.
  require uids.all(uid => uid < @next_uid(from))

  var pairs = List<(Uid, Uid)>()
  for uid in uids {
    message = @message(from, uid) else continue
    @raise_revision(from)
    @messages.remove((from, uid))
    pairs.push((uid, @place_message(to, message)))
  }

  pairs
}

// A folder keeps its id, so its mail isn't touched, and a session that has it open carries on.
pub fn State.rename_folder(edit self, user: Str, old_name: Str, new_name: Str) {
  claim @keeps_mail_of(old self)

  if @find_folder(user, new_name) is not none { fail No.folder_exists }
  if folder_names.is_under(new_name, old_name) { fail No.under_itself }
  @raise_validity(user)
  validity = @account(user).validity
  for id in @folders.all_by(it => it.name).under(user).keys() {
    folder = @folder(id)
    if folder.name != old_name and not folder_names.is_under(folder.name, old_name) { continue }
    name = new_name + folder.name[old_name.size..]
    if not folder_names.is_valid(name) { fail No.bad_folder_name }
    @folders.put(id, Folder { ..folder, name, validity })
  }

  @add_missing_levels(user, new_name)
}

// The mail's bytes are left for `sweep`, since one change couldn't hold a large folder's in memory.
pub fn State.delete_folder(edit self, id: FolderId) {
  folder = @folder(id)
  if folder.name == folder_names.inbox { fail No.inbox_stays }
  if @folders_of(folder.owner).any(other => folder_names.is_under(other.name, folder.name)) {
    fail No.has_subfolders
  }

  @raise_validity(folder.owner)
  @raise_revision(id)
  keys = @messages.keys_in(:under(id))
  var byte_count = 0
  for key in keys {
    message = @messages.get(key) else panic("it was just listed")
    @messages.remove(key)
    @discarded.put(message.content, message.facts.size)
    byte_count += message.facts.size
  }

  @charge(folder.owner, -keys.size, -byte_count)
  @folders.remove(id)
  @highest_deleted_folder = max(@highest_deleted_folder, Int(id))
}
