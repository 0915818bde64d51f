// Moving mail, and renaming and deleting folders. Each is one change, so it's saved whole or not at
// all.
part of state

// Returns each message's number and its new one. Messages that have gone are passed over.
pub fn State.move_messages(
  edit self,
  from: FolderId,
  uids: [Uid],
  to: FolderId,
) -> List<(Uid, Uid)> {
  // Otherwise a message could be moved twice within one folder.
  require uids.all(uid => uid < @next_uid(from))

  var pairs = List<(Uid, Uid)>()
  for uid in uids {
    message = @message(from, uid) else continue
    @raise_revision(from)
    @messages.remove((from, uid))
    pairs.push((uid, @place_message(to, message)))
  }

  pairs
}
