// How long mail has been in Trash.
part of state

// Call this before serving clients. It starts the time of mail that has no `filed_at`.
pub fn State.begin_timing(edit self, now: Moment) {
  if @timing_began is none { @timing_began = now }
}

// When the message's time in Trash began. It's none if it isn't in Trash, or has no time yet.
fn State.trashed_at(self, id: FolderId, uid: Uid) -> Moment? {
  folder = try @folders.get(id)
  if folder.name != folder_names.trash { return none }
  message = try @message(id, uid)
  filed_at = try (message.filed_at else @timing_began)
  max(filed_at, folder.renamed_at else filed_at)
}
