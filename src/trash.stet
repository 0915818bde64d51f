// How long mail has been in Trash, and purging it once its time is up.
part of state

// Call this before serving clients. It starts the time of mail that has no `filed_at`.
pub fn State.begin_timing(edit self, now: Moment) {
  if @timing_began is none { @timing_began = now }
}

// Call this before serving clients, if Trash is to be emptied.
pub fn State.keep_trash_for(edit self, time: Duration) { @keep_trash.put(0, time) }

// When the message's time in Trash began. It's none if it isn't in Trash, or has no time yet.
fn State.trashed_at(self, id: FolderId, uid: Uid) -> Moment? {
  folder = try @folders.get(id)
  if folder.name != folder_names.trash { return none }
  message = try @messages.get((id, uid))
  filed_at = try (message.filed_at else @timing_began)
  max(filed_at, folder.renamed_at else filed_at)
}

fn State.has_expired(self, id: FolderId, uid: Uid, now: Moment) -> Bool {
  claim result == @is_expired((id, uid), now)

  @keep_trash.get(0) is some(time) and @trashed_at(id, uid) is some(start) and now - start >= time
}

pub fn State.expired_in(self, id: FolderId, now: Moment) -> List<Uid> {
  claim every uid: Uid { result.has(uid) == @is_expired((id, uid), now) }

  if not @keep_trash.has(0) { return [] }
  @list(id).map(entry => entry.uid).filter(uid => @has_expired(id, uid, now))
}

// Removes those of the messages that are still in Trash, and have expired. Marking them deleted is
// part of the same step, so the mark is never saved, and can't follow a message that's rescued.
pub fn State.purge_expired(edit self, id: FolderId, uids: [Uid], now: Moment) {
  claim if succeeds {
    every key: MessageKey {
      goes = key.0 == id and uids.has(key.1) and (old self).is_expired(key, now)
      @messages.row(key) == if goes { none } else { (old self).messages.row(key) }
    }
  }

  for at, uid in uids {
    invariant @folders_follow(old self) and @shows_changes_from(old self)
    invariant every key: MessageKey {
      goes = key.0 == id and uids[..at].has(key.1) and (old self).is_expired(key, now)
      @messages.row(key) == if goes { none } else { (old self).messages.row(key) }
    }

    message = @message(id, uid) else continue
    if @has_expired(id, uid, now) { @remove_message(id, uid, message) }
  }
}

// ## For proofs

// Whether the option is given, the message is in Trash, and TIME has passed both since it came into
// that folder and since the folder got its name. It's kept apart from `has_expired`, which it
// checks.
pub spec fn State.is_expired(self, key: MessageKey, now: Moment) -> Bool {
  @keep_trash.row(0) is some(time)
    and @folders.row(key.0) is some(folder)
    and folder.name == "Trash"
    and @messages.row(key) is some(message)
    and (message.filed_at else @timing_began) is some(filed_at)
    and now - filed_at >= time
    and if folder.renamed_at is some(renamed_at) { now - renamed_at >= time }
}

spec fn State.is_in_trash(self, key: MessageKey) -> Bool {
  @messages.row(key) is not none and @folders.row(key.0)?.name == "Trash"
}

// Whether the message's time counts from `start`, or from later.
spec fn State.is_timed_from(self, key: MessageKey, start: Moment) -> Bool {
  (@messages.row(key)?.filed_at is some(filed_at) and filed_at >= start)
    or (@folders.row(key.0)?.renamed_at is some(renamed_at) and renamed_at >= start)
}

// `State.rules` proves this of each change. However a message comes into Trash, it's timed from
// then, and while it stays there, no later change makes it older.
spec fn State.times_trash_after(self, before: State, now: Moment) -> Bool {
  every key: MessageKey {
    every start: Moment {
      if @is_in_trash(key)
          and start <= now
          and (not before.is_in_trash(key) or before.is_timed_from(key, start)) {
        @is_timed_from(key, start)
      }
    }
  }
}

// **Trash.** So no message expires until it has been in Trash for all of TIME.
pub proof fn mail_gets_its_time(state: State, key: MessageKey, came_at: Moment, now: Moment) {
  require state.is_timed_from(key, came_at)

  claim if state.is_expired(key, now) {
    state.is_in_trash(key) and state.keep_trash.row(0) is some(time) and now - came_at >= time
  }
}
