// Proves that what a user is told doesn't depend on other users' folders or mail. Each lemma makes
// a reply from two states that agree only on what's the user's own. Nothing calls this code.
import ./command { StatusItem }
import ./folders
import ./messages { Uid }
import ./refusal { No }
import ./selection { Selection }
import ./state { FolderId, MessageKey, State }

pub proof fn same_folder_is_found(one: State, other: State, user: Str, name: Str) {
  require one.agrees_for(other, user)

  claim one.find_folder(user, name) == other.find_folder(user, name)
}

// FETCH, SEARCH, COPY and the news of a folder read its messages through these.
pub proof fn same_messages_are_read(one: State, other: State, user: Str, id: FolderId) {
  require one.agrees_for(other, user), one.owner(id) == user

  claim every uid: Uid { one.message(id, uid) == other.message(id, uid) }
  claim one.revision(id) == other.revision(id) and one.next_uid(id) == other.next_uid(id)
  claim one.list(id) == other.list(id)

  state.list_is_unique(one, id, one.list(id), other.list(id))
}

pub proof fn same_mail_is_expired(
  one: State,
  other: State,
  user: Str,
  key: MessageKey,
  now: Moment,
) {
  require one.agrees_for(other, user), one.owner(key.0) == user

  claim one.is_expired(key, now) == other.is_expired(key, now)
}

proof fn same_count(one: State, other: State, user: Str, id: FolderId) {
  require one.agrees_for(other, user), one.owner(id) == user

  claim one.messages_in(id).count() == other.messages_in(id).count()

  (rows, other_rows) = (one.messages_in(id).plan.rows, other.messages_in(id).plan.rows)
  prove every key: MessageKey { identical(rows.get(key), other_rows.get(key)) }
  prove rows == other_rows
  prove rows.size() == other_rows.size()
  prove one.messages_in(id).plan.is_exact and not one.messages_in(id).plan.is_limited
  prove other.messages_in(id).plan.is_exact and not other.messages_in(id).plan.is_limited
  prove one.messages_in(id).count() == min(rows.size(), 1 << 50)
}

pub proof fn same_folders_are_listed(
  one: State,
  other: State,
  user: Str,
  pattern: Str,
  only_subscribed: Bool,
) {
  require one.agrees_for(other, user)

  // That none is listed twice is only tested, so the lists aren't proved to be equal.
  claim every folder in one.folders_of(user) { other.folders_of(user).has(folder) }
  claim every folder in other.folders_of(user) { one.folders_of(user).has(folder) }
  claim if one.folders_of(user) == other.folders_of(user) {
    folders.list(one, user, pattern, only_subscribed)
      == folders.list(other, user, pattern, only_subscribed)
  }
}

type Outcome = replied(Text) | refused(No)

fn status_outcome(state: State, user: Str, name: Str, items: [StatusItem]) -> Outcome {
  :replied(folders.status(state, user, name, items) catch refusal { return :refused(refusal) })
}

pub proof fn same_status_is_given(
  one: State,
  other: State,
  user: Str,
  name: Str,
  items: [StatusItem],
) {
  require one.agrees_for(other, user)

  claim if status_outcome(one, user, name, items) returns first
      and status_outcome(other, user, name, items) returns second {
    first == second
  }

  same_folder_is_found(one, other, user, name)
  if one.find_folder(user, name) is some(id) {
    same_messages_are_read(one, other, user, id)
    same_count(one, other, user, id)
  }
}

fn description(state: State, user: Str, id: FolderId, is_read_only: Bool) -> Text {
  proved require state.owner(id) == user

  Selection(state, user, id, is_read_only).description(state)
}

pub proof fn same_folder_is_opened(
  one: State,
  other: State,
  user: Str,
  id: FolderId,
  is_read_only: Bool,
) {
  require one.agrees_for(other, user), one.owner(id) == user

  claim if description(one, user, id, is_read_only) returns first
      and description(other, user, id, is_read_only) returns second {
    first == second
  }

  same_messages_are_read(one, other, user, id)
}
