// Keeps users apart. privacy.stet proves that replies depend only on what `agrees_for` compares.
part of state

pub spec fn State.owner(self, id: FolderId) -> Text? { @folders.row(id)?.owner }

// Whether the user has the same folders and messages in both, whatever other users have.
pub spec fn State.agrees_for(self, other: State, user: Str) -> Bool {
  @uid_validity.row(0) == other.uid_validity.row(0)
    and @keep_trash.row(0) == other.keep_trash.row(0)
    and @timing_began == other.timing_began
    and (every id: FolderId {
      (@owner(id) != user and other.owner(id) != user) or @folders.row(id) == other.folders.row(id)
    })
    and every key: MessageKey {
      @owner(key.0) != user or @messages.row(key) == other.messages.row(key)
    }
}

// A connection makes every change through this, which saves nothing if another user's data would
// change.
pub inline fn change_for<T: Copy + Owned, E: Copy + Owned>(
  user: Str,
  change: saved_state.Edit<State, T, E>,
) -> T {
  database.change(rules.no_caller(), (state, tx) => {
    before = copy state
    outcome = change(edit state, edit tx)
    tx.guard_rule("a user changes only what's theirs", state.changes_only_for(user, before))
    outcome
  })
}

// It needn't look at the messages, since a change to one raises its folder's revision.
fn State.changes_only_for(self, user: Str, before: State) -> Bool {
  claim if result and @follows(before) and @is_draft_of(before) {
    every other: Text { other == user or @agrees_for(before, other) }
  }

  @uid_validity.all_changes(before.uid_validity, (_, _, _) => false)
    and @keep_trash.get(0) == before.keep_trash.get(0)
    and @timing_began == before.timing_began
    and @folders.all_changes(before.folders, (_, earlier, later) => {
      (earlier is none or earlier?.owner == user) and (later is none or later?.owner == user)
    })
    and @accounts.all_changes(before.accounts, (name, earlier, later) => {
      name == user and later?.password_hash == earlier?.password_hash
    })
}

// Whether both are from the same change, as they are in `change_for`.
spec fn State.is_draft_of(self, before: State) -> Bool {
  @folders.has_same_origin(before.folders) and @uid_validity.has_same_origin(before.uid_validity)
}
