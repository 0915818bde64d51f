// Keeps one user's commands from changing another user's mail.
part of state

pub spec fn State.owner(self, id: FolderId) -> Text? { @folders.row(id)?.owner }

// A connection makes every change through this, which saves nothing if another user's data would
// change.
pub inline fn change_for<T: Copy + Owned, E: Copy + Owned>(
  user: Str,
  change: saved_state.Edit<State, T, E>,
) -> T {
  database.change(rules.no_caller(), (state, tx) => {
    before = copy state
    outcome = change(edit state, edit tx)
    tx.guard_rule("a user changes only what's theirs", state.changes_only_for(user, before))
    outcome
  })
}

// It needn't look at the messages, since a change to one raises its folder's revision.
fn State.changes_only_for(self, user: Str, before: State) -> Bool {
  @folders.all_changes(before.folders, (_, _, later) => later?.owner == user)
    and @accounts.all_changes(before.accounts, (name, earlier, later) => {
      name == user and later?.password_hash == earlier?.password_hash
    })
}
