// With `--keep-trash`, SELECT empties Trash before it opens it.
import server/store
import ./folder_names
import ./messages { Uid }
import ./state { batch_size, change_for, database, FolderId, State }

// Purges the mail whose time in Trash is up. If there's none, it makes no change, and so doesn't
// wait for other writers.
pub fn empty_trash(user: Str) {
  now = Clock.now()
  (id, uids) =
    store.read_state(database.state(), state => expired_mail(state, user, now)) else return
  for batch in uids.chunks(batch_size) {
    change_for(user, (state, tx) => {
      tx.allow_when_full()
      state.purge_expired(id, batch, tx.now)
    })
  }
}

fn expired_mail(state: State, user: Str, now: Moment) -> (FolderId, List<Uid>)? {
  id = try state.find_folder(user, folder_names.trash)
  (id, state.expired_in(id, now))
}
