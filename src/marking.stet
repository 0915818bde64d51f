// Changes flags in the open folder, for STORE and for a FETCH that marks mail seen.
import ./flags { FlagChange, Flags }
import ./messages { Uid }
import ./refusal { No }
import ./selection { Selection, Targets, Writable }
import ./state { batch_size, change_for, State }

pub fn set_flags(edit selection: Selection, targets: Targets, change: FlagChange, is_silent: Bool) {
  // **Positions.** STORE makes its change to just the messages that the client means.
  claim before State.change_flags(_, writable, changed, made) {
    writable.folder == old selection.folder
      and made == change
      and every uid in changed { (old selection).means(targets, uid) }
  }

  claim if succeeds {
    every uid: Uid { not (old selection).means(targets, uid) or was_saved(uid) }
  }

  writable = selection.writable() else fail No.read_only
  indexes = selection.indexes_of(targets)
  uids = selection.uids_at(indexes)
  prove every uid: Uid { not selection.means(targets, uid) or uids.has(uid) }
  for batch in uids.chunks(batch_size) {
    invariant every uid in uids {
      was_saved(uid) or any later in _rest.remaining() { later.has(uid) }
    }

    save_flags(writable, batch, change)
  }

  // The client then makes the change itself, and only needs to hear of other clients' changes.
  if is_silent {
    for index in indexes {
      selection.record_flags(index, selection.picture[index].flags.after(change))
    }
  }
}

spec fn was_saved(uid: Uid) -> Bool {
  any save_flags(_, uids, _) returned _ { uids.has(uid) }
}

fn save_flags(writable: Writable, uids: [Uid], change: FlagChange) {
  claim if succeeds {
    any State.change_flags(_, _, changed, _) returned _ { changed == uids }
  }

  change_for(writable.user, (state, tx) => {
    tx.allow_when_full()  // Making room begins with marking mail deleted.
    state.change_flags(writable, uids, change)
  })
}

pub const add_seen = FlagChange.add(Flags.of(:seen))

// Returns whether it did. Mail can still be read while the disk is full, and then stays unseen.
pub fn mark_seen(selection: Selection, uid: Uid) -> Bool {
  writable = selection.writable() else return false
  save_flags(writable, [uid], add_seen) catch e {
    if not e.had_no_effect() { fail e }
    Log.line("can't mark a message seen: {e}")
    return false
  }

  true
}
