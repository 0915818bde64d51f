// What holds between an earlier and a later version of the stored data, however many changes lie
// between them. `State.rules` proves it of each change, and the lemmas here join those up.
part of state

// Whether this may be a later version of `earlier`, or the same one.
pub spec fn State.follows(self, earlier: State) -> Bool {
  (every id: FolderId {
    @next_uid(id) >= earlier.next_uid(id) and @revision(id) >= earlier.revision(id)
  })
    and every key: MessageKey {
      @messages.row(key) == earlier.messages.row(key)
        or (@revision(key.0) > earlier.revision(key.0)
          and (earlier.messages.row(key) is not none or key.1 >= earlier.next_uid(key.0)))
    }
}

// No number or id that's still to be given out is in use.
pub spec fn State.is_valid(self) -> Bool {
  @has_only_used_ids()
    and every key: MessageKey { @messages.row(key) is none or key.1 < @next_uid(key.0) }
}

pub proof fn new_state_is_valid() { claim State {}.is_valid() }

pub proof fn changes_join_up(first: State, second: State, third: State) {
  claim first.follows(first)
  claim if second.follows(first) and third.follows(second) { third.follows(first) }
}

// **Permanent numbers.** Once a message has been purged, its number never names one again.
pub proof fn purged_number_stays_unused(
  first: State,
  second: State,
  third: State,
  key: MessageKey,
) {
  require first.is_valid(), second.follows(first), third.follows(second)
  require first.message(key.0, key.1) is not none, second.message(key.0, key.1) is none

  claim third.message(key.0, key.1) is none
}

// So a picture that `has_list` describes is exactly the server's list.
pub proof fn list_is_unique(state: State, id: FolderId, one: [Entry], other: [Entry]) {
  require state.has_list(id, one), state.has_list(id, other)

  claim one == other
}
