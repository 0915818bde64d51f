// What holds between an earlier and a later version of the stored data, however many changes lie
// between them. `State.rules` proves it of each change, and the lemmas here join those up.
part of state

// Whether this may be a later version of `earlier`, or the same one.
pub spec fn State.follows(self, earlier: State) -> Bool {
  (every id: FolderId {
    @next_uid(id) >= earlier.next_uid(id) and @revision(id) >= earlier.revision(id)
  })
    and every key: MessageKey {
      @messages.row(key) == earlier.messages.row(key)
        or (@revision(key.0) > earlier.revision(key.0)
          and (@messages.row(key) is none
            or @messages.row(key)?.content == earlier.messages.row(key)?.content
            or key.1 >= earlier.next_uid(key.0)))
    }
}

// No number or id that's still to be given out is in use.
pub spec fn State.is_valid(self) -> Bool {
  @has_only_used_ids()
    and every key: MessageKey { @messages.row(key) is none or key.1 < @next_uid(key.0) }
}

pub proof fn new_state_is_valid() { claim State {}.is_valid() and State {}.has_valid_names() }

pub proof fn changes_join_up(first: State, second: State, third: State) {
  claim first.follows(first)
  claim if second.follows(first) and third.follows(second) { third.follows(first) }
}

pub proof fn names_join_up(first: State, second: State, third: State) {
  claim first.names_follow(first)
  claim if second.names_follow(first) and third.names_follow(second) { third.names_follow(first) }
}

// **Names.** A name's UIDVALIDITY never falls. While it stays the same, so does the message that
// each permanent number names. `was` and `now` are the folders that have the name.
pub proof fn name_keeps_its_meaning(
  first: State,
  later: State,
  user: Str,
  name: Str,
  was: FolderId,
  now: FolderId,
) {
  require first.is_valid(), first.has_valid_names(), later.follows(first), later.names_follow(first)
  require later.has_name(now, user, name)

  // The store's unique index sees to it that no other folder had it.
  require every id: FolderId { first.has_name(id, user, name) == (id == was) }

  claim later.validity_of(now) >= first.validity_of(was)
  claim if later.validity_of(now) == first.validity_of(was) {
    now == was and every uid: Uid {
      if first.message(was, uid) is some(one) and later.message(now, uid) is some(other) {
        one.content == other.content
      }
    }
  }
}

// **Permanent numbers.** Once a message has been purged, its number never names one again.
pub proof fn purged_number_stays_unused(
  first: State,
  second: State,
  third: State,
  key: MessageKey,
) {
  require first.is_valid(), second.follows(first), third.follows(second)
  require first.message(key.0, key.1) is not none, second.message(key.0, key.1) is none

  claim third.message(key.0, key.1) is none
}

// So a picture that `has_list` describes is exactly the server's list.
pub proof fn list_is_unique(state: State, id: FolderId, one: [Entry], other: [Entry]) {
  require state.has_list(id, one), state.has_list(id, other)

  claim one == other
}
