// Clients remember mail by a folder's name, its UIDVALIDITY and a permanent number. So whenever one
// of a user's folders gives up its name, those that take a name from then on get a higher
// UIDVALIDITY. Each user has their own count, so that it says nothing of what others do.
part of state

// An older copy of the data doesn't know what was given out after it was made, so it goes by the
// clock. But a user's count overtakes the clock if it rises more than once a second, so a copy
// starts this far ahead.
const head_start = 24h

// Call this before serving clients.
pub fn State.begin_numbering(edit self, now: Moment) {
  if @uid_validity.has(0) { return }

  // Mail only comes once numbering has begun, so a store that has had any is a backup.
  if @contents_added > 0 { @renew_validity(now) } else { @raise_least_validity(now) }
}

// Call this on an older copy of the data.
pub fn State.renew_validity(edit self, now: Moment) {
  claim if (old self).has_valid_names() {
    every id: FolderId { @validity_of(id) > (old self).validity_of(id) }
  }

  @raise_least_validity(now + head_start)
}

// Raises every folder's UIDVALIDITY, to this time in seconds or higher.
fn State.raise_least_validity(edit self, time: Moment) {
  claim every user: Text { @least_validity_or_zero() > (old self).next_validity(user) }

  var highest = @uid_validity.get(0) else 0
  for row in @accounts.all() {
    invariant highest >= @least_validity_or_zero()

    highest = max(highest, row.value().validity)
  }

  next = max(time.seconds(), Int(highest) + 1)
  @uid_validity.put(0, u32.of(next) else panic("the clock is past the year 2106"))
}

fn State.least_validity(self) -> u32 { @uid_validity.get(0) else panic("numbering hasn't begun") }

pub fn State.validity(self, id: FolderId) -> u32 {
  claim result == @validity_of(id)

  max(@least_validity(), @folder(id).validity)
}

// Call this before any of the user's folders gives up its name.
fn State.raise_validity(edit self, user: Str) {
  var account = @account(user)
  latest = max(@least_validity(), account.validity)
  account.validity = latest.checked_add(1) else fail No.out_of_validity
  @accounts.put(user, account)
}

// ## For proofs

// It's zero until numbering begins.
spec fn State.least_validity_or_zero(self) -> Int { @uid_validity.row(0) else 0 }

spec fn State.validity_of(self, id: FolderId) -> Int {
  max(@least_validity_or_zero(), Int(@folders.row(id)?.validity else 0))
}

// What a folder would get if the user created one now.
spec fn State.next_validity(self, user: Str) -> Int {
  max(@least_validity_or_zero(), Int(@accounts.row(user)?.validity else 0))
}

// No folder is ahead of its owner's count.
pub spec fn State.has_valid_names(self) -> Bool {
  every id: FolderId {
    if @folders.row(id) is some(folder) { @validity_of(id) <= @next_validity(folder.owner) }
  }
}

// Like `follows`, for names. A name that's given up raises its user's count, and a folder that
// takes a name that was in use is above the count as it was then.
pub spec fn State.names_follow(self, earlier: State) -> Bool {
  (every user: Text { @next_validity(user) >= earlier.next_validity(user) })
    and (every id: FolderId {
      if earlier.folders.row(id) is some(was) and not @keeps_name(earlier, id) {
        @next_validity(was.owner) > earlier.next_validity(was.owner)
      }
    })
    and every id: FolderId {
      if @folders.row(id) is some(now) and not @keeps_name(earlier, id) {
        @validity_of(id) > earlier.next_validity(now.owner)
          or (@validity_of(id) == earlier.next_validity(now.owner)
            and earlier.lacks_name(now.owner, now.name))
      }
    }
}

spec fn State.keeps_name(self, earlier: State, id: FolderId) -> Bool {
  earlier.folders.row(id) is some(was)
    and @folders.row(id) is some(now)
    and now.owner == was.owner
    and now.name == was.name
    and @validity_of(id) >= earlier.validity_of(id)
}
