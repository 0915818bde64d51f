// Clients remember mail by a folder's name, its UIDVALIDITY and a permanent number. So whenever one
// of a user's folders gives up its name, those that take a name from then on get a higher
// UIDVALIDITY. Each user has their own count, so that it says nothing of what others do.
part of state

// An older copy of the data doesn't know what was given out after it was made, so it goes by the
// clock. But a user's count overtakes the clock if it rises more than once a second, so a copy
// starts this far ahead.
const head_start = 24h

// Call this before serving clients.
pub fn State.begin_numbering(edit self, now: Moment) {
  if @uid_validity.has(0) { return }

  // Mail only comes once numbering has begun, so a store that has had any is a backup.
  if @contents_added > 0 { @renew_validity(now) } else { @raise_least_validity(now) }
}

// Call this on an older copy of the data.
pub fn State.renew_validity(edit self, now: Moment) { @raise_least_validity(now + head_start) }

// Raises every folder's UIDVALIDITY, to this time in seconds or higher.
fn State.raise_least_validity(edit self, time: Moment) {
  var highest = @uid_validity.get(0) else 0
  for account in @accounts.all().values() { highest = max(highest, account.validity) }
  next = max(time.seconds(), Int(highest) + 1)
  @uid_validity.put(0, u32.of(next) else panic("the clock is past the year 2106"))
}

fn State.least_validity(self) -> u32 { @uid_validity.get(0) else panic("numbering hasn't begun") }

pub fn State.validity(self, id: FolderId) -> u32 { max(@least_validity(), @folder(id).validity) }

// Call this before any of the user's folders gives up its name.
fn State.raise_validity(edit self, user: Str) {
  var account = @account(user)
  latest = max(@least_validity(), account.validity)
  account.validity = latest.checked_add(1) else fail No.out_of_validity
  @accounts.put(user, account)
}
