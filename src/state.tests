fn office() -> State {
  var state = State {}
  for user in ["ann", "bob"] { state.set_password(user, "hash") }
  state
}

test "a new password keeps the user's folders" {
  var state = office()
  inbox = state.find_folder("ann", "INBOX")
  state.set_password("ann", "another")
  expect state.find_folder("ann", "INBOX") == inbox and state.folders_of("ann").size == 1
}

test "each user has a quota of folders" {
  var state = office()
  for number in 1..max_folders { state.create_folder("ann", "{number}") }
  expect state.create_folder("ann", "last") fails No.over_quota
  state.create_folder("bob", "last")
}
