fn unread(uids: [Uid]) -> List<Entry> { uids.map(uid => Entry { uid, flags: Flags {} }) }

fn lines_between(known: [Entry], current: [Entry]) -> List<Text> {
  between(known, current).map(notice => notice.line().trim_suffix("\r\n"))
}

test "positions shift with each purge, as in RFC 3501's example" {
  expect lines_between(unread([1, 2, 3, 4, 5, 6, 7, 8, 9, 10, 11]), unread([1, 2, 5, 6, 8, 9, 10]))
    == ["* 3 EXPUNGE", "* 3 EXPUNGE", "* 5 EXPUNGE", "* 8 EXPUNGE"]
}

test "a change of flags names the position after the purges before it" {
  current = [Entry { uid: 7, flags: Flags.of(:seen) }, Entry { uid: 12, flags: Flags {} }]
  expect lines_between(unread([4, 7, 9]), current)
    == ["* 1 EXPUNGE", `* 1 FETCH (UID 7 FLAGS (\Seen))`, "* 2 EXPUNGE", "* 2 EXISTS"]
}

test "new mail is announced even when the count stays the same" {
  expect lines_between(unread([1]), unread([2])) == ["* 1 EXPUNGE", "* 1 EXISTS"]
  expect lines_between(unread([1, 2]), unread([1, 2])).is_empty()
  expect lines_between([], []).is_empty()
}
