test "only INBOX ignores case" {
  expect canonical("inBox") == "INBOX" and canonical("inbox/Old") == "INBOX/Old"
  expect canonical("inboxes") == "inboxes" and canonical("a/inbox") == "a/inbox"
}

test "a name is printable, and has no wildcard or empty level" {
  expect is_valid(each("a", "Sent Items", "a/b", "Entw&APw-rfe"))
  expect not is_valid(each("", "/a", "a//b", "a*", "100%", "a\rb", "é", "a".repeat(513)))
}

type Symbol = letter | slash | star | percent

fn spelled(symbols: [Symbol]) -> Text {
  symbols.first_items(7).map(symbol => ["a", "/", "*", "%"][Int(symbol)]).join("")
}

fn matches_by_backtracking(pattern: [u8], name: [u8]) -> Bool {
  symbol = pattern.first() else return name.is_empty()
  if symbol is not '*' | '%' {
    return name.first() == symbol and matches_by_backtracking(pattern[1..], name[1..])
  }

  matches_by_backtracking(pattern[1..], name)
    or (name.first() is some(byte)
      and (symbol == '*' or byte != '/')
      and matches_by_backtracking(pattern, name[1..]))
}

test "patterns match as they do with backtracking" (symbols: List<Symbol>) {
  pattern = spelled(symbols)
  for name in ["a", "aa", "a/a", "aa/a", "a/a/a", "b/a"] {
    expect matches(pattern, name) == matches_by_backtracking(pattern, name)
  }
}
