fn astring_of(text: Str) -> Text {
  var reader = Reader(text)
  value = reader.astring()
  reader.end()
  value.utf8_lossy()
}

test "a string is a plain word, or is quoted" {
  expect astring_of("a]b") == "a]b"
  expect astring_of(`""`) == ""
  expect astring_of(`"a \"b\" \\ é"`) == `a "b" \ é`
  expect astring_of(each("", "a b", "a(", `"open`, `"a\`, `"\n"`, "\"a\rb\"")) fails Bad { .. }
}

test "a literal holds any bytes" {
  expect astring_of(each("\{4}\r\n\"\r\n)", "\{4+}\r\n\"\r\n)")) == "\"\r\n)"
  expect astring_of(each("\{4}\r\nabc", "\{1}a", "\{99999999999}\r\n")) fails Bad { .. }
}

test "only a size in braces at the end of a line announces a literal" {
  expect literal_announced_by(`a {1} {20}`) == LiteralStart { size: 20, client_waits: true }
  expect literal_announced_by(`a {0+}`) == LiteralStart { size: 0, client_waits: false }
  expect literal_announced_by(each(`{}`, `{+}`, `{-1}`, `{1} `, `1}`, `"{1}"`)) is none
}

test "any text reads back as it was written" (text: Text) {
  expect astring_of(quoted(text)) == text
}
