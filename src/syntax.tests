fn astring_of(text: Str) -> Text {
  var reader = Reader(text)
  value = reader.astring()
  reader.end()
  value.utf8_lossy()
}

test "a string is a plain word, or is quoted" {
  expect astring_of("a]b") == "a]b"
  expect astring_of(`""`) == ""
  expect astring_of(`"a \"b\" \\ é"`) == `a "b" \ é`
  expect astring_of(each("", "a b", "a(", `"open`, `"a\`, `"\n"`, "\"a\rb\"")) fails Bad { .. }
}
