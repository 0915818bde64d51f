test "a comment may nest and hold an escape, and counts as a space" {
  value = each("a(ö)b", "a(ö (c) d)b", `a(ö\))b`, `a(ö\()b`, `a("ö)b`)
  expect without_comments(value) == "a b" and with_plain_comments(value) == "a b"
}

test "a value that's passed on keeps plain comments, quotes, ids and whatever isn't closed" {
  (value, without) = each(
    ("a(c)b", "a b"),
    (`"a\"(ö)"`, `"a\" "`),
    ("<a(ö)@x>", "<a @x>"),
    ("a(b (ö) c", "a "),
    (`"a(ö)`, `"a `),
    ("<a(ö)", "<a "),
  )

  expect with_plain_comments(value) == value and without_comments(value) == without
}
