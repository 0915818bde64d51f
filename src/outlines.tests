fn expect_same_bytes(message: [u8], outline: Outline, part: mime.Part) {
  expect message[outline.header.start..outline.header.end] == part.headers.raw
  expect message[outline.body.start..outline.body.end] == part.body
  for index, inner in part.parts { expect_same_bytes(message, outline.parts[index], inner) }
}

const lines = [
  "Content-Type: multipart/mixed; boundary=a",
  "Content-Type: multipart/digest; boundary=b",
  "Content-Type: message/rfc822",
  "--a",
  "--a--",
  "--b",
  "--b--",
  "",
  "To: ann",
  " folded",
  "stray",
]

test "an outline points at the bytes that the parser found" (picks: List<(u8, Bool)>) {
  var message = "{lines[0]}\r\n\r\n--a\r\n"
  for (pick, has_cr) in picks {
    message.add(lines[Int(pick) % lines.size] + if has_cr { "\r\n" } else { "\n" })
  }

  (root, _) = mime.parse(message, mime.Limits {})
  expect_same_bytes(message, Outline.of(message), root)
}
