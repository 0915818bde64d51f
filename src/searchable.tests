// Which text a search finds in a message.
import codec
import ./envelopes { AddressField, fields_of_addresses, Token }
import ./flags { Flags }
import ./samples { Shape }
import ./search { inbox_of, is_found, opened, positions_found }

test "text is found in any case, however it was encoded" {
  lines = [
    "From: =?iso-8859-1?Q?J=FCrgen?= <j@example.com>",
    "Received: first",
    "Received: second",
    "Subject: two",
    " lines",
    "Content-Type: text/plain; charset=utf-8",
    "Content-Transfer-Encoding: base64",
    "",
    "U3RyYcOfZQ==",
  ]

  for text in [
    `FROM "JÜRGEN"`,
    `HEADER received second`,
    `HEADER Subject ""`,
    `SUBJECT "two lines"`,
    `BODY strasse`,
    `TEXT "straße"`,
    `TEXT "jürgen"`,
  ] {
    expect is_found(lines, text)
  }

  for text in [`TO ""`, `BODY U3Ry`, `BODY second`, `FROM second`, `KEYWORD $Junk`, `RECENT`] {
    expect not is_found(lines, text)
  }
}

test "an accent may be a character of its own" {
  lines = ["Subject: cafe\u{301}"]
  expect is_found(lines, `SUBJECT "café"`)
  expect not is_found(lines, "SUBJECT cafe")
}

test "TEXT reads a header in the message's charset, as SUBJECT does" {
  header = concat(["Content-Type: text/plain; charset=koi8-r\r\nSubject: ", [0xc4, 0xc1]])
  state = inbox_of([(header, 1, Flags {})])
  expect positions_found(state, opened(state), each("SUBJECT", "TEXT") + ` "да"`) == [1]
}

// The same word, as mail may hold it. The last is in the charset of the message.
const spellings: List<List<u8>> = [
  copy "Čaj".bytes,
  copy "C\u{30c}AJ".bytes,
  copy "c\u{30c}aj".bytes,
  [0xc8, 'a', 'j'],
]

test "every condition on text finds a word, however it's spelled on each side" {
  (stored, typed) = (each(spellings), each("čaj", "ČAJ", "c\u{30c}aj"))
  charset = if stored.utf8() is none { "iso-8859-2" } else { "utf-8" }
  content_type = "Content-Type: text/plain; charset={charset}\r\n"
  (before, keys): (Text, List<Str>) = each(
    ("{content_type}From: ", ["FROM", "HEADER From", "TEXT"]),
    ("{content_type}X-Note: first\r\nX-Note: ", ["HEADER X-Note", "TEXT"]),
    ("{content_type}\r\n", ["BODY", "TEXT"]),
    ("Content-Type: message/rfc822\r\n\r\n{content_type}Subject: ", ["BODY", "TEXT"]),
  )

  state = inbox_of([(concat([before, stored]), 1, Flags {})])
  for key in keys {
    expect positions_found(state, opened(state), "{key} \"{typed}\"") == [1]
  }
}

test "a body includes attached messages, but not other files" {
  lines = [
    "Content-Type: multipart/mixed; boundary=b",
    "",
    "--b",
    "Content-Type: image/png",
    "",
    "pixels",
    "--b",
    "Content-Type: message/rfc822",
    "",
    "Subject: inner",
    "",
    "words",
    "--b--",
  ]

  expect is_found(lines, "BODY inner BODY words NOT BODY pixels NOT SUBJECT inner")
}

test "text is found in a message that's attached in base64, or in a multipart that's damaged" {
  lines: List<Str> = each(
    [
      "Content-Type: message/rfc822",
      "Content-Transfer-Encoding: base64",
      "",
      "VG86IGN5DQoNCndvcmRz",
    ],
    ["Content-Type: multipart/mixed; boundary=absent", "", "words"],
  )
  expect is_found(lines, "BODY words")
}

test "a bounce is found by the address that failed" {
  lines = [
    "Content-Type: multipart/report; report-type=delivery-status; boundary=b",
    "",
    "--b",
    "",
    "Sorry.",
    "--b",
    "Content-Type: message/delivery-status",
    "",
    "Reporting-MTA: dns; mx.example.com",
    "",
    "Final-Recipient: rfc822; dee@example.org",
    "Status: 5.1.1",
    "--b--",
  ]

  expect is_found(lines, each("BODY dee@example.org", "TEXT 5.1.1"))
  expect not is_found(lines, "TO dee@example.org")
}

test "attached messages are searched however deeply they nest" {
  encoding = each("7bit", "quoted-printable", "x-unknown")
  header = "Content-Type: message/rfc822\r\nContent-Transfer-Encoding: {encoding}\r\n\r\n"
  expect is_found([header.repeat(5_000), "words"], "BODY words")
}

test "in mail of any shape, BODY finds each name, and each word that isn't in a file" (
  shape: Shape,
) {
  sample = samples.message_of(shape)
  keys = sample.words.map(word => "{if word.is_in_file { "NOT " } else { "" }}BODY {word.text}")
  expect is_found([sample.source()], keys.join(" "))
}

test "a field that's there but empty is found by an empty text" {
  expect is_found(["Cc:", "X-Note:"], `HEADER Cc "" HEADER X-Note "" NOT HEADER Bcc ""`)
}

test "HTML, flowed text and a file name's escapes are searched as they're written" {
  html: List<Str> = [
    "Content-Type: text/html",
    "Date: 2019-03-05T10:00:00Z",
    "",
    "caf&eacute; hel<b>lo</b>",
  ]
  flowed: List<Str> = ["Content-Type: text/plain; format=flowed; delsp=yes", "", "mee ", "ting"]
  named: List<Str> = [`Content-Disposition: inline; filename="a \(1\).pdf"`]
  (lines, hit, miss): (List<Str>, Str, Str) = each(
    (html, "BODY caf&eacute;", "BODY hello"),
    (html, "SENTON 1-Feb-2026", "SENTON 5-Mar-2019"),
    (flowed, `BODY "mee ting"`, "BODY meeting"),
    (named, `BODY "a \\(1\\).pdf"`, `BODY "a (1).pdf"`),
  )

  expect is_found(lines, hit) and not is_found(lines, miss)
}

// ## Names and addresses

test "a name or an address is found as a client shows it, and as it was written" {
  mail: List<Text> = [
    [
      `From: "Ann Lee \(Sales\)" <ann@example.com>`,
      `To: "Robert \"Bob\" Ray" <bob@example.com>`,
    ].join("\r\n"),
    ["From: <cy (c) @ example . com>", `To: John "Q" Doe <j@x>`, `Subject: a \(b\)`].join("\r\n"),
  ]

  state = inbox_of(mail.map(text => (copy text.bytes, 1, Flags {})))
  (key, text, positions): (Str, Str, List<Int>) = each(
    ("FROM", "ann lee (sales)", [1]),
    ("HEADER From", "Lee (Sales)", [1]),
    ("TEXT", "Lee (Sales)", [1]),
    ("TO", `Robert "Bob" Ray`, [1]),
    ("FROM", "<ann@example.com>", [1]),
    ("TO", "John Q Doe", [2]),
    ("TO", `John "Q" Doe`, [2]),
    ("FROM", "cy@example.com", [2]),
    ("SUBJECT", `a \(b\)`, [2]),
    ("NOT FROM", "Ann Lee (Sales)", [2]),
    ("SUBJECT", "a (b)", []),
    ("FROM", "John Q Doe", []),
  )

  expect positions_found(state, opened(state), "{key} {literal(text)}") == positions
}

test "a field is searched as a client shows it only if it's one that ENVELOPE gives" {
  lines = [
    "From: a@x",
    `From: "Bo \(Sales\)" <b@x>`,
    `Sender: "Cy \"C\" Lee" <c@x>`,
    `X-From: "Di \(x\)" <d@x>`,
  ]

  (key, text, is_there) = each(
    ("FROM", "b@x", true),
    ("FROM", `Bo \(Sales\)`, true),
    ("HEADER Sender", `Cy "C" Lee`, true),
    ("HEADER X-From", "", true),
    ("FROM", "Bo (Sales)", false),
    ("HEADER X-From", "Di (x)", false),
    ("HEADER Cc", "", false),
  )

  expect is_found(lines, "{key} {literal(text)}") == is_there
}

test "a message is found by every name and address that its ENVELOPE shows" (
  fields: List<(AddressField, List<Token>)>,
  is_in_koi8: Bool,
) {
  written = fields.map(((index, tokens)) => (fields_of_addresses[index], tokens))
  var header = written.flat_map(((name, tokens)) => envelopes.field_of(name, tokens))
  if is_in_koi8 {
    header.extend("Content-Type: text/plain; charset=koi8-r\r\n")
  }

  attached = concat(["Content-Type: message/rfc822\r\n\r\n", header])
  state = inbox_of([(header, 1, Flags {}), (attached, 1, Flags {})])
  envelope = envelopes.envelope_of(header)
  for name, addresses in envelope.addresses {
    // These show From if they name nobody.
    is_optional = name is "Sender" | "Reply-To"
    if is_optional and addresses == envelope.addresses["From"] { continue }
    for text in addresses.flat_map(address => address.shown()) {
      found_by = [("HEADER {name}", 1), (name, 1), ("TEXT", 1), ("BODY", 2)]
      for (key, position) in found_by {
        if is_optional and key == name { continue }
        expect positions_found(state, opened(state), "{key} {literal(text)}").has(position)
      }
    }
  }
}

// ## Where lines break

test "a phrase is found in a subject that's folded with a tab" {
  lines = ["Subject: Minutes of the annual general", "\tmeeting in March"]
  for key in ["SUBJECT", "HEADER Subject", "TEXT"] {
    expect is_found(lines, "{key} \"general meeting\"")
  }

  expect is_found(lines, `SUBJECT "general   meeting"`)
  expect not is_found(lines, each("SUBJECT generalmeeting", `NOT SUBJECT "general meeting"`))
}

test "a phrase is found in a body that wraps, but not across two parts or two fields" {
  header: List<Str> = ["Subject: Lunch", "To: dee@example.org"]
  wrapped = header + ["", "the annual general ", "meeting is on"]
  in_parts = header + [
    "Content-Type: multipart/mixed; boundary=b",
    "",
    "--b",
    "",
    "the annual general",
    "--b",
    "",
    "meeting is on",
    "--b--",
  ]

  expect is_found(wrapped, `BODY "general meeting"`)
  expect not is_found(in_parts, `BODY "general meeting"`)
  for lines in [wrapped, in_parts] {
    expect is_found(lines, `TEXT "Subject: Lunch"`) and not is_found(lines, `TEXT "Lunch To"`)
  }
}

// A literal can hold line breaks.
fn literal(text: Str) -> Text { "\{{text.size}}\r\n{text}" }

// No header in these tests has either mark.
table Symbol | spelling: Str | seen_as: Str {
  hash       | "#"           | "#"
  bang       | "!"           | "!"
  space      | " "           | " "
  tab        | "\t"          | " "
  cr         | "\r"          | " "
  lf         | "\n"          | " "
}

type Phrase = List<Symbol> where it.size <= 5

fn spelled(symbols: [Symbol]) -> Text { symbols.map(symbol => symbol.spelling).join("") }

// What a reader makes of them.
fn seen(symbols: [Symbol]) -> Text {
  var text = symbols.map(symbol => symbol.seen_as).join("")
  while text.contains("  ") { text = text.replace("  ", " ") }
  text
}

// Mail that holds the two texts side by side, with the conditions that should see them, and what
// those see before each text. In a whole field, that's the space after the colon.
fn places_for(first: Str, second: Str) -> List<(Text, List<Str>, List<Symbol>)> {
  words = [first, second].map(text => "=?utf-8?B?{codec.base64(text)}?=")
  fields = "To: {words[0]}\r\nTo: {words[1]}\r\n"
  names = "Content-Type: image/png; name=\"{words[0]}\"\r\n"
    + "Content-Disposition: inline; filename*=''{second.percent_encode()}\r\n"
  parts = [first, second].map(text => "--b\r\n\r\n{text}\r\n").join("")
  [
    (fields, ["TO", "HEADER To"], []),
    (fields, ["TEXT"], [:space]),
    ("Content-Type: message/rfc822\r\n\r\n{fields}", ["BODY", "TEXT"], [:space]),
    ("Content-Type: multipart/mixed; boundary=b\r\n\r\n{parts}--b--", ["BODY", "TEXT"], []),
    (names, ["BODY"], []),
  ]
}

test "every condition on text finds a phrase just where a reader sees it" (
  first: List<Symbol>,
  second: List<Symbol>,
  before: Phrase,
  after: Phrase,
) {
  stored = [first, second].map(symbols => [Symbol.bang] + symbols + [Symbol.hash])
  for typed in [[Symbol.hash] + after, before + [Symbol.hash] + after] {
    for (mail, keys, lead) in places_for(spelled(stored[0]), spelled(stored[1])) {
      is_there = stored.any(symbols => seen(lead + symbols).contains(seen(typed)))
      for key in keys {
        expect is_found([mail], "{key} {literal(spelled(typed))}") == is_there
      }
    }
  }
}

test "in mail of any shape, no match runs on from the end of a field, part or name" (shape: Shape) {
  sample = samples.message_of(shape)
  gap = each("", " ", "\n", "\r\n")
  next = each("<", "Subject", "Content-Type")
  keys = sample.words.map(word => "NOT TEXT {literal(word.text + gap + next)}")
  expect is_found([sample.source()], keys.join(" "))
}

// ## File names

// A message that has some text, and then this part.
fn with_part(part: [Str], boundary: Str = "b") -> Text {
  header = "Subject: Papers\r\nContent-Type: multipart/mixed; boundary={boundary}"
  line = "--{boundary}"
  [header, "", line, "", "See attached.", line, part.join("\r\n"), "{line}--"].join("\r\n")
}

test "an attachment is found by its name, but not by its type or what it holds" {
  mail = with_part([
    "Content-Type: application/pdf",
    `Content-Disposition: attachment; filename="invoice-4711.pdf"`,
    "",
    "secretword",
  ])

  expect is_found([mail], each("BODY invoice-4711", "TEXT INVOICE-4711.PDF"))
  for text in ["SUBJECT invoice-4711", "BODY secretword", "BODY application/pdf"] {
    expect not is_found([mail], text)
  }
}

test "a file's name is decoded first" {
  pdf = "Content-Type: application/pdf"
  disposition = "{pdf}\r\nContent-Disposition: attachment"
  whole = "{disposition}; filename*=utf-8''M%C3%BCller.pdf"
  first = with_part([whole, "", "%PDF"], boundary: "c")
  header = each(
    whole,
    "{disposition}; filename*0*=utf-8''M%C3%BC; filename*1=\"ller.pdf\"",
    "{pdf}; name=\"=?utf-8?Q?M=C3=BCller.pdf?=\"",
    "Content-Type: message/rfc822\r\n\r\n{first}",
  )

  mail = with_part([header, "", "%PDF"])
  expect is_found([mail], each(`CHARSET UTF-8 BODY "müller.pdf"`, "CHARSET UTF-8 BODY müller.pdf"))
  expect not is_found([mail], "CHARSET UTF-8 BODY muller.pdf")
}

test "a name that can't be decoded is searched as it was written" {
  name = each("filename*=x-unknown''invoice.pdf", "filename*0=invoice; filename*2=.pdf")
  lines = ["Content-Type: image/png; namely=other", "Content-Disposition: attachment; {name}"]
  expect is_found(lines, "BODY invoice NOT BODY other")
}
