// Scenes about what FETCH gives for one message.
import server/scenarios
import ./client { append, ask, sign_in }
import ./dates { DateTime }
import ./flags { Flags }
import ./office { with_office }
import ./samples { Shape }

with scenarios

const letter =
  "From: Cy <cy@example.com>\r\nSubject: Lunch\r\n at noon\r\nTo: ann\r\n\r\nHello, Ann\r\n"

fn with_message(message: Str, scene: fn()) {
  with_office(() => {
    sign_in("a")
    _ = append("a", message)
    _ = ask("a", "SELECT INBOX")
    scene()
  })
}

// Returns what's in the parentheses of the response, with LF for each CR LF.
fn fetched(items: Str) -> Text {
  response = ask("a", "FETCH 1 {items}")
  response.strip_prefix("* 1 FETCH (")?.strip_suffix(")\nt OK Done") else panic("got {response}")
}

test "a client fetches the header, some of its fields or the text" {
  with_message(letter, () => {
    expect fetched("RFC822.HEADER")
      == "RFC822.HEADER \{64}\nFrom: Cy <cy@example.com>\nSubject: Lunch\n at noon\nTo: ann\n\n"
    expect fetched(`body.peek[header.fields (subject "X Y")]`)
      == "BODY[HEADER.FIELDS (subject \"X Y\")] \{28}\nSubject: Lunch\n at noon\n\n"
    expect fetched("(BODY.PEEK[HEADER.FIELDS.NOT (FROM SUBJECT)] BODY.PEEK[TEXT])")
      == "BODY[HEADER.FIELDS.NOT (FROM SUBJECT)] \{11}\nTo: ann\n\n BODY[TEXT] \{12}\nHello, Ann\n"
  })
}

test "a byte range counts from its section's start, and stops at its end" {
  with_message(letter, () => {
    expect fetched("BODY.PEEK[]<6.2>") == "BODY[]<6> \{2}\nCy"
    expect fetched("BODY.PEEK[TEXT]<7.4294967295>") == "BODY[TEXT]<7> \{5}\nAnn\n"
    expect fetched("BODY.PEEK[HEADER]<62.9>") == "BODY[HEADER]<62> \{2}\n\n"
    expect fetched("BODY.PEEK[HEADER.FIELDS (TO)]<4.3>") == "BODY[HEADER.FIELDS (TO)]<4> \{3}\nann"
    expect fetched("BODY.PEEK[]<4294967295.1>") == "BODY[]<4294967295> \{0}\n"
    for item in [
      "BODY[]<1.0>",
      "BODY[]<1>",
      "BODY[FOOTER]",
      "BODY.PEEK",
      "BODY[HEADER.FIELDS ()]",
    ] {
      expect ask("a", "FETCH 1 {item}").starts_with("t BAD ")
    }
  })
}

test "a message may be empty, or be a header with no line ending" {
  (message, fields) = each(("", "\{2}\n\n"), ("To: ann", "\{11}\nTo: ann\n\n"))
  with_message(message, () => {
    expect fetched("(BODY.PEEK[] BODY.PEEK[TEXT] BODY.PEEK[HEADER.FIELDS (TO)])")
      == "BODY[] \{{message.size}}\n{message} BODY[TEXT] \{0}\n BODY[HEADER.FIELDS (TO)] {fields}"
  })
}

test "reading a message marks it seen, but not if the folder is open only for reading" {
  item = each("BODY[]", "BODY[HEADER]<0.1>", "RFC822", "RFC822.TEXT")
  with_message(letter, () => {
    _ = ask("a", "EXAMINE INBOX")
    expect not fetched(item).contains("FLAGS")
    _ = ask("a", "SELECT INBOX")
    _ = fetched("(BODY.PEEK[] RFC822.HEADER)")
    expect fetched("FLAGS") == "FLAGS ()"
    expect fetched(item).starts_with(`FLAGS (\Seen) `)
    expect not fetched(item).contains("FLAGS")
    expect fetched("FLAGS") == `FLAGS (\Seen)`
  })
}

const parcel = [
  "From: Cy <cy@example.com>",
  "Content-Type: multipart/mixed; boundary=outer",
  "",
  "--outer",
  "",
  "See these.",
  "--outer",
  "Content-Type: application/pdf",
  "Content-Transfer-Encoding: base64",
  `Content-Disposition: attachment; filename="bill.pdf"`,
  "",
  "JVBERg==",
  "--outer",
  "Content-Type: message/rfc822",
  "",
  "Subject: Inner",
  "",
  "Forwarded",
  "--outer--",
  "",
].join("\r\n")

test "a client fetches one part of a message, or of a message that's attached" {
  with_message(parcel, () => {
    expect fetched("BODY.PEEK[1]") == "BODY[1] \{10}\nSee these."
    expect fetched("BODY.PEEK[2]<4.99>") == "BODY[2]<4> \{4}\nRg=="
    expect fetched("BODY.PEEK[3.MIME]") == "BODY[3.MIME] \{32}\nContent-Type: message/rfc822\n\n"
    expect fetched("BODY.PEEK[3.HEADER]") == "BODY[3.HEADER] \{18}\nSubject: Inner\n\n"
    expect fetched("(BODY.PEEK[3.TEXT] BODY.PEEK[3.1])")
      == "BODY[3.TEXT] \{9}\nForwarded BODY[3.1] \{9}\nForwarded"
    for missing in ["4", "1.1", "1.HEADER", "3.2"] {
      expect fetched("BODY.PEEK[{missing}]") == "BODY[{missing}] NIL"
    }

    for malformed in ["0", "1.", "MIME", "1TEXT"] {
      expect ask("a", "FETCH 1 BODY[{malformed}]").starts_with("t BAD ")
    }
  })
}

test "a part comes from its own message, whichever was read before" {
  with_message(parcel, () => {
    _ = append("a", letter)
    for _ in 0..2 {
      expect ask("a", "FETCH 1:2 BODY.PEEK[1]<0.5>").lines() == [
        "* 1 FETCH (BODY[1]<0> \{5}",
        "See t)",
        "* 2 FETCH (BODY[1]<0> \{5}",
        "Hello)",
        "t OK Done",
      ]
    }
  })
}

test "a plain message's text is its part 1" {
  with_message(letter, () => {
    expect fetched("(BODY.PEEK[1] BODY.PEEK[2])") == "BODY[1] \{12}\nHello, Ann\n BODY[2] NIL"
  })
}

test "a client learns a message's parts without marking it seen" {
  with_message(parcel, () => {
    expect fetched("BODYSTRUCTURE")
      == [
        `BODYSTRUCTURE (("text" "plain" NIL NIL NIL "7bit" 10 1 NIL NIL NIL NIL)`,
        `("application" "pdf" NIL NIL NIL "base64" 8 NIL ("attachment" ("filename" "bill.pdf")) NIL NIL)`,
        `("message" "rfc822" NIL NIL NIL "7bit" 27 (NIL "Inner" NIL NIL NIL NIL NIL NIL NIL NIL)`,
        ` ("text" "plain" NIL NIL NIL "7bit" 9 1 NIL NIL NIL NIL) 3 NIL NIL NIL NIL)`,
        ` "mixed" ("boundary" "outer") NIL NIL NIL)`,
      ].join("")

    full = fetched("FULL")
    expect full.starts_with("FLAGS () INTERNALDATE ") and full.ends_with(` 9 1) 3) "mixed")`)
    expect full.contains(` ENVELOPE (NIL NIL (("Cy" NIL "cy" "example.com")) `)
  })
}

test "a multipart whose boundary never appears can be fetched as the file that it's described as" {
  with_message("Content-Type: multipart/mixed; boundary=absent\r\n\r\nHello", () => {
    expect fetched("BODY")
      == `BODY ("application" "octet-stream" ("boundary" "absent") NIL NIL "7bit" 5)`
    expect fetched("BODY.PEEK[1]") == "BODY[1] \{5}\nHello"
  })
}

// Like `fetched`, for one item and with no server.
fn written(item_name: Str, source: Str) -> Text {
  var reader = Reader(item_name), out = List<u8>()
  [item] = parse_items(edit reader) else panic("that's one item")
  facts = Facts.of(source, DateTime.in_utc(Moment.epoch()))
  message = Message { flags: Flags {}, content: ContentId(1), facts }
  loaded = Loaded { excerpt: Excerpt { bytes: source.bytes }, outline: Outline.of(source) }
  item.write(edit out, 1, message, loaded)
  out.utf8_lossy()
}

test "each part that's described can be fetched, however the mail is damaged" (shape: Shape) {
  sample = samples.message_of(shape)
  description = written("BODY", sample.source())
  expect description.count(`("text" `)
      + description.count(`("image" `)
      + description.count(`("application" `)
      + description.count(`delivery-status" `)
    == sample.leaves.size
  for leaf in sample.leaves {
    name = "BODY[{leaf.path.map(number => "{number}").join(".")}]"
    expect description.contains("\" {leaf.body.size}")
    expect written(name, sample.source()) == "{name} \{{leaf.body.size}}\r\n{leaf.body}"
  }
}
