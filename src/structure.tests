import ./envelopes { AddressField, fields_of_addresses, Token }
import ./syntax { Reader }

fn envelope_of(lines: [Str]) -> List<u8> { envelope(mime.Headers.parse(lines.join("\r\n"))) }

test "an envelope has the sender's address in place of those that are missing" {
  cy = `(("Cy \"C\" Lee" NIL "cy" "example.com"))`
  expect envelope_of([
    "Date: Sat, 7 Feb 2026 09:30:00 +0100",
    "Subject: =?utf-8?Q?caf=C3=A9?=",
    `From: "Cy \"C\" Lee" <cy@example.com>`,
    "Reply-To:",
    "To: Team: ann@example.com;, root",
    "Message-ID: <1@example.com>",
  ])
    == `("Sat, 7 Feb 2026 09:30:00 +0100" "=?utf-8?Q?caf=C3=A9?=" `
      + "{cy} {cy} {cy} "
      + `((NIL NIL "Team" NIL)(NIL NIL "ann" "example.com")(NIL NIL NIL NIL)(NIL NIL "root" "")) `
      + `NIL NIL NIL "<1@example.com>")`
}

test "an envelope has the recipients of every To, Cc and Bcc, but only the first subject" {
  lines = ["To: b@x", "Cc:", "To: c@x, b@x", "Cc: e@x", "Bcc: f@x", "Bcc: g@x"]
  [b, c, e, f, g] =
    ["b", "c", "e", "f", "g"].map(name => "(NIL NIL \"{name}\" \"x\")") else panic("there are five")
  expect envelope_of(lines + ["Subject: one", "Subject: two"])
    == "(NIL \"one\" NIL NIL NIL ({b}{c}{b}) ({e}) ({f}{g}) NIL NIL)"
}

test "however fields repeat, each adds its recipients in order, and otherwise the first counts" (
  fields: List<(AddressField, List<Token>)>,
) {
  lines = fields.map(((field, tokens)) => envelopes.field_of(fields_of_addresses[field], tokens))
  whole = envelopes.envelope_of(lines.join(""))
  for name in fields_of_addresses {
    // What each of these fields would give if it were the whole header.
    alone = lines
      .filter(line => line.starts_with("{name}:"))
      .map(line => envelopes.envelope_of(line).addresses[name])
    first = alone.first() else []
    expect whole.addresses[name] == match name {
      "To" | "Cc" | "Bcc" => alone.flat_map(addresses => copy addresses)
      _ if first.is_empty() and name != "From" => whole.addresses["From"]
      else => first
    }
  }
}

test "text that isn't ASCII is sent as encoded words" {
  expect envelope_of(["Subject: café"]) == `(NIL "=?utf-8?B?Y2Fmw6k=?="` + " NIL".repeat(8) + ")"
  long = "é€".repeat(30)
  expect mime.decode_header_text(display_text(long).utf8_lossy().trim_chars(`"`)) == long
}

test "a date or an id isn't hidden by text that isn't ASCII" {
  date = "Tue, 5 Mar 2019 10:00:00 +0100"
  letter: List<u8> = each(copy "ä".bytes, [0xe4])
  header = concat([
    "Date: {date} (Mitteleurop",
    letter,
    "ische Zeit)\r\nIn-Reply-To: <a@x> (Jörg's message of Tue) <b@x>\r\n",
    "Message-ID: <jörg@x>\r\nContent-ID: <bild-ä@x>",
  ])

  shown = envelopes.envelope_of(header)
  expect shown.date?.starts_with(date) == true
  expect (shown.in_reply_to else []).words().list().map(id => id.utf8_lossy()) == ["<a@x>", "<b@x>"]
  expect envelope(mime.Headers.parse(header)).ends_with(" \{9}\r\n<jörg@x>)")
  expect of_message(header, true).contains(" \{11}\r\n<bild-ä@x> ")
  expect envelope_of(["Date: {date} (CET)"]).starts_with("(\"{date} (CET)\" ")
}

table Remark | spelling: [u8] {
  space      | " "
  fold       | "\r\n "
  plain      | "(CET)"
  utf8       | "(Jörg's message)"
  eight_bit  | ['(', 0xe4, ')']
  nested     | `(ö (a) \) ü)`
  unclosed   | " (ö "
  phrase     | "Jörg"
  quoted     | `"ö :("`
  control    | ['(', 0x1b, ')', 0]
}

table Spelling | bytes: [u8] {
  ascii        | "a"
  utf8         | "ö"
  eight_bit    | [0xf6]
  parentheses  | "(ö)"
  quoted       | `"a b"`
}

// The value that a client reads for a header's Date or one of its fields of ids.
fn value_shown(header: [u8], name: Str) -> List<u8> {
  shown = envelopes.envelope_of(header)
  description = of_message(header, true)
  (_, after_type) = description.cut_bytes(if header.contains("charset") { ") " } else { "NIL " })
  var reader = Reader(after_type else panic("the id follows the parameters"))
  value = match name {
    "Date" => shown.date
    "In-Reply-To" => shown.in_reply_to
    "Message-ID" => shown.message_id
    else => envelopes.read_string(edit reader)
  }

  value else panic("it's NIL")
}

test "a date and each id come back as the bytes that were written, whatever is around them" (
  ids: List<(List<Remark>, List<Spelling>)>,
  last_remarks: List<Remark>,
  is_in_koi8: Bool,
) {
  for name in ["Date", "In-Reply-To", "Message-ID", "Content-ID"] {
    var header = concat(["{name}: "]), wanted = List<List<u8>>()
    for (remarks, spellings) in ids {
      id = concat(["<", spellings.flat_map(spelling => copy spelling.bytes), "@x>"])
      wanted.push(if name == "Date" { concat(["5 Mär 2019 10:00:00 +0100"]) } else { id })
      header.extend(remarks.flat_map(remark => copy remark.spelling) + wanted[wanted.size - 1])
    }

    header.extend(last_remarks.flat_map(remark => copy remark.spelling))
    if is_in_koi8 {
      header.extend("\r\nContent-Type: text/plain; charset=koi8-r")
    }

    value = value_shown(header, name)
    expect not value.has(0)  // No string in IMAP may.

    var rest = value[..]
    for bytes in wanted {
      expect rest.contains(bytes)
      rest = rest.cut_bytes(bytes).1 else []
    }

    attached = concat(["Content-Type: message/rfc822\r\n\r\n", header])
    expect of_message(attached, true).contains(envelope(mime.Headers.parse(header)))
  }
}

test "a comment that isn't ASCII doesn't hide a part's checksum or language either" {
  expect of_message("Content-MD5: YQ== (geprüft)\r\nContent-Language: de (Österreich)", true)
    .ends_with(` "YQ==" NIL "de" NIL)`)
}

test "a message with no MIME fields is plain text" {
  expect of_message("To: ann\r\n\r\none\r\ntwo", false) == `("text" "plain" NIL NIL NIL "7bit" 8 2)`
}

test "an encoding's name doesn't include a comment beside it" {
  value = each("Base64(a file)", "(a file) base64")
  expect of_message("Content-Transfer-Encoding: {value}\r\n\r\naGk=", false)
    == `("text" "plain" NIL NIL NIL "base64" 4 1)`
}

test "comments in a part's fields make no difference to its description" {
  comments = ["", "(a)", " (a b) ", "(a (b); c)", `(a\) b)`]
  (before, after) = (each(comments), each(comments))
  encoding = each("8bit", "quoted-printable")
  header = [
    "Content-Type:{before}image/png{after};name=a",
    "Content-Transfer-Encoding:{before}{encoding}{after}",
    "Content-Disposition:{before}inline{after};filename=a",
  ]

  expect of_message(header.join("\r\n"), true)
    == "(\"image\" \"png\" (\"name\" \"a\") NIL NIL \"{encoding}\" 0"
      + ` NIL ("inline" ("filename" "a")) NIL NIL)`
}

test "a date and an id lose only comments that aren't ASCII, and a keyword loses every one" {
  header = [
    "Date: 5 Mar 2019 10:00:00 +0100 (CET) (ö (a) b)",
    "Message-ID: <a(ö)@x> (ö)",
    "Content-Transfer-Encoding: (open base64",
    `Content-Disposition: (a\) b) Inline(c)x`,
  ]

  expect envelope_of(header)
    == `("5 Mar 2019 10:00:00 +0100 (CET)"` + " NIL".repeat(8) + " \{9}\r\n<a(ö)@x>)"
  expect of_message(header.join("\r\n"), true)
    == `("text" "plain" NIL NIL NIL "7bit" 0 0 NIL ("inline" NIL) NIL NIL)`
}

test "a container that can't be read is described as a file" {
  header = each(
    "Content-Type: multipart/mixed",
    "Content-Type: multipart/mixed; boundary=absent",
    "Content-Type: message/rfc822\r\nContent-Transfer-Encoding: base64",
  )
  expect of_message("{header}\r\n\r\nYQ==", true).starts_with(`("application" "octet-stream" `)
}

test "any bytes can be described" (lines: List<List<u8>>) {
  message =
    concat(["Content-Type: multipart/mixed; boundary=b\r\nFrom: ", lines.join("\r\n--b\r\n")])
  expect of_message(message, true).starts_with("(")
  expect envelope(mime.Headers.parse(message)).starts_with("(")
}
