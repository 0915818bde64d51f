// ENVELOPE and BODYSTRUCTURE, with which a client lists a message without fetching all of it. Every
// piece of them is built as bytes, since an id needn't be UTF-8.
import codec
import extra/mime
import ./addresses { groups_in }
import ./comments { is_plain, with_plain_comments, without_comments }
import ./outlines { attached_message }
import ./syntax { quoted_bytes }

// ## Envelopes

pub fn envelope(headers: mime.Headers) -> List<u8> {
  from = address_list(headers, "from") else nil
  in_parentheses([
    structured_field(headers, "date"),
    text_field(headers, "subject"),
    from,
    address_list(headers, "sender") else from,
    address_list(headers, "reply-to") else from,
    address_list(headers, "to") else nil,
    address_list(headers, "cc") else nil,
    address_list(headers, "bcc") else nil,
    structured_field(headers, "in-reply-to"),
    structured_field(headers, "message-id"),
  ])
}

fn address_list(headers: mime.Headers, name: Str) -> List<u8>? {
  var listed = List<u8>()
  for group in groups_in(headers, name) {
    // A group is marked by two addresses that have no host.
    if group.name is some(title) {
      listed.extend(in_parentheses([nil, nil, display_text(title), nil]))
    }

    for mailbox in group.mailboxes { listed.extend(address(mailbox)) }
    if group.name is not none { listed.extend(in_parentheses([nil, nil, nil, nil])) }
  }

  if listed.is_empty() { none } else { in_parentheses([listed]) }
}

fn address(mailbox: mime.Mailbox) -> List<u8> {
  (local_part, host) = mailbox.address.cut_last('@')
  person = if mailbox.name.is_empty() { nil } else { display_text(mailbox.name) }
  in_parentheses([person, nil, quoted_bytes(local_part), quoted_bytes(host else "")])
}

// ## Bodies

// A header's description can be 24 times its size, and a message can be all headers. So after this
// many bytes, each part that's left is described as a file.
const max_detail_size = 8 << 20

// BODYSTRUCTURE is extended with each part's disposition and so on, and BODY isn't.
pub fn of_message(message: [u8], is_extended: Bool) -> List<u8> {
  // A malformed message is described as far as it can be read.
  (root, _) = mime.parse(message, mime.Limits {})
  var room = max_detail_size
  of_part(root, is_extended, edit room)
}

fn of_part(part: mime.Part, is_extended: Bool, edit room: Int) -> List<u8> {
  if room <= 0 {
    (main_type, subtype) = (quoted_bytes("application"), quoted_bytes("octet-stream"))
    return in_parentheses([main_type, subtype, nil, nil, nil, encoding_and_size(part)])
  }

  full_type = described_type(part)
  var fields = leading_fields(part, full_type)
  trailing = trailing_fields(part, full_type, is_extended)
  room -= fields.sum(text => text.size) + trailing.sum(text => text.size)
  if is_container(full_type) {
    fields.push(part.parts.map(inner => of_part(inner, is_extended, edit room)).join(""))
  }

  fields.append(trailing)
  in_parentheses(fields.map(field => field[..]))
}

// The fields that come before those of the parts within it.
fn leading_fields(part: mime.Part, full_type: Str) -> List<List<u8>> {
  (main_type, subtype) = full_type.cut('/')
  if main_type == "multipart" { return [] }
  var fields: List<List<u8>> = [
    quoted_bytes(main_type),
    quoted_bytes(subtype else ""),
    parameters(part.headers, "content-type"),
    structured_field(part.headers, "content-id"),
    text_field(part.headers, "content-description"),
    encoding_and_size(part),
  ]

  if full_type == "message/rfc822" and attached_message(part) is some(inner) {
    fields.push(envelope(inner.headers))
  }

  fields
}

fn trailing_fields(part: mime.Part, full_type: Str, is_extended: Bool) -> List<List<u8>> {
  headers = part.headers
  (main_type, subtype) = full_type.cut('/')
  var fields = List<List<u8>>()
  if main_type == "multipart" { fields.push(quoted_bytes(subtype else "")) }
  if full_type == "message/rfc822" or main_type == "text" {
    fields.push(number(line_count(part.body)))
  }

  if is_extended {
    fields.append([
      if main_type == "multipart" {
        parameters(headers, "content-type")
      } else {
        structured_field(headers, "content-md5")
      },
      disposition(headers),
      structured_field(headers, "content-language"),
      text_field(headers, "content-location"),
    ])
  }

  fields
}

fn is_container(full_type: Str) -> Bool {
  full_type.starts_with("multipart/") or full_type == "message/rfc822"
}

// IMAP can't describe a container whose contents couldn't be read, so that's offered as a file.
fn described_type(part: mime.Part) -> Text {
  declared = part.headers.content_type()
  if is_container(declared) and part.parts.is_empty() {
    "application/octet-stream"
  } else {
    declared
  }
}

fn line_count(body: [u8]) -> Int {
  has_unended_line = not body.is_empty() and not body.ends_with("\n")
  body.count(byte => byte == '\n') + if has_unended_line { 1 } else { 0 }
}

// A name that's longer than any real one is cut short, since a part with no room has this too.
fn encoding_and_size(part: mime.Part) -> List<u8> {
  name = first_word(part.headers, "content-transfer-encoding") else "7bit"
  concat([quoted_bytes(name.first_bytes(100)), " ", number(part.body.size)])
}

fn disposition(headers: mime.Headers) -> List<u8> {
  kind = first_word(headers, "content-disposition") else return nil
  in_parentheses([quoted_bytes(kind), parameters(headers, "content-disposition")])
}

fn parameters(headers: mime.Headers, name: Str) -> List<u8> {
  var fields = List<List<u8>>()
  for (key, value) in headers.params(name) {
    fields.append([quoted_bytes(key), display_text(value)])
  }

  if fields.is_empty() { nil } else { in_parentheses(fields.map(field => field[..])) }
}

// ## Values

const nil: [u8] = "NIL"

fn number(value: Int) -> List<u8> { "{value}".into_bytes() }

fn in_parentheses(fields: [[u8]]) -> List<u8> {
  var out = List<u8>()
  out.reserve(fields.sum(field => field.size + 1) + 1)
  out.push('(')
  for at, field in fields {
    if at > 0 { out.push(' ') }
    out.extend(field)
  }

  out.push(')')
  out
}

fn first_word(headers: mime.Headers, name: Str) -> Text? {
  value = without_comments(try headers.get(name)).utf8_lossy()
  word: Text = try value.cut(';').0.words().first()
  word.lower_ascii()
}

// A field that a person reads is passed on as it was sent, unless it has bytes that a header isn't
// meant to.
fn text_field(headers: mime.Headers, name: Str) -> List<u8> {
  value = headers.get(name) else return nil
  text = if is_plain(value) { value.utf8_lossy() } else { mime.decode_header_text(value) }
  display_text(text)
}

// A field that a program reads, such as a date or an id, can't be encoded. Nor can it come from
// `Headers.get`, which may convert it from the message's charset.
fn structured_field(headers: mime.Headers, name: Str) -> List<u8> {
  fields = headers.fields()
  field = fields.first_where(field => field.name.equals_no_case_ascii(name)) else return nil
  value = field.unfolded_value()
  if is_plain(value) { return quoted_bytes(value) }

  // Not even a literal may hold a NUL.
  quoted_bytes(with_plain_comments(value).filter(byte => byte != 0).trim())
}

// Clients expect ASCII, so other text is sent as encoded words (RFC 2047).
fn display_text(text: Str) -> List<u8> {
  if is_plain(text) { return quoted_bytes(text) }
  var words = List<Text>(), rest = text[..]
  while not rest.is_empty() {
    word = rest.first_bytes(45)  // so that an encoded word has no more than 75 characters
    words.push("=?utf-8?B?{codec.base64(word)}?=")
    rest = rest[word.size..]
  }

  quoted_bytes(words.join(" "))
}
