// Turns mail into the text that a search looks in, decoded and folded. This is only tested: the
// proofs in search.stet take these texts as given.
import extra/mime
import ./addresses
import ./conditions { folded, single_spaced }
import ./outlines { attached_message }

// The values of the fields that have this name, without the name, as FROM or HEADER sees them. It's
// none if the header has no such field.
pub fn field_text_of(headers: mime.Headers, name: Str) -> Text? {
  values = headers.get_all(name)
  if values.is_empty() { return none }
  var text = ""
  for value in values { add_line(mime.decode_header_text(value), edit text) }
  add_addresses(headers, name, edit text)
  folded(text)
}

// Every field, with its name, as TEXT sees them.
pub fn header_text_of(headers: mime.Headers) -> Text {
  var text = ""
  add_fields(headers, edit text)
  folded(text)
}

pub fn body_text_of(bytes: [u8]) -> Text {
  // A malformed message is searched as far as it can be read.
  (root, _) = mime.parse(bytes, mime.Limits {})
  var all_text = "", unopened = List<List<u8>>()
  add_text_of(root, edit all_text, edit unopened)

  // That's enough for base64 at any depth, since it shrinks at each level. Other encodings needn't.
  var bytes_left = 4 * bytes.size
  while unopened.pop() is some(message) {
    if message.size > bytes_left {
      add_line(message.utf8_lossy(), edit all_text)
      continue
    }

    bytes_left -= message.size
    (inner, _) = mime.parse(message, mime.Limits {})
    add_fields(inner.headers, edit all_text)
    add_text_of(inner, edit all_text, edit unopened)
  }

  folded(all_text)
}

// Adds one field, part or name. What's sought has no line break, so no match runs on into the next.
fn add_line(take text: Text, edit out: Text) {
  out.add(single_spaced(text))
  out.push('\n')
}

// ## Headers

// Only a lookup by name converts a value from the message's charset, but each goes through the
// whole header. `field_text_of` needs just one, but one for each of a header's fields would take
// quadratic time. So `add_fields` looks up just the names that may need it, and no more than this.
const max_lookups = 32

// Each line has a field's name as well as its value, so that TEXT finds "Subject: Lunch".
fn add_fields(headers: mime.Headers, edit out: Text) {
  var looked_up = Set<Text>()
  for field in headers.fields() {
    name = field.name.lower_ascii()
    if looked_up.has(name) { continue }
    is_plain = field.value.is_ascii() and not field.value.has(escape)
    values: List<List<u8>> = if is_plain or looked_up.size == max_lookups {
      [field.unfolded_value()]
    } else {
      looked_up.add(name)
      headers.get_all(name)
    }

    for value in values {
      add_line("{field.name}: {mime.decode_header_text(value)}", edit out)
    }
  }

  for name in addresses.field_names { add_addresses(headers, name, edit out) }
}

const escape: u8 = 0x1b  // with which ISO-2022-JP leaves ASCII

fn add_addresses(headers: mime.Headers, name: Str, edit out: Text) {
  for shown in take addresses.shown_in(headers, name) { add_line(shown, edit out) }
}

// ## Parts

// That's every text part, every file name and the headers of attached messages, but not what other
// files hold. An attached message that the parser left whole, as it does if it's encoded, is
// decoded into `unopened`.
fn add_text_of(part: mime.Part, edit out: Text, edit unopened: List<List<u8>>) {
  add_file_names(part.headers, edit out)
  if attached_message(part) is some(inner) { add_fields(inner.headers, edit out) }
  for inner in part.parts { add_text_of(inner, edit out, edit unopened) }
  if not part.parts.is_empty() { return }

  content_type = part.headers.content_type()
  if content_type is "message/rfc822" | "message/global" {
    unopened.push(part.decoded_body_lossy())
  } else if is_searched_as_text(content_type) {
    add_line(part.text_lossy(), edit out)
  }
}

// That's text, a multipart that couldn't be split, or the status part of a bounce.
fn is_searched_as_text(content_type: Str) -> Bool {
  content_type.cut('/').0 is "text" | "multipart"
    or content_type is "message/delivery-status" | "message/global-delivery-status"
}

// `Headers.file_name` would give just one of the two names, and would drop some of its text.
fn add_file_names(headers: mime.Headers, edit out: Text) {
  add_parameter(headers, "content-disposition", "filename", edit out)
  add_parameter(headers, "content-type", "name", edit out)
}

fn add_parameter(headers: mime.Headers, field: Str, name: Str, edit out: Text) {
  decoded = headers.param_strict(field, name) catch _ {
    // Its charset is unknown or a section is missing, so the sections are added as they are.
    for (key, section) in take headers.params(field) {
      if key.cut('*').0 == name { add_line(section, edit out) }
    }

    return
  }

  if decoded is some(value) { add_line(value, edit out) }
}
