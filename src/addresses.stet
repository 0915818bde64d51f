// The people that a header names. ENVELOPE and SEARCH both read them here, so that they agree.
import extra/mime

pub const field_names: List<Text> = ["from", "sender", "reply-to", "to", "cc", "bcc"]

// `field` is one of `field_names`. Repeated fields of recipients add up (RFC 5322, section 4.5.3).
pub fn groups_in(headers: mime.Headers, field: Str) -> List<mime.Group> {
  values = headers.get_all(field)
  counted = if field is "to" | "cc" | "bcc" { values[..] } else { values.first_items(1) }
  counted.flat_map(value => mime.parse_groups_lossy(value))
}

// Each name and address that a client shows for the field, whose name is in lower case.
pub fn shown_in(headers: mime.Headers, field: Str) -> List<Text> {
  if not field_names.has(field) { return [] }
  var texts = List<Text>()
  for group in take groups_in(headers, field) {
    if group.name is some(title) { texts.push(title) }
    for mailbox in group.mailboxes { texts.append([mailbox.name, mailbox.address]) }
  }

  // A client decodes any encoded word that's left, as one is if a name was encoded twice.
  texts + texts.filter(text => text.contains("=?")).map(text => mime.decode_header_text(text))
}
