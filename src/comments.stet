// Takes comments out of a header's values. A comment is in parentheses, which may nest, and counts
// as a space. There are two ways to do that, since one reads a value and the other passes it on.

// For reading the keyword that a value begins with, such as "base64". No quote or id can come
// before that, so every parenthesis opens a comment. One that's never closed takes the rest of the
// value, so that none of its words is mistaken for the keyword.
pub fn without_comments(value: [u8]) -> List<u8> {
  var kept = List<u8>(), rest = value[..]
  while rest.find('(') is some(start) {
    kept.extend(rest[..start])
    kept.push(' ')
    size = comment_size(rest[start..]) else return kept
    rest = rest[start + size..]
  }

  kept.extend(rest)
  kept
}

const openers = ascii_set(`("<`)

// For passing on a date or ids, none of which may be lost. So it takes out only comments that
// aren't plain, parentheses in quotes or in an id aren't a comment, and whatever is never closed
// stays as it is.
pub fn with_plain_comments(value: [u8]) -> List<u8> {
  var kept = List<u8>(), rest = value[..]
  while rest.find_in(openers) is some(start) {
    size = enclosed_size(rest[start..]) else break
    is_dropped = rest[start] == '(' and not is_plain(rest[start..start + size])
    kept.extend(rest[..if is_dropped { start } else { start + size }])
    if is_dropped { kept.push(' ') }
    rest = rest[start + size..]
  }

  kept.extend(rest)
  kept
}

// Whether it has only the bytes that a header is meant to.
pub fn is_plain(text: [u8]) -> Bool { text.all(byte => byte is ' '..='~' | '\t') }

// Each of the functions below gives the size of what the text begins with, or none if that's never
// closed.

fn enclosed_size(text: [u8]) -> Size? {
  match text[0] {
    '(' => comment_size(text)
    '"' => quoted_size(text)
    else => (try text.find('>')) + 1
  }
}

fn comment_size(text: [u8]) -> Size? {
  var depth = 0, is_escaped = false
  for at, byte in text {
    match byte {
      _ if is_escaped => is_escaped = false
      '\\' => is_escaped = true
      '(' => depth += 1
      ')' if depth == 1 => return at + 1
      ')' => depth -= 1
      else => {}
    }
  }

  none
}

fn quoted_size(text: [u8]) -> Size? {
  var at = 1
  while at < text.size {
    if text[at] == '"' { return at + 1 }
    at += if text[at] == '\\' { 2 } else { 1 }
  }

  none
}
