// Takes comments out of a header's values. A comment is in parentheses, which may nest, and counts
// as a space. There are two ways to do that, since one reads a value and the other passes it on.

// For reading the keyword that a value begins with, such as "base64". No quote or id can come
// before that, so every parenthesis opens a comment. One that's never closed takes the rest of the
// value, so that none of its words is mistaken for the keyword.
pub fn without_comments(value: [u8]) -> List<u8> {
  var kept = List<u8>(), at = 0
  while at < value.size {
    if value[at] == '(' {
      kept.push(' ')
      at += comment_size(value[at..]) else return kept
    } else {
      kept.push(value[at])
      at += 1
    }
  }

  kept
}

// For passing on a date or ids, none of which may be lost. So it takes out only comments that
// aren't plain, parentheses in quotes or in an id aren't a comment, and whatever is never closed
// stays as it is.
pub fn with_plain_comments(value: [u8]) -> List<u8> {
  var kept = List<u8>(), rest = value[..]
  while not rest.is_empty() {
    size = token_size(rest) else break
    if rest[0] == '(' and not is_plain(rest[..size]) {
      kept.push(' ')
    } else {
      kept.extend(rest[..size])
    }

    rest = rest[size..]
  }

  kept.extend(rest)
  kept
}

// Whether it has only the bytes that a header is meant to.
pub fn is_plain(text: [u8]) -> Bool { text.all(byte => byte is ' '..='~' | '\t') }

const openers = ascii_set(`("<`)

// Each of the functions below gives the size of what the text begins with, or none if nothing ends
// it.

// That's a comment, a quoted string, an id, or what comes before the next of those.
fn token_size(text: [u8]) -> Size? {
  match text[0] {
    '(' => comment_size(text)
    '"' => quoted_size(text)
    '<' => (try text.find('>')) + 1
    else => text.find_in(openers)
  }
}

fn comment_size(text: [u8]) -> Size? {
  var depth = 0, is_escaped = false
  for at, byte in text {
    match byte {
      _ if is_escaped => is_escaped = false
      '\\' => is_escaped = true
      '(' => depth += 1
      ')' if depth == 1 => return at + 1
      ')' => depth -= 1
      else => {}
    }
  }

  none
}

fn quoted_size(text: [u8]) -> Size? {
  var at = 1
  while at < text.size {
    if text[at] == '"' { return at + 1 }
    at += if text[at] == '\\' { 2 } else { 1 }
  }

  none
}
