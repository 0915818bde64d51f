// Folders' names, and the patterns that LIST matches them with. A slash separates a name's levels.
// Clients encode other alphabets as ASCII (modified UTF-7), which the server needn't decode.

pub const inbox = "INBOX"
pub const trash = "Trash"
const max_name_size = 512
pub const max_pattern_size = 2 * max_name_size

// Returns the spelling that's stored. Only INBOX ignores case.
pub fn canonical(name: Str) -> Text {
  (top, _) = name.cut('/')
  if top.equals_no_case_ascii(inbox) { inbox + name[top.size..] } else { name }
}

pub fn is_valid(name: Str) -> Bool {
  name.size <= max_name_size
    and name.bytes.all(byte => byte is ' '..='~' and byte is not '*' | '%')
    and name.split('/').all(level => not level.is_empty())
}

// Whether it's any number of levels below the parent.
pub fn is_under(name: Str, parent: Str) -> Bool { name.starts_with(parent + "/") }

// For "a/b/c", that's "a", "a/b" and "a/b/c".
pub fn with_parents(name: Str) -> List<Text> {
  var names = List<Text>()
  for at, byte in name.bytes {
    if byte == '/' { names.push(name[..at]) }
  }

  names.push(name)
  names
}

// `*` stands for anything, and `%` for anything within one level.
pub fn matches(pattern: Str, name: Str) -> Bool {
  // Whether the pattern so far matches the name's first n bytes. Backtracking could take years.
  var reaches = List.filled_by(name.size + 1, n => n == 0)
  for symbol in pattern.bytes {
    if symbol is '*' | '%' {
      for at, byte in name.bytes {
        if reaches[at] and (symbol == '*' or byte != '/') { reaches[at + 1] = true }
      }
    } else {
      for at, byte in reverse name.bytes { reaches[at + 1] = reaches[at] and byte == symbol }
      reaches[0] = false
    }
  }

  reaches[name.size]
}
