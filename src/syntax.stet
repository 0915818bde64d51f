// IMAP's words and strings (RFC 3501, section 9).
import ./refusal { Bad }

const atom_chars = ascii_set_where(c => c is '!'..='~' and not `(){%*"\]`.has(c))
const astring_chars = ascii_set_where(c => atom_chars.has(c) or c == ']')
const tag_chars = ascii_set_where(c => astring_chars.has(c) and c != '+')

pub fn bad(reason: Str) -> Bad { Bad { reason } }

// Reads a command from its start to its end.
pub type Reader { rest: [u8] }

pub fn Reader.new(request: [u8]) -> Reader { Reader { rest: request } }

pub fn Reader.is_at_end(self) -> Bool { @rest.is_empty() }

pub fn Reader.end(self) {
  if not @is_at_end() { fail bad("Expected the end of the command") }
}

pub fn Reader.is_at(self, byte: u8) -> Bool { @rest.first() == byte }

// Skips this byte if it comes next, and returns whether it did.
pub fn Reader.eat(edit self, byte: u8) -> Bool {
  if not @is_at(byte) { return false }
  @rest = @rest[1..]
  true
}

pub fn Reader.skip(edit self, byte: u8) {
  if not @eat(byte) { fail bad("Expected '{Char(byte)}'") }
}

pub fn Reader.space(edit self) { @skip(' ') }

// Reads one or more of these characters.
pub fn Reader.run_of(edit self, chars: AsciiSet, what: Str) -> Text {
  size = @rest.skip(0, chars)
  if size == 0 { fail bad("Expected {what}") }
  run = @rest[..size].utf8_lossy()
  @rest = @rest[size..]
  run
}

pub fn Reader.tag(edit self) -> Text { @run_of(tag_chars, "a tag") }

// Reads an atom, and returns it in upper case.
pub fn Reader.keyword(edit self) -> Text { @run_of(atom_chars, "a word").upper_ascii() }

// Reads a string, which needs no quotes if it's one plain word.
pub fn Reader.astring(edit self) -> List<u8> {
  if @eat('"') { return @rest_of_quoted() }
  @run_of(astring_chars, "a string").into_bytes()
}

fn Reader.rest_of_quoted(edit self) -> List<u8> {
  var value = List<u8>()
  while not @eat('"') {
    is_escaped = @eat('\\')
    byte = @rest.first() else fail bad("A quoted string isn't closed")
    if byte is 0 | '\r' | '\n' or (is_escaped and byte is not '"' | '\\') {
      fail bad("A quoted string has a character that isn't allowed")
    }

    value.push(byte)
    @rest = @rest[1..]
  }

  value
}
