// IMAP's words and strings (RFC 3501, section 9).
import ./refusal { Bad }

const digits = ascii_set("0123456789")
const atom_chars = ascii_set_where(c => c is '!'..='~' and not `(){%*"\]`.has(c))
const astring_chars = ascii_set_where(c => atom_chars.has(c) or c == ']')
const pattern_chars = ascii_set_where(c => astring_chars.has(c) or c is '*' | '%')
const tag_chars = ascii_set_where(c => astring_chars.has(c) and c != '+')

pub fn bad(reason: Str) -> Bad { Bad { reason } }

// `{5}` announces a literal and waits for the go-ahead, and `{5+}` doesn't wait (RFC 7888).
pub data LiteralStart { size: Int, client_waits: Bool } where size >= 0

pub fn literal_announced_by(line: [u8]) -> LiteralStart? {
  (_, inside) = (try line.strip_suffix("}")).cut_last('{')
  announcement = try inside
  number = announcement.strip_suffix("+") else announcement
  if number.is_empty() or not number.all(byte => byte.is_digit()) { return none }

  // A size that's too large to parse is too large to accept, like any other that's over the limit.
  size = number.to_int() else Int.max_value()
  LiteralStart { size, client_waits: number.size == announcement.size }
}

// Reads a command from its start to its end.
pub type Reader { rest: [u8] }

pub fn Reader.new(request: [u8]) -> Reader { Reader { rest: request } }

pub fn Reader.is_at_end(self) -> Bool { @rest.is_empty() }

pub fn Reader.end(self) {
  if not @is_at_end() { fail bad("Expected the end of the command") }
}

pub fn Reader.is_at(self, byte: u8) -> Bool { @rest.first() == byte }

pub fn Reader.is_at_digit(self) -> Bool { @rest.first() is some(byte) and byte.is_digit() }

// Skips this byte if it comes next, and returns whether it did.
pub fn Reader.eat(edit self, byte: u8) -> Bool {
  if not @is_at(byte) { return false }
  @rest = @rest[1..]
  true
}

// Like `eat`, for several bytes in any case.
pub fn Reader.eat_word(edit self, word: Str) -> Bool {
  if not @rest.first_items(word.size).equals_no_case_ascii(word) { return false }
  @rest = @rest[word.size..]
  true
}

pub fn Reader.skip(edit self, byte: u8) {
  if not @eat(byte) { fail bad("Expected '{Char(byte)}'") }
}

pub fn Reader.space(edit self) { @skip(' ') }

// Reads one or more of these characters.
pub fn Reader.run_of(edit self, chars: AsciiSet, what: Str) -> Text {
  size = @rest.skip(0, chars)
  if size == 0 { fail bad("Expected {what}") }
  run = @rest[..size].utf8_lossy()
  @rest = @rest[size..]
  run
}

pub fn Reader.tag(edit self) -> Text { @run_of(tag_chars, "a tag") }

// Reads an atom, and returns it in upper case.
pub fn Reader.keyword(edit self) -> Text { @run_of(atom_chars, "a word").upper_ascii() }

pub fn Reader.number(edit self) -> u32 {
  number = @run_of(digits, "a number").to_int() else fail bad("A number is too large")
  u32.of(number) else fail bad("A number is too large")
}

// Reads a string, which needs no quotes if it's one plain word.
pub fn Reader.astring(edit self) -> List<u8> {
  if @eat('"') { return @rest_of_quoted() }
  if @is_at('{') { return @literal() }
  @run_of(astring_chars, "a string").into_bytes()
}

// Like `astring`, but a plain word may have wildcards.
pub fn Reader.pattern(edit self) -> Text {
  if @is_at('"') or @is_at('{') {
    @astring().utf8_lossy()
  } else {
    @run_of(pattern_chars, "a name")
  }
}

// Like `astring`, but a plain word may go beyond ASCII, though RFC 3501 wants a literal for that.
pub fn Reader.search_text(edit self) -> List<u8> {
  size = @rest.find_where(byte => byte < 128 and not astring_chars.has(byte)) else @rest.size
  if size == 0 { return @astring() }
  word = copy @rest[..size]
  @rest = @rest[size..]
  word
}

pub fn Reader.literal(edit self) -> List<u8> {
  @skip('{')
  size = Int(@number())
  _ = @eat('+')
  after = @rest.strip_prefix("}\r\n") else fail bad("Expected a literal")
  value = after.slice(0, size) else fail bad("A literal is cut short")
  @rest = after[size..]
  copy value
}

fn Reader.rest_of_quoted(edit self) -> List<u8> {
  var value = List<u8>()
  while not @eat('"') {
    is_escaped = @eat('\\')
    byte = @rest.first() else fail bad("A quoted string isn't closed")
    if byte is 0 | '\r' | '\n' or (is_escaped and byte is not '"' | '\\') {
      fail bad("A quoted string has a character that isn't allowed")
    }

    value.push(byte)
    @rest = @rest[1..]
  }

  value
}

// ## Writing

// Returns a string as a response has it: in quotes if it can be, and otherwise as a literal.
pub fn quoted_bytes(bytes: [u8]) -> List<u8> {
  if not bytes.all(byte => byte is ' '..='~') { return concat(["\{{bytes.size}}\r\n", bytes]) }
  var out = List<u8>()
  out.reserve(bytes.size + 2)
  out.push('"')
  for byte in bytes {
    if byte is '"' | '\\' { out.push('\\') }
    out.push(byte)
  }

  out.push('"')
  out
}

// The same, for a response that's built as text.
pub fn quoted(text: Str) -> Text {
  quoted_bytes(text).into_text() else panic("only ASCII was added")
}

// Like `quoted`, but leaves one plain word as it is.
pub fn astring(text: Str) -> Text {
  is_atom = not text.is_empty() and text.bytes.all(byte => atom_chars.has(byte))
  if is_atom { text } else { quoted(text) }
}
