// The sections of a message that a client can fetch, such as [HEADER], [2.1] or []<0.4096>.
import extra/mime
import ./messages { Facts }
import ./outlines { Outline }
import ./syntax { bad, Reader }

// `path` is the numbers that lead to a MIME part, and is empty for the message itself.
pub data Section { path: List<Int> = [], kind: Kind }

pub type Kind = whole | header | text | fields(names: List<Text>, are_excluded: Bool) | mime_header

// The bytes at start..end.
pub data ByteRange { start: Size, end: Size } where start <= end

// The stretch of a message that has been read from the disk.
pub data Excerpt { start: Size = 0, bytes: List<u8> = [] }

pub fn Excerpt.at(self, range: ByteRange) -> [u8] {
  @bytes[range.start - @start..range.end - @start]
}

// Returns the bytes of `range` that a partial fetch asks for, which it counts from the range's
// start.
pub fn ByteRange.narrowed(self, partial: ByteRange?) -> ByteRange {
  // A partial fetch gets every byte that it names and the section has, and no other.
  claim if partial is some(wanted) {
    every at: Int {
      (result.start <= at < result.end) == (at < @end and wanted.start <= at - @start < wanted.end)
    }
  } else {
    result == self
  }

  wanted = partial else return self
  ByteRange { start: min(@start + wanted.start, @end), end: min(@start + wanted.end, @end) }
}

// ## Parsing

const name_chars = ascii_set_where(c => c.is_letter() or c == '.')

// Reads what's between the square brackets.
pub fn parse(edit reader: Reader) -> Section {
  if reader.is_at(']') { return Section { kind: :whole } }
  var path = List<Int>()
  while reader.is_at_digit() {
    number = reader.number()
    if number == 0 { fail bad("Parts are numbered from 1") }
    path.push(number)
    if not reader.eat('.') { return Section { path, kind: :whole } }
  }

  kind: Kind = match reader.run_of(name_chars, "a section").upper_ascii() {
    "HEADER" => :header
    "TEXT" => :text
    "HEADER.FIELDS" => :fields(parse_field_names(edit reader), false)
    "HEADER.FIELDS.NOT" => :fields(parse_field_names(edit reader), true)
    "MIME" if not path.is_empty() => :mime_header
    else => fail bad("Unknown section")
  }

  Section { path, kind }
}

fn parse_field_names(edit reader: Reader) -> List<Text> {
  var names = List<Text>()
  reader.space()
  reader.skip('(')
  loop {
    names.push(reader.astring().utf8_lossy())
    if reader.eat(')') { return names }
    reader.space()
  }
}

// Reads <START.COUNT> if it's there.
pub fn parse_partial(edit reader: Reader) -> ByteRange? {
  if not reader.eat('<') { return none }
  start = Int(reader.number())
  reader.skip('.')
  count = reader.number()
  reader.skip('>')
  if count == 0 { fail bad("A range needs at least one byte") }
  ByteRange { start, end: start + count }
}

// ## Fetching

// What a response has between the square brackets.
pub fn Section.label(self) -> Text {
  var words = @path.map(number => "{number}")
  match @kind {
    :whole => {}
    :header => words.push("HEADER")
    :text => words.push("TEXT")
    :mime_header => words.push("MIME")
    :fields(names, are_excluded) => {
      listed = names.map(name => syntax.astring(name)).join(" ")
      words.push("HEADER.FIELDS{if are_excluded { ".NOT" } else { "" }} ({listed})")
    }
  }

  words.join(".")
}

// The stretch of the message that `bytes` needs, or none if the message has no such part. Only a
// section with a path needs the outline.
pub fn Section.source(self, partial: ByteRange?, facts: Facts, outline: Outline?) -> ByteRange? {
  range = if @path.is_empty() {
    @range_in_message(facts)
  } else {
    try @range_in_part(outline else panic("the message's parts haven't been found"))
  }

  if @kind is :fields(_, _) { range } else { range.narrowed(partial) }
}

fn Section.range_in_message(self, facts: Facts) -> ByteRange {
  match @kind {
    :whole => ByteRange { start: 0, end: facts.size }
    :header | :mime_header | :fields(_, _) => ByteRange { start: 0, end: facts.header_size }
    :text => ByteRange { start: facts.header_size, end: facts.size }
  }
}

fn Section.range_in_part(self, message: Outline) -> ByteRange? {
  part = try message.part_at(@path)
  match @kind {
    :whole => part.body
    :mime_header => part.header
    :header | :fields(_, _) => (try part.attached()).header
    :text => (try part.attached()).body
  }
}

// Returns what to send, given the bytes at `source`.
pub fn Section.bytes(self, partial: ByteRange?, source: [u8]) -> List<u8> {
  :fields(names, are_excluded) = @kind else return copy source
  cut_to(chosen_fields(mime.Headers.parse(source), names, are_excluded), partial)
}

fn cut_to(bytes: [u8], partial: ByteRange?) -> List<u8> {
  range = ByteRange { start: 0, end: bytes.size }.narrowed(partial)
  copy bytes[range.start..range.end]
}

// The fields are as they were sent, and a blank line follows them.
fn chosen_fields(headers: mime.Headers, names: [Text], are_excluded: Bool) -> List<u8> {
  listed = Set.of(names.map(name => name.lower_ascii()))
  var out = List<u8>()
  for field in headers.fields() {
    if listed.has(field.name.lower_ascii()) == are_excluded { continue }
    out.extend(field.raw)
    if not field.raw.ends_with("\n") { out.extend("\r\n") }
  }

  out.extend("\r\n")
  out
}
