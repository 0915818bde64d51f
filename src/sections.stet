// The sections of a message that a client can fetch, such as [HEADER], [2.1] or []<0.4096>.
import extra/mime
import ./messages { Facts }
import ./syntax { bad, Reader }

// `path` is the numbers that lead to a MIME part, and is empty for the message itself.
pub data Section { path: List<Int> = [], kind: Kind }

pub type Kind = whole | header | text | fields(names: List<Text>, are_excluded: Bool) | mime_header

// The bytes at start..end.
pub data ByteRange { start: Size, end: Size } where start <= end

// The stretch of a message that has been read from the disk.
pub data Excerpt { start: Size = 0, bytes: List<u8> = [] }

pub fn Excerpt.at(self, range: ByteRange) -> [u8] {
  @bytes[range.start - @start..range.end - @start]
}

// Returns the bytes of `range` that a partial fetch asks for, which it counts from the range's
// start.
pub fn ByteRange.narrowed(self, partial: ByteRange?) -> ByteRange {
  // A partial fetch gets every byte that it names and the section has, and no other.
  claim if partial is some(wanted) {
    every at: Int {
      (result.start <= at < result.end) == (at < @end and wanted.start <= at - @start < wanted.end)
    }
  } else {
    result == self
  }

  wanted = partial else return self
  ByteRange { start: min(@start + wanted.start, @end), end: min(@start + wanted.end, @end) }
}

// ## Parsing

const name_chars = ascii_set_where(c => c.is_letter() or c == '.')

// Reads what's between the square brackets.
pub fn parse(edit reader: Reader) -> Section {
  if reader.is_at(']') { return Section { kind: :whole } }
  var path = List<Int>()
  while reader.is_at_digit() {
    number = reader.number()
    if number == 0 { fail bad("Parts are numbered from 1") }
    path.push(number)
    if not reader.eat('.') { return Section { path, kind: :whole } }
  }

  kind: Kind = match reader.run_of(name_chars, "a section").upper_ascii() {
    "HEADER" => :header
    "TEXT" => :text
    "HEADER.FIELDS" => :fields(parse_field_names(edit reader), false)
    "HEADER.FIELDS.NOT" => :fields(parse_field_names(edit reader), true)
    "MIME" if not path.is_empty() => :mime_header
    else => fail bad("Unknown section")
  }

  Section { path, kind }
}

fn parse_field_names(edit reader: Reader) -> List<Text> {
  var names = List<Text>()
  reader.space()
  reader.skip('(')
  loop {
    names.push(reader.astring().utf8_lossy())
    if reader.eat(')') { return names }
    reader.space()
  }
}

// Reads <START.COUNT> if it's there.
pub fn parse_partial(edit reader: Reader) -> ByteRange? {
  if not reader.eat('<') { return none }
  start = Int(reader.number())
  reader.skip('.')
  count = reader.number()
  reader.skip('>')
  if count == 0 { fail bad("A range needs at least one byte") }
  ByteRange { start, end: start + count }
}

// ## Fetching

// What a response has between the square brackets.
pub fn Section.label(self) -> Text {
  var words = @path.map(number => "{number}")
  match @kind {
    :whole => {}
    :header => words.push("HEADER")
    :text => words.push("TEXT")
    :mime_header => words.push("MIME")
    :fields(names, are_excluded) => {
      listed = names.map(name => syntax.astring(name)).join(" ")
      words.push("HEADER.FIELDS{if are_excluded { ".NOT" } else { "" }} ({listed})")
    }
  }

  words.join(".")
}

// The stretch of the message that `bytes` needs.
pub fn Section.source(self, partial: ByteRange?, facts: Facts) -> ByteRange {
  whole = ByteRange { start: 0, end: facts.size }
  header = ByteRange { start: 0, end: facts.header_size }
  if not @path.is_empty() { return whole }
  match @kind {
    :whole => whole.narrowed(partial)
    :header | :mime_header => header.narrowed(partial)
    :text => ByteRange { start: facts.header_size, end: facts.size }.narrowed(partial)
    :fields(_, _) => header
  }
}

// It's none if the message has no such part.
pub fn Section.bytes(self, partial: ByteRange?, facts: Facts, excerpt: Excerpt) -> List<u8>? {
  source = excerpt.at(@source(partial, facts))
  if not @path.is_empty() { return @bytes_in_part(source, partial) }
  :fields(names, are_excluded) = @kind else return copy source
  cut_to(chosen_fields(mime.Headers.parse(source), names, are_excluded), partial)
}

fn Section.bytes_in_part(self, message: [u8], partial: ByteRange?) -> List<u8>? {
  // A malformed message is served as far as it can be read.
  (root, _) = mime.parse(message, mime.Limits {})
  part = try part_of_message(root, @path)
  match @kind {
    :whole => cut_to(part.body, partial)
    :mime_header => cut_to(part.headers.raw, partial)
    :header => cut_to((try attached_message(part)).headers.raw, partial)
    :text => cut_to((try attached_message(part)).body, partial)
    :fields(names, are_excluded) => {
      cut_to(chosen_fields((try attached_message(part)).headers, names, are_excluded), partial)
    }
  }
}

// A message that isn't a multipart has its body as part 1, and so does one with no readable parts.
fn part_of_message(message: mime.Part, path: [Int]) -> read mime.Part? {
  if message.is_multipart and not message.parts.is_empty() { return part_within(message, path) }
  if path.first() == 1 { part_within(message, path[1..]) } else { none }
}

fn part_within(part: mime.Part, path: [Int]) -> read mime.Part? {
  number = path.first() else return part
  if part.is_multipart {
    return part_within(try part.parts.get(number - 1), path[1..])
  }

  part_of_message(try attached_message(part), path)
}

pub fn attached_message(part: mime.Part) -> read mime.Part? {
  if part.is_multipart { none } else { part.parts.first() }
}

fn cut_to(bytes: [u8], partial: ByteRange?) -> List<u8> {
  range = ByteRange { start: 0, end: bytes.size }.narrowed(partial)
  copy bytes[range.start..range.end]
}

// The fields are as they were sent, and a blank line follows them.
fn chosen_fields(headers: mime.Headers, names: [Text], are_excluded: Bool) -> List<u8> {
  listed = Set.of(names.map(name => name.lower_ascii()))
  var out = List<u8>()
  for field in headers.fields() {
    if listed.has(field.name.lower_ascii()) == are_excluded { continue }
    out.extend(field.raw)
    if not field.raw.ends_with("\n") { out.extend("\r\n") }
  }

  out.extend("\r\n")
  out
}
