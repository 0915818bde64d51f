// Where a message's parts are, so that one can be read from the disk without the rest.
import extra/mime
import ./sections { ByteRange }

// A message or a part. The offsets count from the start of the whole message.
pub type Outline {
  pub readonly header: ByteRange,
  pub readonly body: ByteRange,
  is_multipart: Bool,
  parts: List<Outline>,  // If it isn't a multipart, that's any message that it holds.
}

pub fn Outline.of(message: [u8]) -> Outline {
  // A malformed message is served as far as it can be read.
  (root, _) = mime.parse(message, mime.Limits {})
  outline_of(root)
}

fn outline_of(part: mime.Part) -> Outline {
  Outline {
    header: ByteRange { start: part.start, end: part.start + part.headers.raw.size },
    body: ByteRange { start: part.body_start, end: part.end },
    is_multipart: part.is_multipart,
    parts: part.parts.map(inner => outline_of(inner)),
  }
}

// A message that isn't a multipart has its body as part 1, and so does one with no readable parts.
pub fn Outline.part_at(self, path: [Int]) -> read Outline? {
  if @is_multipart and not @parts.is_empty() { return @within(path) }
  if path.first() == 1 { @within(path[1..]) } else { none }
}

fn Outline.within(self, path: [Int]) -> read Outline? {
  number = path.first() else return self
  if @is_multipart { return (try @parts.get(number - 1)).within(path[1..]) }
  (try @attached()).part_at(path)
}

pub fn Outline.attached(self) -> read Outline? {
  if @is_multipart { none } else { @parts.first() }
}

pub fn attached_message(part: mime.Part) -> read mime.Part? {
  if part.is_multipart { none } else { part.parts.first() }
}
