// A message's bytes, which are saved on disk in pieces.
part of state

// So that reading a header or a range doesn't read the rest.
const max_piece_size = 64 << 10

// Whether the content's pieces are these bytes, with no gap and no overlap.
pub spec fn State.holds(self, content: ContentId, bytes: [u8]) -> Bool {
  (bytes.size == 0 or @pieces.row((content, bytes.size)) is not none) and every end: Int {
    if @pieces.row((content, end)) is some(piece) {
      start = end - piece.bytes.size
      0 <= start < end <= bytes.size
        and piece.bytes == bytes[start..end]
        and (start == 0 or @pieces.row((content, start)) is not none)
        and every inside: Int {
          not (start < inside < end) or @pieces.row((content, inside)) is none
        }
    }
  }
}

// No piece has an id that's still to be given out.
spec fn State.has_only_used_ids(self) -> Bool {
  every key: (ContentId, Int) { @pieces.row(key) is none or Int(key.0) <= @contents_added }
}

// A piece ends where the header does.
fn State.add_content(edit self, bytes: [u8], header_size: Size) -> ContentId {
  require header_size <= bytes.size
  claim if (old self).has_only_used_ids() { @holds(result, bytes) and @has_only_used_ids() }

  @contents_added += 1
  content = ContentId(@contents_added)
  var start = 0
  while start < bytes.size {
    // The pieces so far hold the bytes so far.
    invariant if (old self).has_only_used_ids() {
      @holds(content, bytes[..start]) and @has_only_used_ids()
    }

    end = min(start + max_piece_size, if start < header_size { header_size } else { bytes.size })
    @pieces.insert((content, end), Piece { bytes: bytes[start..end] })
    start = end
  }

  content
}

// This may wait for the disk, so call it inside `store.read_state`.
pub fn State.excerpt(self, content: ContentId, range: ByteRange) -> Excerpt {
  // **Mail stays.** Any range reads back as it was saved.
  claim result.start == range.start
  claim every whole: List<u8> {
    if @holds(content, whole) and range.end <= whole.size {
      result.bytes == whole[range.start..range.end]
    }
  }

  var bytes = List<u8>()
  bytes.reserve(range.end - range.start)
  for row in @pieces.all().under(content).after((content, range.start)) {
    invariant every whole: List<u8> {
      if @holds(content, whole) and range.end <= whole.size {
        at = range.start + bytes.size
        at <= range.end
          and bytes == whole[range.start..at]
          and (bytes.size == 0 or @pieces.row((content, at)) is not none)
          and every key: (ContentId, Int) {
            _rest.rows_left().get(key)
              == if key.0 == content and key.1 > at { @pieces.row(key) } else { none }
          }
      }
    }

    (piece, piece_end) = (row.value().bytes, row.key().1)
    piece_start = piece_end - piece.size
    bytes.extend(piece[max(range.start - piece_start, 0)..min(range.end, piece_end) - piece_start])
    if piece_end >= range.end { break }
  }

  if bytes.size != range.end - range.start { panic("a message has lost some of its pieces") }
  Excerpt { start: range.start, bytes }
}

fn State.is_in_use(self, content: ContentId) -> Bool {
  @messages.count_by(it => it.content, content) > 0
}

// Whether each message that went, and wasn't deleted or expired, still has as many copies. It
// counts the change's edits, since `count_by` is slow in a large change.
fn State.keeps_copies_of(self, before: State, now: Moment) -> Bool {
  var gained = Map<ContentId, Int>()
  _ = @messages.all_changes(before.messages, ((id, uid), earlier, later) => {
    if later is none
        and earlier is some(was)
        and not was.flags.has(:deleted)
        and not @is_deleted_folder(id)
        and not before.has_expired(id, uid, now) {
      gained[was.content] = 0
    }

    true
  })

  if gained.is_empty() { return true }
  _ = @messages.all_changes(before.messages, (_, earlier, later) => {
    if earlier is some(was) and gained.has(was.content) { gained[was.content] -= 1 }
    if later is some(new) and gained.has(new.content) { gained[new.content] += 1 }
    true
  })

  gained.all((_, count) => count == 0)
}

fn State.remove_content(edit self, content: ContentId) {
  claim every key: (ContentId, Int) {
    @pieces.row(key) == if key.0 == content { none } else { (old self).pieces.row(key) }
  }

  keys = @pieces.all().under(content).keys()
  for at, removed in keys {
    invariant every key: (ContentId, Int) {
      @pieces.row(key) == if keys[..at].has(key) { none } else { (old self).pieces.row(key) }
    }

    @pieces.remove(removed)
  }
}

pub fn State.needs_sweeping(self) -> Bool { @discarded.all().limit(1).count() > 0 }

// The discarded contents that come after `last`, until there are this many of them or of their
// bytes.
pub fn State.next_discarded(
  self,
  last: ContentId?,
  max_count: Size,
  max_size: Size,
) -> List<ContentId> {
  var batch = List<ContentId>(), total_size = 0
  for (content, size) in @discarded.all().after(last).limit(max_count).to_list() {
    if total_size >= max_size { break }
    batch.push(content)
    total_size += size
  }

  batch
}

// Reads what `sweep` would for this content. Call it inside `store.read_state`, which then fails if
// that can't be read.
pub fn State.read_ahead(self, content: ContentId) {
  if not @is_in_use(content) { _ = @pieces.all().under(content).keys() }
}

// Removes the pieces of those discarded contents that have no copy elsewhere. The store reads each
// piece that it removes, and stops the task if it can't, so call this inside `tasks.isolated`.
pub fn State.sweep(edit self, contents: [ContentId]) {
  claim @keeps_mail_of(old self)

  for content in contents {
    if not @is_in_use(content) { @remove_content(content) }
    @discarded.remove(content)
  }
}
