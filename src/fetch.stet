// FETCH: the items that it can ask for, and how they're loaded, written and sent.
import cores
import error
import tasks
import extra/mime
import server/listener { Connection, EndReason }
import server/store
import ./marking
import ./messages { ContentId, Facts, Message, Uid }
import ./outlines { Outline }
import ./refusal { No }
import ./sections { ByteRange, Excerpt, Section }
import ./selection { Selection, Targets }
import ./state { database, State }
import ./structure
import ./syntax { bad, Reader }

pub type Item =
  | uid
  | flags
  | received
  | size
  | envelope
  | structure(is_extended: Bool)
  | body(BodyItem)

pub data BodyItem {
  label: Text,  // its name in the response
  section: Section,
  partial: ByteRange? = none,
  marks_seen: Bool,
}

// ## Parsing

const name_chars = ascii_set_where(c => c.is_letter() or c.is_digit() or c == '.')

pub fn parse_items(edit reader: Reader) -> List<Item> {
  var items = List<Item>()
  is_list = reader.eat('(')
  loop {
    for item in parse_item_or_macro(edit reader) { items.push_unique(item) }
    if not is_list or reader.eat(')') { return items }
    reader.space()
  }
}

fn parse_item_or_macro(edit reader: Reader) -> List<Item> {
  match reader.run_of(name_chars, "an item to fetch").upper_ascii() {
    "FAST" => [:flags, :received, :size]
    "ALL" => [:flags, :received, :size, :envelope]
    "FULL" => [:flags, :received, :size, :envelope, :structure(false)]
    "UID" => [:uid]
    "FLAGS" => [:flags]
    "INTERNALDATE" => [:received]
    "RFC822.SIZE" => [:size]
    "ENVELOPE" => [:envelope]
    "BODYSTRUCTURE" => [:structure(true)]
    "BODY" if not reader.is_at('[') => [:structure(false)]
    "RFC822" => [older_item("RFC822", :whole, marks_seen: true)]
    "RFC822.HEADER" => [older_item("RFC822.HEADER", :header, marks_seen: false)]
    "RFC822.TEXT" => [older_item("RFC822.TEXT", :text, marks_seen: true)]
    "BODY" => [parse_body(edit reader, marks_seen: true)]
    "BODY.PEEK" => [parse_body(edit reader, marks_seen: false)]
    else => fail bad("Unknown item to fetch")
  }
}

fn older_item(label: Str, kind: sections.Kind, marks_seen: Bool) -> Item {
  :body(BodyItem { label, section: Section { kind }, marks_seen })
}

fn parse_body(edit reader: Reader, marks_seen: Bool) -> Item {
  reader.skip('[')
  section = sections.parse(edit reader)
  reader.skip(']')
  partial = sections.parse_partial(edit reader)
  origin = partial.map(range => "<{range.start}>") else ""
  :body(BodyItem { label: "BODY[{section.label()}]{origin}", section, partial, marks_seen })
}

// ## Writing

fn Item.marks_seen(self) -> Bool { self is :body(body) and body.marks_seen }

fn Item.needs_outline(self) -> Bool { self is :body(body) and not body.section.path.is_empty() }

fn Item.needs_parsing(self) -> Bool {
  match self {
    :uid | :flags | :received | :size => false
    :envelope | :structure(_) => true
    :body(body) => body.section.kind is :fields(_, _)
  }
}

fn Item.source(self, facts: Facts, outline: Outline?) -> ByteRange? {
  match self {
    :uid | :flags | :received | :size => none
    :envelope => ByteRange { start: 0, end: facts.header_size }
    :structure(_) => ByteRange { start: 0, end: facts.size }
    :body(body) => body.section.source(body.partial, facts, outline)
  }
}

// The stretch of a message that has to be read from the disk for these items, if any does.
fn source_of(items: [Item], facts: Facts, outline: Outline?) -> ByteRange? {
  ranges = items.filter_map(item => item.source(facts, outline))
  ByteRange {
    start: try ranges.map(range => range.start).min(),
    end: try ranges.map(range => range.end).max(),
  }
}

// What has been read of a message's bytes, for some items.
data Loaded { excerpt: Excerpt = Excerpt {}, outline: Outline? = none }

// Adds the item's name and value to a response.
fn Item.write(self, edit out: List<u8>, uid: Uid, message: Message, loaded: Loaded) {
  excerpt = loaded.excerpt
  match self {
    :uid => out.extend("UID {uid}")
    :flags => out.extend("FLAGS {message.flags.listed()}")
    :received => out.extend("INTERNALDATE {message.facts.received.quoted()}")
    :size => out.extend("RFC822.SIZE {message.facts.size}")
    :envelope => {
      header = excerpt.at(ByteRange { start: 0, end: message.facts.header_size })
      out.extend("ENVELOPE ")
      out.extend(structure.envelope(mime.Headers.parse(header)))
    }
    :structure(is_extended) => {
      whole = excerpt.at(ByteRange { start: 0, end: message.facts.size })
      out.extend(if is_extended { "BODYSTRUCTURE " } else { "BODY " })
      out.extend(structure.of_message(whole, is_extended))
    }
    :body(body) => {
      source = @source(message.facts, loaded.outline) else return out.extend("{body.label} NIL")
      bytes = body.section.bytes(body.partial, excerpt.at(source))
      out.extend("{body.label} \{{bytes.size}}\r\n")
      out.extend(bytes)
    }
  }
}

// ## Sending

// A long response is sent whenever this much of it is ready.
const send_size = 64 << 10

// Sends these items of each of the targets.
pub fn send_all(
  edit connection: Connection,
  edit selection: Selection,
  targets: Targets,
  asked: [Item],
) {
  // FETCH goes through just the positions that the client means.
  claim before send_one(_, _, now, index, _) {
    targets.include(old selection.picture, index)
      and now.picture[index].uid == (old selection.picture)[index].uid
  }

  claim if succeeds {
    every index: Size {
      not targets.include(old selection.picture, index) or send_one(index: index) returned _
    }
  }

  var items = copy asked, out = List<u8>(), missed_any = false
  if targets.by is :uid and not items.has(:uid) { items.insert(0, :uid) }
  for index in selection.indexes_of(targets) {
    was_found = send_one(
      edit connection,
      edit out,
      edit selection,
      index,
      items,
    ) catch error.Error(e) {
      connection.send(out)  // The picture counts on the client's getting the earlier messages.
      fail e
    }

    if not was_found { missed_any = true }
  }

  connection.send(out)

  // A position can name a message that another client has purged (RFC 2180). A permanent number
  // that names nothing is just ignored.
  if missed_any and targets.by is :position { fail No.already_purged }
}

// `out` is the output that hasn't been sent yet. Returns false if the message has been purged.
fn send_one(
  edit connection: Connection,
  edit out: List<u8>,
  edit selection: Selection,
  index: Size,
  asked: [Item],
) -> Bool {
  // What it reads and marks seen is the message that the client has at that position.
  claim before State.message(_, folder, uid) {
    folder == old selection.folder and (old selection.picture).get(index)?.uid == uid
  }

  claim before State.change_flags(_, _, uids, _) {
    every uid in uids { (old selection.picture).get(index)?.uid == uid }
  }

  uid = selection.picture[index].uid
  (found, loaded) = load(edit connection, edit selection, uid, asked) else return false
  var message = copy found, items = copy asked
  is_first_reading = items.any(item => item.marks_seen()) and not message.flags.has(:seen)
  if is_first_reading and marking.mark_seen(selection, uid) {
    message.flags = message.flags.after(marking.add_seen)
    if not items.has(:flags) { items.insert(0, :flags) }
  }

  out.extend("* {index + 1} FETCH (")
  for at, item in items {
    if at > 0 { out.push(' ') }
    write_item(edit out, item, uid, message, loaded)
    if out.size >= send_size {
      connection.send(replace(edit out, []))
      if not tasks.yield_now() { fail EndReason.aborted }
    }
  }

  out.extend(")\r\n")
  if items.has(:flags) { selection.record_flags(index, message.flags) }
  true
}

// Parsing this much takes long enough to hold up other clients, so another core does it.
const slow_size = 16 << 10

fn write_item(edit out: List<u8>, item: Item, uid: Uid, message: Message, loaded: Loaded) {
  if loaded.excerpt.bytes.size < slow_size or not item.needs_parsing() {
    return item.write(edit out, uid, message, loaded)
  }

  written = cores.compute(() => {
    var bytes = List<u8>()
    item.write(edit bytes, uid, message, loaded)
    bytes
  })

  // It's too late for NO, since part of the response may have been sent.
  out.append(written else fail EndReason.aborted)
}

// ## Loading

// Returns the message and as many of its bytes as the items need, both from one version of the
// state, so a purge can't come between them.
fn load(
  edit connection: Connection,
  edit selection: Selection,
  uid: Uid,
  items: [Item],
) -> (Message, Loaded)? {
  snapshot = database.state()
  message = try snapshot.message(selection.folder, uid)
  outline = selection.outline_of(message.content)
  if outline is none and items.any(item => item.needs_outline()) {
    whole = ByteRange { start: 0, end: message.facts.size }
    excerpt = read_excerpt(edit connection, snapshot, message.content, whole)
    found = find_outline(excerpt.bytes)
    selection.keep_outline(message.content, found)
    return (message, Loaded { excerpt, outline: found })
  }

  range = source_of(items, message.facts, outline) else return (message, Loaded { outline })
  excerpt = read_excerpt(edit connection, snapshot, message.content, range)
  (message, Loaded { excerpt, outline })
}

fn read_excerpt(
  edit connection: Connection,
  snapshot: Frozen<State>,
  content: ContentId,
  range: ByteRange,
) -> Excerpt {
  // The bytes are in the excerpt, in an item and in the output.
  connection.reserve_memory(3 * (range.end - range.start))
  store.read_state(snapshot, state => state.excerpt(content, range))
}

fn find_outline(message: [u8]) -> Outline {
  if message.size < slow_size { return Outline.of(message) }
  cores.compute(() => Outline.of(message)) else fail EndReason.aborted
}
