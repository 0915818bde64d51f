// The items that FETCH can ask for, and how each is written.
import extra/mime
import ./messages { Facts, Message, Uid }
import ./outlines { Outline }
import ./sections { ByteRange, Excerpt, Section }
import ./structure
import ./syntax { bad, Reader }

pub type Item =
  | uid
  | flags
  | received
  | size
  | envelope
  | structure(is_extended: Bool)
  | body(BodyItem)

pub data BodyItem {
  label: Text,  // its name in the response
  section: Section,
  partial: ByteRange? = none,
  marks_seen: Bool,
}

// ## Parsing

const name_chars = ascii_set_where(c => c.is_letter() or c.is_digit() or c == '.')

pub fn parse_items(edit reader: Reader) -> List<Item> {
  var items = List<Item>()
  is_list = reader.eat('(')
  loop {
    for item in parse_item_or_macro(edit reader) { items.push_unique(item) }
    if not is_list or reader.eat(')') { return items }
    reader.space()
  }
}

fn parse_item_or_macro(edit reader: Reader) -> List<Item> {
  match reader.run_of(name_chars, "an item to fetch").upper_ascii() {
    "FAST" => [:flags, :received, :size]
    "ALL" => [:flags, :received, :size, :envelope]
    "FULL" => [:flags, :received, :size, :envelope, :structure(false)]
    "UID" => [:uid]
    "FLAGS" => [:flags]
    "INTERNALDATE" => [:received]
    "RFC822.SIZE" => [:size]
    "ENVELOPE" => [:envelope]
    "BODYSTRUCTURE" => [:structure(true)]
    "BODY" if not reader.is_at('[') => [:structure(false)]
    "RFC822" => [older_item("RFC822", :whole, marks_seen: true)]
    "RFC822.HEADER" => [older_item("RFC822.HEADER", :header, marks_seen: false)]
    "RFC822.TEXT" => [older_item("RFC822.TEXT", :text, marks_seen: true)]
    "BODY" => [parse_body(edit reader, marks_seen: true)]
    "BODY.PEEK" => [parse_body(edit reader, marks_seen: false)]
    else => fail bad("Unknown item to fetch")
  }
}

fn older_item(label: Str, kind: sections.Kind, marks_seen: Bool) -> Item {
  :body(BodyItem { label, section: Section { kind }, marks_seen })
}

fn parse_body(edit reader: Reader, marks_seen: Bool) -> Item {
  reader.skip('[')
  section = sections.parse(edit reader)
  reader.skip(']')
  partial = sections.parse_partial(edit reader)
  origin = partial.map(range => "<{range.start}>") else ""
  :body(BodyItem { label: "BODY[{section.label()}]{origin}", section, partial, marks_seen })
}

// ## Responding

pub fn Item.marks_seen(self) -> Bool { self is :body(body) and body.marks_seen }

pub fn Item.needs_outline(self) -> Bool { self is :body(body) and not body.section.path.is_empty() }

pub fn Item.needs_parsing(self) -> Bool {
  match self {
    :uid | :flags | :received | :size => false
    :envelope | :structure(_) => true
    :body(body) => body.section.kind is :fields(_, _)
  }
}

fn Item.source(self, facts: Facts, outline: Outline?) -> ByteRange? {
  match self {
    :uid | :flags | :received | :size => none
    :envelope => ByteRange { start: 0, end: facts.header_size }
    :structure(_) => ByteRange { start: 0, end: facts.size }
    :body(body) => body.section.source(body.partial, facts, outline)
  }
}

// The stretch of a message that has to be read from the disk for these items, if any does.
pub fn source_of(items: [Item], facts: Facts, outline: Outline?) -> ByteRange? {
  ranges = items.filter_map(item => item.source(facts, outline))
  ByteRange {
    start: try ranges.map(range => range.start).min(),
    end: try ranges.map(range => range.end).max(),
  }
}

// What has been read of a message's bytes, for some items.
pub data Loaded { excerpt: Excerpt = Excerpt {}, outline: Outline? = none }

// Adds the item's name and value to a response.
pub fn Item.write(self, edit out: List<u8>, uid: Uid, message: Message, loaded: Loaded) {
  excerpt = loaded.excerpt
  match self {
    :uid => out.extend("UID {uid}")
    :flags => out.extend("FLAGS {message.flags.listed()}")
    :received => out.extend("INTERNALDATE {message.facts.received.quoted()}")
    :size => out.extend("RFC822.SIZE {message.facts.size}")
    :envelope => {
      header = excerpt.at(ByteRange { start: 0, end: message.facts.header_size })
      out.extend("ENVELOPE ")
      out.extend(structure.envelope(mime.Headers.parse(header)))
    }
    :structure(is_extended) => {
      whole = excerpt.at(ByteRange { start: 0, end: message.facts.size })
      out.extend(if is_extended { "BODYSTRUCTURE " } else { "BODY " })
      out.extend(structure.of_message(whole, is_extended))
    }
    :body(body) => {
      source = @source(message.facts, loaded.outline) else return out.extend("{body.label} NIL")
      bytes = body.section.bytes(body.partial, excerpt.at(source))
      out.extend("{body.label} \{{bytes.size}}\r\n")
      out.extend(bytes)
    }
  }
}
