// The items that FETCH can ask for, and how each is written.
import ./messages { Message, Uid }
import ./syntax { bad, Reader }

pub type Item = uid | flags | received | size

const name_chars = ascii_set_where(c => c.is_letter() or c.is_digit() or c == '.')

pub fn parse_items(edit reader: Reader) -> List<Item> {
  var items = List<Item>()
  is_list = reader.eat('(')
  loop {
    for item in parse_item_or_macro(edit reader) { items.push_unique(item) }
    if not is_list or reader.eat(')') { return items }
    reader.space()
  }
}

fn parse_item_or_macro(edit reader: Reader) -> List<Item> {
  match reader.run_of(name_chars, "an item to fetch").upper_ascii() {
    "FAST" => [:flags, :received, :size]
    "UID" => [:uid]
    "FLAGS" => [:flags]
    "INTERNALDATE" => [:received]
    "RFC822.SIZE" => [:size]
    else => fail bad("Unknown item to fetch")
  }
}

// Adds the item's name and value to a response.
pub fn Item.write(self, edit out: List<u8>, uid: Uid, message: Message) {
  match self {
    :uid => out.extend("UID {uid}")
    :flags => out.extend("FLAGS {message.flags.listed()}")
    :received => out.extend("INTERNALDATE {message.facts.received.quoted()}")
    :size => out.extend("RFC822.SIZE {message.facts.size}")
  }
}
