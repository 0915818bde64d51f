// Reads an ENVELOPE as a client does, and builds fields of addresses for it, sound and damaged.
import extra/mime
import ./structure
import ./syntax { Reader }

// A group's start has only a mailbox, which is its name, and its end has nothing.
pub data Address { name: List<u8>?, mailbox: List<u8>?, host: List<u8>? }

pub data Envelope {
  date: List<u8>?,
  subject: List<u8>?,
  addresses: Map<Text, List<Address>>,  // by the name of their field
  in_reply_to: List<u8>?,
  message_id: List<u8>?,
}

pub const fields_of_addresses: List<Text> = ["From", "Sender", "Reply-To", "To", "Cc", "Bcc"]

pub type AddressField = Int where 0 <= it < 6  // one of those

pub fn envelope_of(header: [u8]) -> Envelope {
  response = structure.envelope(mime.Headers.parse(header))
  var reader = Reader(response)
  reader.skip('(')
  (date, subject) = (read_string(edit reader), read_string(edit reader))
  var addresses = Map<Text, List<Address>>()
  for name in fields_of_addresses { addresses[name] = read_addresses(edit reader) }
  (in_reply_to, message_id) = (read_string(edit reader), read_string(edit reader))
  reader.skip(')')
  reader.end()
  Envelope { date, subject, addresses, in_reply_to, message_id }
}

// This and the next also skip a space that follows.
pub fn read_string(edit reader: Reader) -> List<u8>? {
  value: List<u8>? = if reader.eat_word("NIL") { none } else { reader.astring() }
  _ = reader.eat(' ')
  value
}

fn read_addresses(edit reader: Reader) -> List<Address> {
  var addresses = List<Address>()
  if reader.eat_word("NIL ") { return addresses }
  reader.skip('(')
  while reader.eat('(') {
    [name, _, mailbox, host] =
      List.filled_by(4, _ => read_string(edit reader)) else panic("there are four")
    addresses.push(Address { name, mailbox, host })
    reader.skip(')')
  }

  reader.skip(')')
  reader.space()
  addresses
}

// The name and the address that a client shows.
pub fn Address.shown(self) -> List<Text> {
  mailbox = @mailbox else return []
  host = @host else return [mime.decode_header_text(mailbox)]
  address = if host.is_empty() { copy mailbox } else { concat([mailbox, "@", host]) }
  names: List<Text> = if @name is some(name) { [mime.decode_header_text(name)] } else { [] }
  names + [address.utf8_lossy(), mime.decode_header_text(address)]
}

pub table Token | spelling: [u8] {
  word          | "Ann"
  other_word    | "lee"
  space         | " "
  fold          | "\r\n\t"
  dot           | "."
  at            | "@"
  comma         | ","
  colon         | ":"
  semicolon     | ";"
  quote         | `"`
  backslash     | `\`
  open          | "<"
  close         | ">"
  parenthesis   | "("
  comment       | "(c)"
  quoted        | `"Q \(x\) \"y\""`
  address       | "<cy@example.com>"
  obsolete      | "<@relay:cy (c) @ example . com>"
  utf8          | "Jörg"
  eight_bit     | [0xc4, 0xc1]
  encoded       | "=?iso-8859-1?Q?M=FCller,_J?="
  encoded_twice | "=?utf-8?Q?=3D=3Futf-8=3FQ=3Fa=3D62c=3F=3D?="
}

pub fn field_of(name: Str, tokens: [Token]) -> List<u8> {
  var field = concat([name, ": "])
  for token in tokens { field.extend(token.spelling) }
  concat([field, "\r\n"])
}
