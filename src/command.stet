// The commands that a client may send, and their parser.
import ./syntax { bad, Reader }

pub type Command = capability | noop | logout | login(user: Text, password: List<u8>) | unsupported

// Parses all that follows a command's tag.
pub fn parse(edit reader: Reader) -> Command {
  reader.space()
  command: Command = match reader.keyword() {
    "CAPABILITY" => :capability
    "NOOP" => :noop
    "LOGOUT" => :logout
    "LOGIN" => parse_login(edit reader)

    // Clients may try these, and can do without them.
    "AUTHENTICATE" | "STARTTLS" | "ID" | "DELETE" | "RENAME" => return :unsupported
    else => fail bad("Unknown command")
  }

  reader.end()
  command
}

fn parse_login(edit reader: Reader) -> Command {
  reader.space()
  user = reader.astring().utf8_lossy()
  reader.space()
  :login(user, reader.astring())
}
