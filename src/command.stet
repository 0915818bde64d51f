// The commands that a client may send, and their parser.
import ./folder_names
import ./syntax { bad, Reader }

pub type Command =
  | capability
  | noop
  | logout
  | login(user: Text, password: List<u8>)
  | unsupported
  | for_user(UserCommand)

// These need a user who has signed in.
pub type UserCommand =
  | create(folder: Text)
  | subscribe(folder: Text, is_subscribed: Bool)
  | list(pattern: Text, only_subscribed: Bool)

// Parses all that follows a command's tag.
pub fn parse(edit reader: Reader) -> Command {
  reader.space()
  command: Command = match reader.keyword() {
    "CAPABILITY" => :capability
    "NOOP" => :noop
    "LOGOUT" => :logout
    "LOGIN" => parse_login(edit reader)
    "CREATE" => :for_user(:create(parse_folder(edit reader).trim_suffix("/")))
    "SUBSCRIBE" => :for_user(:subscribe(parse_folder(edit reader), true))
    "UNSUBSCRIBE" => :for_user(:subscribe(parse_folder(edit reader), false))
    "LIST" => :for_user(:list(parse_pattern(edit reader), false))
    "LSUB" => :for_user(:list(parse_pattern(edit reader), true))

    // Clients may try these, and can do without them.
    "AUTHENTICATE" | "STARTTLS" | "ID" | "DELETE" | "RENAME" => return :unsupported
    else => fail bad("Unknown command")
  }

  reader.end()
  command
}

// Each of the functions below begins at the space before its first argument.

fn parse_login(edit reader: Reader) -> Command {
  reader.space()
  user = reader.astring().utf8_lossy()
  reader.space()
  :login(user, reader.astring())
}

fn parse_folder(edit reader: Reader) -> Text {
  reader.space()
  folder_names.canonical(reader.astring().utf8_lossy())
}

// Joins the reference and the pattern, unless the pattern is empty.
fn parse_pattern(edit reader: Reader) -> Text {
  reader.space()
  reference = reader.astring().utf8_lossy()
  reader.space()
  pattern = reader.pattern()
  if reference.size + pattern.size > folder_names.max_pattern_size {
    fail bad("That pattern is too long")
  }

  if pattern.is_empty() { "" } else { folder_names.canonical(reference + pattern) }
}
