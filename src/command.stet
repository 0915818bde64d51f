// The commands that a client may send, and their parser.
import ./conditions { Query }
import ./dates { DateTime }
import ./fetch
import ./flags { FlagChange, Flags }
import ./folder_names
import ./messages { max_message_size }
import ./number_sets
import ./refusal { No }
import ./selection { Numbering, Targets }
import ./syntax { bad, Reader }

pub type Command =
  | capability
  | noop
  | logout
  | login(user: Text, password: List<u8>)
  | unsupported
  | select(folder: Text, is_read_only: Bool)
  | unselect
  | close
  | check
  | for_user(UserCommand)
  | in_folder(FolderCommand)

// These need a user who has signed in.
pub type UserCommand =
  | create(folder: Text)
  | rename(old_name: Text, new_name: Text)
  | delete(folder: Text)
  | subscribe(folder: Text, is_subscribed: Bool)
  | list(pattern: Text, only_subscribed: Bool)
  | status(folder: Text, items: List<StatusItem>)
  | append(Append)

// These need a folder that's open.
pub type FolderCommand =
  | fetch(Targets, List<fetch.Item>)
  | store(targets: Targets, change: FlagChange, is_silent: Bool)
  | search(query: Query, answer_by: Numbering)
  | copy_to(targets: Targets, folder: Text)
  | move_to(targets: Targets, folder: Text)
  | expunge(only: Targets?)

// Whether purges may be announced in the response. A client can send several commands that use
// positions without waiting, so those mustn't shift between them (RFC 3501, section 7.4.1).
pub fn Command.lets_positions_shift(self) -> Bool {
  :in_folder(action) = self else return true
  action.lets_positions_shift()
}

// NOOP counts, since it asks for the folder's news.
pub fn Command.uses_open_folder(self) -> Bool {
  self is :noop | :unselect | :close | :check | :in_folder(_)
}

pub fn FolderCommand.lets_positions_shift(self) -> Bool {
  match self {
    :fetch(targets, _) | :store(targets, _, _) => targets.by is :uid
    :search(_, by) => by is :uid
    :expunge(_) | :copy_to(_, _) | :move_to(_, _) => true
  }
}

pub fn FolderCommand.sets(self) -> List<Targets> {
  match self {
    :fetch(targets, _) | :store(targets, _, _) => [targets]
    :copy_to(targets, _) | :move_to(targets, _) => [targets]
    :expunge(some(targets)) => [targets]
    :expunge(none) => []
    :search(query, _) => query.sets
  }
}

pub type StatusItem = messages | recent | uidnext | uidvalidity | unseen

pub data Append { folder: Text, flags: Flags, received: DateTime?, bytes: List<u8> }
  where bytes.size <= max_message_size

// Parses all that follows a command's tag.
pub fn parse(edit reader: Reader) -> Command {
  reader.space()
  parse_named(reader.keyword(), edit reader)
}

// Parses all that follows a command's first word.
fn parse_named(name: Str, edit reader: Reader) -> Command {
  // **Positions.** These three hold positions still. No other command holds news.
  claim if succeeds {
    result.lets_positions_shift() == (name is not "FETCH" | "STORE" | "SEARCH")
  }

  // **Reading.** EXAMINE opens a folder only for reading, and only SELECT opens one for writing.
  claim if succeeds { (result is :select(_, true)) == (name == "EXAMINE") }
  claim if succeeds { (result is :select(_, false)) == (name == "SELECT") }

  command: Command = match name {
    "CAPABILITY" => :capability
    "NOOP" => :noop
    "LOGOUT" => :logout
    "LOGIN" => parse_login(edit reader)
    "SELECT" => :select(parse_folder(edit reader), false)
    "EXAMINE" => :select(parse_folder(edit reader), true)
    "UNSELECT" => :unselect
    "CLOSE" => :close
    "CHECK" => :check
    "CREATE" => :for_user(:create(parse_folder(edit reader).trim_suffix("/")))
    "RENAME" => :for_user(:rename(parse_folder(edit reader), parse_folder(edit reader)))
    "DELETE" => :for_user(:delete(parse_folder(edit reader)))
    "SUBSCRIBE" => :for_user(:subscribe(parse_folder(edit reader), true))
    "UNSUBSCRIBE" => :for_user(:subscribe(parse_folder(edit reader), false))
    "LIST" => :for_user(:list(parse_pattern(edit reader), false))
    "LSUB" => :for_user(:list(parse_pattern(edit reader), true))
    "STATUS" => :for_user(:status(parse_folder(edit reader), parse_status_items(edit reader)))
    "APPEND" => :for_user(:append(parse_append(edit reader)))

    // Clients may try these, and can do without them.
    "AUTHENTICATE" | "STARTTLS" | "ID" => return :unsupported
    "UID" => {
      reader.space()
      :in_folder(parse_folder_command(reader.keyword(), :uid, edit reader))
    }
    else => :in_folder(parse_folder_command(name, :position, edit reader))
  }

  reader.end()
  command
}

// Each of the functions below begins at the space before its first argument.

fn parse_folder_command(name: Str, by: Numbering, edit reader: Reader) -> FolderCommand {
  match name {
    "FETCH" => {
      targets = parse_targets(edit reader, by)
      reader.space()
      :fetch(targets, fetch.parse_items(edit reader))
    }
    "STORE" => parse_store(edit reader, by)
    "SEARCH" => {
      reader.space()
      :search(conditions.parse(edit reader), by)
    }
    "COPY" => :copy_to(parse_targets(edit reader, by), parse_folder(edit reader))
    "MOVE" => :move_to(parse_targets(edit reader, by), parse_folder(edit reader))
    "EXPUNGE" => :expunge(if by is :uid { parse_targets(edit reader, by) } else { none })
    else => fail bad("Unknown command")
  }
}

fn parse_store(edit reader: Reader, by: Numbering) -> FolderCommand {
  targets = parse_targets(edit reader, by)
  reader.space()
  item = reader.keyword()
  reader.space()
  named = flags.parse(edit reader)
  change: FlagChange = match item.trim_suffix(".SILENT") {
    "FLAGS" => :replace(named)
    "+FLAGS" => :add(named)
    "-FLAGS" => :remove(named)
    else => fail bad("Only flags can be stored")
  }

  :store(targets, change, item.ends_with(".SILENT"))
}

fn parse_targets(edit reader: Reader, by: Numbering) -> Targets {
  reader.space()
  Targets { set: number_sets.parse(edit reader), by }
}

fn parse_login(edit reader: Reader) -> Command {
  reader.space()
  user = reader.astring().utf8_lossy()
  reader.space()
  :login(user, reader.astring())
}

fn parse_folder(edit reader: Reader) -> Text {
  reader.space()
  folder_names.canonical(reader.astring().utf8_lossy())
}

// Joins the reference and the pattern, unless the pattern is empty.
fn parse_pattern(edit reader: Reader) -> Text {
  reader.space()
  reference = reader.astring().utf8_lossy()
  reader.space()
  pattern = reader.pattern()
  if reference.size + pattern.size > folder_names.max_pattern_size {
    fail bad("That pattern is too long")
  }

  if pattern.is_empty() { "" } else { folder_names.canonical(reference + pattern) }
}

fn parse_status_items(edit reader: Reader) -> List<StatusItem> {
  var items = List<StatusItem>()
  reader.space()
  reader.skip('(')
  loop {
    item = StatusItem.from_name(reader.keyword().lower_ascii()) else fail bad("Unknown status item")
    items.push_unique(item)
    if reader.eat(')') { return items }
    reader.space()
  }
}

fn parse_append(edit reader: Reader) -> Append {
  folder = parse_folder(edit reader)
  var first_flags = Flags {}
  var received: DateTime? = none
  reader.space()
  if reader.is_at('(') {
    first_flags = flags.parse(edit reader)
    reader.space()
  }

  if reader.is_at('"') {
    received = dates.parse_date_time(edit reader)
    reader.space()
  }

  bytes = reader.literal()
  if bytes.size > max_message_size { fail No.too_big }
  Append { folder, flags: first_flags, received, bytes }
}
