// A mail client for scenes, which office.tests sets up.
import server/scenarios { write_bytes, write_bytes_until }

pub const try_later = "t NO [UNAVAILABLE] Try again later"

// Sends bytes on the named connection, and returns what arrives, with LF for each CR LF.
pub fn send(connection: Str, bytes: [u8]) -> Text {
  write_bytes(connection, bytes, 1s).bytes().utf8_lossy().replace("\r\n", "\n")
}

// Sends a command with the tag "t", and returns all of the response, with LF between its lines.
pub fn ask(connection: Str, command: Str) -> Text { ask_together(connection, [command]) }

// Like `ask`, but sends several commands without waiting between them.
pub fn ask_together(connection: Str, commands: [Text]) -> Text {
  request = commands.map(command => "t {command}\r\n").join("")
  reply = write_bytes_until(connection, request, 1m, so_far => {
    so_far.bytes().utf8_lossy().lines().count(line => line.starts_with("t ")) >= commands.size
  })

  reply.bytes().utf8_lossy().replace("\r\n", "\n").trim_suffix("\n")
}

pub fn connect(connection: Str) { expect send(connection, "").starts_with("* OK ") }

pub fn sign_in(connection: Str, user: Str = "ann") {
  connect(connection)
  expect ask(connection, "LOGIN {user} \"{user}'s secret\"") == "t OK Done"
}

// `options` is flags or a time, and ends with a space. Returns the message's permanent number.
pub fn append(connection: Str, message: Str, options: Str = "", folder: Str = "INBOX") -> Int {
  appended_uid(ask(connection, "APPEND {folder} {options}\{{message.size}+}\r\n{message}"))
}

pub fn appended_uid(response: Str) -> Int {
  ["t", "OK", "[APPENDUID", _, uid, "Done"] = (response.lines().last() else "").words().list()
    else panic("the message wasn't accepted: {response}")
  uid.trim_suffix("]").to_int() else panic("APPENDUID has no number")
}

// Returns the numbers and bytes of the open folder's messages, as in "1=a 3=c".
pub fn open_mail(connection: Str) -> Text {
  response = ask(connection, "UID FETCH 1:* BODY.PEEK[]").replace("}\n", "} ")
  expect response.ends_with("t OK Done")
  var messages = List<Text>()
  for line in response.lines() {
    if not line.contains("BODY[]") { continue }
    ["*", _, "FETCH", "(UID", uid, "BODY[]", size, rest] =
      line.words().list() else panic("got {line}")
    message = rest.trim_suffix(")")
    expect size == "\{{message.size}}"
    messages.push("{uid}={message}")
  }

  messages.join(" ")
}

// The same for any folder, which the connection then has open.
pub fn mail_in(connection: Str, folder: Str) -> Text {
  expect ask(connection, "EXAMINE {folder}").ends_with("t OK [READ-ONLY] Done")
  open_mail(connection)
}

pub fn validity_of(connection: Str, folder: Str) -> Int {
  response = ask(connection, "STATUS {folder} (UIDVALIDITY)")
  (response.cut_text("UIDVALIDITY ").1 else "").cut(')').0.to_int() else panic("got {response}")
}

// Returns the names that LIST or LSUB gives, with spaces between them.
pub fn folders_listed(connection: Str, command: Str = "LIST") -> Text {
  lines = ask(connection, "{command} \"\" *").lines()
  expect lines.last() == "t OK Done"
  lines[..lines.size - 1].map(line => line.cut_last(' ').1?.trim_chars(`"`) else "").join(" ")
}
