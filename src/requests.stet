// Reads one whole request from a client. A line that ends with {n} goes on with a *literal* of n
// bytes, and then another line.
import server/listener { Connection, EndReason }
import ./messages { max_message_size }
import ./syntax

const max_command_size = 64 << 10  // apart from the message in an APPEND

pub data Request {
  bytes: List<u8>,
  is_whole: Bool,  // If not, the client was about to send a literal that's too large.
}

pub fn read(edit connection: Connection, is_signed_in: Bool) -> Request {
  var line = connection.read_line(max_command_size), bytes = List<u8>()
  has_message = is_signed_in and line.split(' ').get(1)?.equals_no_case_ascii("APPEND") == true
  max_size = max_command_size + if has_message { max_message_size } else { 0 }
  loop {
    bytes.extend(line)
    literal = syntax.literal_announced_by(line) else return Request { bytes, is_whole: true }
    bytes.extend("\r\n")

    if literal.size > max_size - bytes.size {
      // If it's already on its way, its lines mustn't be taken for commands.
      if not literal.client_waits { fail EndReason.too_long }
      return Request { bytes, is_whole: false }
    }

    if literal.client_waits { connection.send("+ Go ahead\r\n") }
    bytes.extend(connection.read_exact(literal.size))
    line = connection.read_line(min(max_command_size, max_size - bytes.size))
  }
}
