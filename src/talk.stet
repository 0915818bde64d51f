// Handles one connection: it reads each command, has the session run it, and sends the result.
import error
import net
import server/listener { Connection, EndReason }
import server/saved_state
import ./command
import ./refusal { Bad, No }
import ./requests { Request }
import ./selection { Selection }
import ./session { capabilities, Session }
import ./state
import ./syntax { Reader }

pub const options: listener.Options = listener.Options {
  idle_timeout: 1m,  // A client gets longer once it has signed in.
  read_timeout: 1m,
  shutdown_timeout: 10s,
  files_per_connection: 0,
  memory_per_connection: 256 << 10,  // That allows for the picture of a folder of 10,000 messages.
}

pub fn handle_connection(edit connection: Connection) {
  // Nothing is saved between commands, or as a client leaves.
  claim never uses saved_state.Database.change except [Session.run]
  claim never uses saved_state.Database.change except [state.change_for]

  var session = Session()
  connection.send("* OK [CAPABILITY {capabilities}] Ready\r\n")
  while not session.is_over {
    connection.mark_idle()  // A shutdown doesn't wait for a connection that is between commands.
    request = requests.read(edit connection, session.is_signed_in())
    answer(edit session, edit connection, request)
  }
}

fn answer(edit session: Session, edit connection: Connection, request: Request) {
  // The command that's run is the one that was parsed, and it decides whether positions may shift.
  // One that can't be parsed might have been a FETCH, so it holds them too.
  claim before Session.run(_, _, run) {
    last command.parse returned parsed and identical(parsed, run)
  }

  claim before Selection.catch_up(_, _, shifts) {
    shifts == any command.parse(_) returned parsed { parsed.lets_positions_shift() }
  }

  // Only the session may put news before a command, since that could change what a position means.
  claim before Session.run(_, _, _) { not Selection.catch_up called }

  // Every response ends with the news.
  claim if succeeds { session.is_over or Session.send_news returned _ }

  var reader = Reader(request.bytes), tag = "*", may_shift = false, uses_folder = false
  status: Text = {
    tag = reader.tag()
    if not request.is_whole { fail No.too_big }
    parsed = command.parse(edit reader)
    may_shift = parsed.lets_positions_shift()
    uses_folder = parsed.uses_open_folder()
    "OK {session.run(edit connection, parsed)}"
  } catch e {
    match e {
      No(refusal) => "NO {refusal.text}"
      Bad(mistake) => {
        // A stranger may be speaking another protocol, so its later lines mustn't run as commands.
        if not session.is_signed_in() { session.end(edit connection, "Sign in first") }
        "BAD {mistake.reason}"
      }
      error.Error(failure) => {
        Log.line("the store failed: {failure}")

        // NO would say that nothing was saved, so the client has to reconnect and look.
        if not failure.had_no_effect() {
          return session.end(edit connection, "[UNAVAILABLE] That may or may not have been saved")
        }

        refusal: No = match failure.status {
          413 => :too_big
          507 => :over_quota
          else => :try_later
        }

        "NO {refusal.text}"
      }
      EndReason(reason) => fail reason
    }
  }

  // This comes last, since the folder may be deleted while the command runs.
  if uses_folder and session.has_lost_its_folder() {
    session.end(edit connection, "The open folder has been deleted")
  }

  session.send_news(edit connection, may_shift)
  connection.send("{tag} {status}\r\n")
}

// The listener calls this whenever a connection ends, unless handle_connection returned normally.
pub fn send_goodbye(socket: net.Conn, reason: EndReason) {
  text = match reason {
    :full => "[UNAVAILABLE] The server is busy"
    :draining => "[UNAVAILABLE] The server is shutting down"
    :idle => "Idle for too long"
    :too_long => "[TOOBIG] That command is too long"
    :stopped(_) | :closed | :aborted => return
  }

  _ = Net.write(socket, "* BYE {text}\r\n")
}
