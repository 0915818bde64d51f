// mailroom [--data DIR] serve --listen HOST:PORT [--certificate F --key F] [--keep-trash TIME]
// mailroom [--data DIR] set-password USER
// mailroom [--data DIR] restored
//
// A small IMAP server. README.md lists the commands that it knows.
import cli
import io
import net
import system
import tasks
import tls { Tls }
import server/account
import server/config
import server/listener
import server/rules
import server/saved_state
import server/saved_state_disk
import ./keep_time { KeepTime }
import ./privacy
import ./state { database, State, UserName }
import ./sweeper
import ./talk

// A small IMAP server.
data Options {
  data: cli.File?,  // the folder that holds the mail (data by default)
  action: Action,
}

Options is cli.Cli { action as "COMMAND" }

type Action =
  | serve(ServeOptions)           // serve mail clients
  | set_password(user: UserName)  // add a user or change their password, read from standard input
  | restored                      // run this after you put back an older copy of the data

data ServeOptions {
  listen: net.Address,     // where clients connect
  certificate: cli.File?,  // a PEM certificate chain, with which every connection uses TLS
  key: cli.File?,          // the certificate's private key
  keep_trash: KeepTime?,   // purge mail that has been in Trash this long, such as 30d
} where (certificate is none) == (key is none), "--certificate and --key go together"

// The exit code is 2 for a bad option or a missing store, 3 if the data is in use, 4 if it's
// damaged, and 1 for any other failure.
pub fn main() {
  system.private_file_modes()  // so that this machine's other users can't read the mail
  options = cli.read<Options>("mailroom")
  data: Path = options.data?.path() else "data"
  account.reserve_hash_memory()
  match options.action {
    :serve(serve_options) => with saved_state.Store = open_existing(data) { serve(serve_options) }
    :set_password(user) => set_password(data, user)
    :restored => with saved_state.Store = open_existing(data) {
      database.change(rules.no_caller(), (state, tx) => state.renew_validity(tx.now))
    }
  }
}

// Fails if the folder has no store, and then leaves it as it was.
fn open_existing(data: Path) -> saved_state_disk.OpenStore<State> {
  with Env = DataThere {} { saved_state_disk.open_in(database, data) } catch e {
    if not "{e.reason}".starts_with("DATA_THERE:") { fail e }
    fail config.exit_error(
      2,
      "there's no store in {data}. Check --data, or begin one with set-password",
    )
  }
}

// The environment, but with DATA_THERE=1. That's the only way to tell the library not to begin a
// store, and only the library knows whether a folder's files make one.
type DataThere {}

DataThere is Env {
  fn get(self, name: Literal) -> system.Setting? {
    if name == "DATA_THERE" { "1" } else { Env.get(name) }
  }

  forward get_hidden, get_any, args, names
}

fn serve(options: ServeOptions) {
  identity = load_identity(options)
  database.change(rules.no_caller(), (state, tx) => state.begin_numbering(tx.now))
  started_at = Clock.now()
  is_timing = begin_timing(started_at)
  if options.keep_trash is some(time) {
    database.change(rules.no_caller(), (state, tx) => {
      tx.allow_when_full()
      state.keep_trash_for(time.duration)
    })
  }

  var recent_logins = account.MemoryLoginCache.new()
  with account.LoginCache = edit recent_logins {
    database.upkeep().run(() => {
      has_listened = listener.serve(
        options.listen.host,
        options.listen.port,
        talk.options,
        port => Console.line("listening on {options.listen.line_with_port(port)}"),
        connection => {
          if identity is some(ours) {
            connection.start_tls(socket => Tls.accept(socket, ours, [], none) is :secured)
          }

          talk.handle_connection(edit connection)
        },
        talk.send_goodbye,
        background: () => {
          if not is_timing { retry_timing(started_at) }
          sweeper.run()
        },
      )
      if not has_listened { tasks.quit(1) }
    })
  }
}

// Returns whether it was saved. The server starts anyway, since mail can be read from a full disk.
fn begin_timing(started_at: Moment) -> Bool {
  database.change(rules.no_caller(), (state, tx) => {
    tx.allow_when_full()
    state.begin_timing(started_at)
  }) catch e {
    Log.line("can't start the time of older mail in Trash: {e}")
    return false
  }

  true
}

fn retry_timing(started_at: Moment) {
  while tasks.sleep(10s) is :woke {
    if begin_timing(started_at) { return }
  }
}

fn load_identity(options: ServeOptions) -> tls.Identity? {
  config.load_identity((try options.certificate).path(), (try options.key).path())
}

fn set_password(data: Path, user: UserName) {
  password_rules = account.PasswordRules {}
  line = io.read_stdin_line(password_rules.max_bytes)
    else fail cli.invalid("mailroom", "no password was given")
  password = line.utf8() else fail cli.invalid("mailroom", "the password isn't UTF-8")
  hash = account.check_and_hash(password, password_rules)

  // This begins a store if there's none, so it has to wait until the password is accepted.
  with saved_state.Store = saved_state_disk.open_in(database, data) {
    database.change(rules.no_caller(), (state, _) => state.set_password(user, hash))
  }
}
