// The commands that work on the messages in the open folder.
import server/listener { Connection }
import ./command { FolderCommand }
import ./fetch { Item }
import ./refusal { No }
import ./selection { Selection, Targets }
import ./state { database }

// A long response is sent whenever this much of it is ready.
const send_size = 64 << 10

// Sends the command's untagged responses, and returns the text for its OK.
pub fn run(edit connection: Connection, edit selection: Selection, command: FolderCommand) -> Text {
  match command {
    :fetch(targets, items) => fetch_all(edit connection, edit selection, targets, items)
  }

  "Done"
}

fn fetch_all(
  edit connection: Connection,
  edit selection: Selection,
  targets: Targets,
  asked: [Item],
) {
  var items = copy asked, out = List<u8>(), missed_any = false
  if targets.by is :uid and not items.has(:uid) { items.insert(0, :uid) }
  for index in selection.indexes_of(targets) {
    uid = selection.picture[index].uid
    message = database.state().message(selection.folder, uid) else {
      missed_any = true
      continue
    }

    out.extend("* {index + 1} FETCH (")
    for at, item in items {
      if at > 0 { out.push(' ') }
      item.write(edit out, uid, message)
    }

    out.extend(")\r\n")
    if items.has(:flags) { selection.record_flags(index, message.flags) }
    if out.size >= send_size { connection.send(replace(edit out, [])) }
  }

  connection.send(out)
  check_none_missed(targets, missed_any)
}

// A position can name a message that another client has purged (RFC 2180). A permanent number that
// names nothing is just ignored.
fn check_none_missed(targets: Targets, missed_any: Bool) {
  if missed_any and targets.by is :position { fail No.already_purged }
}
