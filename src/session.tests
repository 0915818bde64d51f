// Three clients share a folder, and each keeps its picture of it only from what the server says.
// Those pictures are compared with a plain model of the folder.
import random
import tasks
import server/scenarios { set_disk_fault, wait }
import ./client { append, appended_uid, ask, ask_together, sign_in }
import ./office { with_office }

with scenarios

data Mail { uid: Int, is_deleted: Bool = false, is_seen: Bool = false }

const unfetched = Mail { uid: 0 }

data Client {
  name: Text,
  is_read_only: Bool,
  is_racing: Bool = false,  // whether others may act between two of its commands
  picture: List<Mail> = [],
}

// Returns whether the command got OK.
fn Client.request(edit self, command: Str) -> Bool {
  response = ask(@name, command)
  @apply(command, response)
  response.lines().last()?.starts_with("t OK") == true
}

fn Client.open(edit self) {
  @picture = []
  expect @request(if @is_read_only { "EXAMINE INBOX" } else { "SELECT INBOX" })
}

fn Client.index_of(self, uid: Int) -> Size? { @picture.find_where(mail => mail.uid == uid) }

// Returns how a command begins if it's about this message.
fn Client.aim(self, verb: Str, uid: Int, is_by_uid: Bool) -> Text {
  if is_by_uid { return "UID {verb} {uid}" }
  index = @index_of(uid) else panic("the client has no position for it")
  "{verb} {index + 1}"
}

// Two of them may write.
fn three_clients() -> List<Client> {
  var clients = ["a", "b", "reader"].map(name => Client { name, is_read_only: name == "reader" })
  for edit client in clients {
    sign_in(client.name)
    client.open()
  }

  clients
}

// Applies a response to the picture, and then fetches any new messages.
fn Client.apply(edit self, command: Str, response: Str) {
  @note_lines(command, response)
  while @picture.find(unfetched) is some(index) {
    fetched = ask(@name, "FETCH {index + 1}:{@picture.size} (UID FLAGS)")
    @note_lines("FETCH", fetched)
    if not fetched.ends_with("t OK Done") {
      expect @is_racing and fetched.contains("t NO [EXPUNGEISSUED]")
      @note_lines("NOOP", ask(@name, "NOOP"))
    }
  }
}

fn Client.note_lines(edit self, command: Str, response: Str) {
  for line in response.lines() {
    ["*", number, kind, ..] = line.words().list() else continue
    position = number.to_int() else continue
    match kind {
      "EXPUNGE" => {
        expect not ["FETCH", "STORE", "SEARCH"].any(name => command.starts_with(name))
        _ = @picture.remove(position - 1)
      }
      "EXISTS" => {
        expect position >= @picture.size
        @picture.grow_to(position, unfetched)
      }
      "FETCH" => @note_fetch(position, line)
      else => {}
    }
  }
}

fn Client.note_fetch(edit self, position: Int, line: Str) {
  // It has yet to learn a new message's flags.
  if @picture[position - 1] == unfetched and not line.contains("FLAGS") { return }

  if line.cut_text("UID ").1?.words().first()?.to_int() is some(uid) {
    if @picture[position - 1] == unfetched { @picture[position - 1].uid = uid }
    expect @picture[position - 1].uid == uid
  }

  if line.contains("FLAGS") {
    @picture[position - 1].is_deleted = line.contains(`\Deleted`)
    @picture[position - 1].is_seen = line.contains(`\Seen`)
  }
}

type Model { mail: List<Mail> = [], last_uid: Int = 0 }

fn Model.add(edit self, like: Mail) {
  @last_uid += 1
  @mail.push(Mail { ..like, uid: @last_uid })
}

type Action =
  | deliver
  | poll
  | purge
  | reopen
  | find_deleted
  | purge_one
  | delete
  | undelete
  | read_text
  | duplicate
  | move_to_end

fn take_step(edit model: Model, edit client: Client, action: Action, edit rng: random.Rng) {
  may_write = not client.is_read_only
  is_by_uid = rng.below(3) == 0 or action is :purge_one
  match action {
    :deliver => {
      model.add(Mail { uid: 0 })
      expect append("courier", "mail") == model.last_uid
    }
    :poll => {
      expect client.request("NOOP")
      expect client.picture == model.mail
    }
    :purge => {
      expect client.request("EXPUNGE") == may_write
      if may_write { model.mail.retain(mail => not mail.is_deleted) }
      expect client.picture == model.mail
    }
    :reopen => {
      expect ask(client.name, "CLOSE") == "t OK Done"
      if may_write { model.mail.retain(mail => not mail.is_deleted) }
      client.open()
      expect client.picture == model.mail
    }
    :find_deleted => {
      var expected = "* SEARCH"
      for index, known in client.picture {
        if model.mail.any(mail => mail.uid == known.uid and mail.is_deleted) {
          expected.add(" {if is_by_uid { known.uid } else { index + 1 }}")
        }
      }

      command = if is_by_uid { "UID SEARCH DELETED" } else { "SEARCH DELETED" }
      found = ask(client.name, command)
      expect found.lines().first() == expected
      client.apply(command, found)
    }
    :purge_one | :delete | :undelete | :read_text | :duplicate | :move_to_end => {
      // A client may have learned the latest number on another of its connections.
      is_hearsay = is_by_uid and model.last_uid > 0 and rng.below(3) == 0
      uid = if is_hearsay { model.last_uid } else { rng.choice(client.picture)?.uid else return }
      act_on(edit model, edit client, action, uid, is_by_uid, is_silent: rng.below(2) == 0)
    }
  }

  // No news is held back from a command that goes by permanent numbers.
  if is_by_uid and action is not :deliver { expect client.picture == model.mail }
}

// The model acts on the message that the client means.
fn act_on(
  edit model: Model,
  edit client: Client,
  action: Action,
  uid: Int,
  is_by_uid: Bool,
  is_silent: Bool,
) {
  may_write = not client.is_read_only
  index = model.mail.find_where(mail => mail.uid == uid)
  is_accepted = index is not none or is_by_uid
  if action is :purge_one {
    expect client.request("UID EXPUNGE {uid}") == may_write
    if may_write {
      model.mail.retain(mail => mail.uid != uid or not mail.is_deleted)
    }
  } else if action is :duplicate {
    expect client.request("{client.aim("COPY", uid, is_by_uid)} INBOX") == is_accepted
    if index is some(at) { model.add(model.mail[at]) }
    expect client.picture == model.mail
  } else if action is :move_to_end {
    expect client.request("{client.aim("MOVE", uid, is_by_uid)} INBOX")
      == (may_write and is_accepted)
    if may_write and index is some(at) { model.add(model.mail.remove(at)) }
    expect client.picture == model.mail
  } else if action is :read_text {
    expect client.request("{client.aim("FETCH", uid, is_by_uid)} BODY[TEXT]") == is_accepted
    if may_write and index is some(at) { model.mail[at].is_seen = true }
  } else {
    is_deleted = action is :delete
    item = "{if is_deleted { "+" } else { "-" }}FLAGS{if is_silent { ".SILENT" } else { "" }}"
    if may_write and is_silent and client.index_of(uid) is some(known) {
      client.picture[known].is_deleted = is_deleted
    }

    expect client.request("{client.aim("STORE", uid, is_by_uid)} {item} \\Deleted")
      == (may_write and (is_accepted or is_silent))
    if may_write and index is some(at) { model.mail[at].is_deleted = is_deleted }
  }
}

test "each client's picture follows the folder, whatever the others do" {
  set_time_limit(120s)
  var rng = random.new(each(1, 2, 3, 4))
  with_office(() => {
    sign_in("courier")
    var model = Model {}, clients = three_clients()
    for _ in 0..600 {
      // Deleting is likelier than the rest, which keeps the folder small and its purges many.
      action = Action.all.get(rng.below(Action.all.size + 2)) else :delete
      take_step(edit model, edit clients[rng.below(clients.size)], action, edit rng)
    }

    for edit client in clients { take_step(edit model, edit client, :poll, edit rng) }
    expect model.last_uid > model.mail.size + 20
  })
}

// ## Clients that act at once

// What the clients meant to do, by permanent numbers. No step undoes another, so the folder has to
// end up the same in whatever order the server takes them.
data Intents { delivered: List<Int> = [], deleted: List<Int> = [], seen: List<Int> = [] }

fn Client.work(edit self, seed: Int) -> Intents {
  var rng = random.new(seed), intents = Intents {}
  for _ in 0..80 {
    wait(Duration.from_ms(1 + rng.below(100)))
    match if @picture.is_empty() { 0 } else { rng.below(9) } {
      0..=2 => {
        response = ask(@name, "APPEND INBOX \{4+}\r\nmail")
        intents.delivered.push(appended_uid(response))
        @apply("APPEND", response)
      }
      3 | 4 => expect @request("EXPUNGE") != @is_read_only
      5 => {
        expect ask(@name, "CLOSE") == "t OK Done"
        @open()
      }
      else => @delete_and_read(edit intents, edit rng)
    }
  }

  intents
}

// Sends its commands together, so they all go by the picture as it was before the first.
fn Client.delete_and_read(edit self, edit intents: Intents, edit rng: random.Rng) {
  (to_delete, to_read) = (1 + rng.below(@picture.size), 1 + rng.below(@picture.size))
  commands: List<Text> = [
    "STORE {to_delete} +FLAGS.SILENT \\Deleted",
    "SEARCH DELETED",
    "FETCH {to_read} (UID BODY[TEXT])",
  ]

  if not @is_read_only {
    @picture[to_delete - 1].is_deleted = true
    intents.deleted.push(@picture[to_delete - 1].uid)
    intents.seen.push(@picture[to_read - 1].uid)
  }

  @apply("STORE", ask_together(@name, commands))
}

test "clients that act at once change just the messages that they meant to" {
  set_time_limit(120s)
  seed = each(10, 20, 30, 40)
  with_office(() => {
    var clients = three_clients()
    for edit client in clients { client.is_racing = true }
    set_disk_fault(:slow(40ms))  // So that commands begin and end while others are being saved.
    outcomes = tasks.map_index(3, at => {
      var client = copy clients[at]
      intents = client.work(seed + at)
      (client, intents)
    })

    delivered = outcomes.flat_map(((_, intents)) => intents.delivered).sorted()
    deleted = outcomes.flat_map(((_, intents)) => intents.deleted)
    seen = outcomes.flat_map(((_, intents)) => intents.seen)
    expect delivered == List.filled_by(delivered.size, index => index + 1) and deleted.size > 20

    kept = delivered.filter(uid => not deleted.has(uid))
    clients = outcomes.map(((client, _)) => client)
    for edit client in clients {
      expect client.request(if client.is_read_only { "NOOP" } else { "EXPUNGE" })
      expect client.picture == kept.map(uid => Mail { uid, is_seen: seen.has(uid) })
    }
  })
}
