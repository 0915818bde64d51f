// Random commands on folders, one at a time beside a plain model, and from several clients at once.
import random
import tasks
import server/scenarios { move_clock, power_loss, set_disk_fault, start, wait }
import ./client { append, ask, folders_listed, mail_in, sign_in, validity_of }
import ./office { start_server, with_office }

with scenarios

const names: List<Text> = ["INBOX", "INBOX/a", "a", "a/a", "a/b", "a/b/c", "ab", "b", "b/a"]

data Mail { uid: Int, text: Text, hours_there: Int = 0 }

data Mailbox { name: Text, is_subscribed: Bool = true, last_uid: Int = 0, mail: List<Mail> = [] }

fn Mailbox.add(edit self, message: Str) {
  @last_uid += 1
  @mail.push(Mail { uid: @last_uid, text: message })
}

// Each method returns whether its command gets OK.
type Model {
  boxes: List<Mailbox> = [Mailbox { name: "INBOX" }],
  keep_hours: Int? = none,  // for mail in Trash
  expired_count: Int = 0,
}

fn Model.find(self, name: Str) -> Size? { @boxes.find_where(box => box.name == name) }

fn Model.create(edit self, name: Str) -> Bool {
  if @find(name) is not none { return false }
  @boxes.push(Mailbox { name })
  @create_parents(name)
  true
}

fn Model.create_parents(edit self, name: Str) {
  if name.has('/') { _ = @create(name.cut_last('/').0) }
}

fn Model.move_mail(edit self, from: Str, lowest_uid: Int, to: Str) -> Bool {
  (some(source), some(target)) = (@find(from), @find(to)) else return false
  moved = @boxes[source].mail.filter(mail => mail.uid >= lowest_uid)
  @boxes[source].mail.retain(mail => mail.uid < lowest_uid)
  for mail in moved { @boxes[target].add(mail.text) }
  true
}

fn Model.copy_mail(edit self, from: Str, highest_uid: Int, to: Str) -> Bool {
  (some(source), some(target)) = (@find(from), @find(to)) else return false
  copied = @boxes[source].mail.filter(mail => mail.uid <= highest_uid)
  for mail in copied { @boxes[target].add(mail.text) }
  true
}

fn Model.rename(edit self, from: Str, to: Str) -> Bool {
  if from == "INBOX" { return @create(to) and @move_mail(from, 1, to) }
  if @find(from) is none or @find(to) is not none or to.starts_with("{from}/") { return false }
  for edit box in @boxes {
    if "{box.name}/".starts_with("{from}/") {
      box.name = to + box.name[from.size..]
      for edit mail in box.mail { mail.hours_there = 0 }
    }
  }

  @create_parents(to)
  true
}

fn Model.delete(edit self, name: Str) -> Bool {
  at = @find(name) else return false
  if name == "INBOX" or @boxes.any(box => box.name.starts_with("{name}/")) { return false }
  _ = @boxes.remove(at)
  true
}

fn Model.select(edit self, name: Str) -> Bool {
  at = @find(name) else return false
  if name == "Trash" and @keep_hours is some(hours) {
    @expired_count += @boxes[at].mail.count(mail => mail.hours_there >= hours)
    @boxes[at].mail.retain(mail => mail.hours_there < hours)
  }

  true
}

fn Model.pass_an_hour(edit self) {
  for edit box in @boxes {
    for edit mail in box.mail { mail.hours_there += 1 }
  }
}

fn is_accepted(connection: Str, command: Str) -> Bool { ask(connection, command).contains("t OK ") }

fn take_step(edit model: Model, connection: Str, step: Int, others: [Text], edit rng: random.Rng) {
  name = copy model.boxes[rng.below(model.boxes.size)].name
  other = others[rng.below(others.size)]
  match rng.below(9) {
    0 => expect is_accepted(connection, "CREATE {other}") == model.create(other)
    1 | 2 => expect is_accepted(connection, "RENAME {name} {other}") == model.rename(name, other)
    3 | 4 => expect is_accepted(connection, "DELETE {name}") == model.delete(name)
    5 => {
      expect is_accepted(connection, "UNSUBSCRIBE {other}")
      if model.find(other) is some(at) { model.boxes[at].is_subscribed = false }
    }
    6 => {
      lowest_uid = 1 + rng.below(3)
      expect is_accepted(connection, "SELECT {name}") and model.select(name)
      expect is_accepted(connection, "UID MOVE {lowest_uid}:9999 {other}")
        == model.move_mail(name, lowest_uid, other)
    }
    else => {
      _ = append(connection, "m{step}", folder: name)
      model.boxes[model.find(name) else panic("it's in the model")].add("m{step}")
    }
  }
}

// What a client remembers.
data Cache { validities: Map<Text, Int> = Map(), mail: Map<(Text, Int, Int), Text> = Map() }

fn compare(model: Model, connection: Str, edit cache: Cache) {
  boxes = model.boxes.sorted_by(box => box.name[..])
  expect folders_listed(connection) == boxes.map(box => box.name).join(" ")
  expect folders_listed(connection, "LSUB")
    == boxes.filter(box => box.is_subscribed).map(box => box.name).join(" ")
  for box in boxes {
    expect mail_in(connection, box.name) == box.mail.map(mail => "{mail.uid}={mail.text}").join(" ")

    validity = validity_of(connection, box.name)
    expect validity >= (cache.validities.get(box.name) else 0)
    cache.validities[box.name] = validity
    for mail in box.mail {
      expect cache.mail.get_or_insert((box.name, validity, mail.uid), mail.text) == mail.text
    }
  }

  expect is_accepted(connection, "UNSELECT")
}

test "folders follow a plain model, and nothing that a client remembers changes its meaning" {
  set_time_limit(120s)
  var rng = random.new(each(1, 2, 3))
  with_office(() => {
    var model = Model {}, cache = Cache {}
    for run in 0..3 {
      sign_in("{run}")
      for step in 0..80 {
        take_step(edit model, "{run}", 80 * run + step, names, edit rng)
        compare(model, "{run}", edit cache)
      }

      power_loss()
      start([])
    }

    expect cache.mail.size > 80
  })
}

const trash_names: List<Text> = ["Trash", "Trash", "Trash", "Trash/a", "a", "a/Trash", "trash"]

fn take_trash_step(edit model: Model, connection: Str, step: Int, edit rng: random.Rng) {
  match rng.below(6) {
    0 => {
      move_clock(1h)
      model.pass_an_hour()
    }
    1 => expect is_accepted(connection, "SELECT Trash") == model.select("Trash")
    2 => {
      name = copy model.boxes[rng.below(model.boxes.size)].name
      expect is_accepted(connection, "EXAMINE {name}")
      expect is_accepted(connection, "UID COPY 1:3 Trash") == model.copy_mail(name, 3, "Trash")
    }
    else => take_step(edit model, connection, step, trash_names, edit rng)
  }
}

test "Trash follows the model too, as hours pass and the server restarts with another TIME or none" {
  set_time_limit(120s)
  var rng = random.new(each(1, 2, 3))
  with_office(() => {
    var model = Model {}, cache = Cache {}
    for run, keep_hours in [some(2), none, some(3), some(1)] {
      power_loss()
      start_server(if keep_hours is some(hours) { ["--keep-trash", "{hours}h"] } else { [] })
      model.keep_hours = keep_hours
      sign_in("{run}")
      for step in 0..80 {
        take_trash_step(edit model, "{run}", 80 * run + step, edit rng)
        compare(model, "{run}", edit cache)
      }
    }

    expect model.expired_count > 5
  })
}

// Returns how many of its commands moved mail.
fn file_at_random(connection: Str, seed: Int) -> Int {
  var rng = random.new(seed), moves = 0
  for _ in 0..60 {
    wait(Duration.from_ms(1 + rng.below(60)))
    (name, other) = (names[rng.below(names.size)], names[rng.below(names.size)])
    command: Text = match rng.below(8) {
      0 => "RENAME {name} {other}"
      1 => "CREATE {name}"
      2 | 3 => "SELECT {name}"
      4 | 5 => "MOVE 1,* {name}"
      else => "UID MOVE 1:* {name}"
    }

    if ask(connection, command).contains("COPYUID") { moves += 1 }
  }

  moves
}

test "clients that move and rename at once neither lose a message nor double one" {
  set_time_limit(120s)
  seed = each(10, 20, 30)
  with_office(() => {
    var sent = List<Text>(), found = List<Text>()
    for client in 0..4 { sign_in("{client}") }
    for at, name in names {
      _ = ask("0", "CREATE {name}")
      for message in ["x{at}", "y{at}", "z{at}"] {
        _ = append("0", message, folder: name)
        sent.push(message)
      }
    }

    set_disk_fault(:slow(40ms))  // So that commands begin and end while others are being saved.
    expect tasks.map_index(4, client => file_at_random("{client}", seed + client)).sum() > 10
    for name in folders_listed("0").words() {
      for pair in mail_in("0", name).words() { found.push(pair.cut('=').1 else "") }
    }

    expect found.sorted() == sent.sorted()
  })
}
