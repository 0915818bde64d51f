// Scenes about stored mail that can't be read.
import codec
import random
import sim
import tasks
import server/saved_state
import server/saved_state_disk
import server/scenarios {
  checkpoint, count_files_containing, main_host, move_clock, send_sigterm, set_disk_fault, start,
  wait,
}
import ./client { append, ask, folders_listed, mail_in, sign_in, try_later }
import ./main
import ./office { open_office, run_probe, start_server, with_probe }
import ./state { database }

with scenarios

// Writes all the bytes that the store keeps into table files, and erases those that it has freed.
fn compact() {
  with saved_state.Store = saved_state_disk.open_in(database, "data") {
    database.erase_removed_data()
  }
}

fn compact_files() { expect run_probe() == "" }

// It's random, so that it isn't compressed, and long enough to share no block of a table file.
fn letter(number: Int) -> Text {
  var rng = random.new(number)
  codec.base64(List.filled_by(15_000, _ => u8(rng.below(256))))
}

const letters: List<Text> = List.filled_by(5, index => letter(index + 1))

const all_numbers: List<Int> = [1, 2, 3, 4, 5]

// A stretch of a letter, by which it's found in the files.
fn mark_of(number: Int) -> Text { letters[number - 1][1_000..1_020] }

// Flips a bit of each of these letters, so a second call mends them.
fn flip_bits(numbers: [Int]) {
  main_host().edit_disk(disk => {
    for number in numbers {
      mark = mark_of(number)
      path = disk.files.keys().first_where(path => disk.files[path].contains(mark))
        else panic("no file has it")
      var bytes = copy disk.files[path]
      bytes[(bytes.find_bytes(mark) else panic("it was just found")) + mark.size] ^= 1
      disk.write_file(path, bytes)
    }
  })
}

// Ann's Trash has the letters, of which these are damaged, and Bob's INBOX has the message "b". The
// server is stopped.
fn with_damaged(numbers: [Int], scene: fn()) {
  sim.allow_panics(1_000)  // That's how the library ends a read that fails.
  with_probe(compact, () => {
    open_office()
    for user in ["ann", "bob"] { sign_in(user, user) }
    _ = append("bob", "b")
    expect ask("ann", "CREATE Trash") == "t OK Done"
    for text in letters { _ = append("ann", text, folder: "Trash") }
    send_sigterm()
    compact_files()
    flip_bits(numbers)
    scene()
  })
}

// Whether the letter reads back whole from the open folder. Otherwise its FETCH has to get NO.
fn can_read(connection: Str, number: Int) -> Bool {
  response = ask(connection, "UID FETCH {number} BODY.PEEK[]")
  if response == try_later { return false }
  expect response.ends_with("}\n{letters[number - 1]})\nt OK Done")
  true
}

test "the server goes on serving once a folder with a damaged message is deleted" {
  with_damaged([3], () => {
    start_server()
    sign_in("a")
    expect ask("a", "EXAMINE Trash").contains("t OK ")
    expect all_numbers.filter(number => can_read("a", number)) == [1, 2, 4, 5]
    expect ask("a", "UNSELECT") == "t OK Done" and ask("a", "DELETE Trash") == "t OK Done"

    for turn, mail in ["1=new", "1=new 2=new"] {
      wait(15s)
      for user in ["ann", "bob"] { sign_in("{user}{turn}", user) }
      expect folders_listed("ann{turn}") == "INBOX" and mail_in("bob{turn}", "INBOX") == "1=b"
      _ = append("ann{turn}", "new")
      expect mail_in("ann{turn}", "INBOX") == mail
      start_server()
    }
  })
}

test "a FETCH sends the messages before a damaged one, and marks just those seen" {
  with_damaged([3], () => {
    start_server()
    sign_in("a")
    _ = ask("a", "SELECT Trash")
    sent = [1, 2].map(number => {
      text = letters[number - 1]
      "* {number} FETCH (FLAGS (\\Seen) BODY[] \{{text.size}}\n{text})\n"
    })

    expect ask("a", "FETCH 1:* BODY[]") == sent.join("") + try_later
    expect ask("a", "SEARCH SEEN") == "* SEARCH 1 2\nt OK Done"
  })
}

// ## Freeing the disk

// The letters whose bytes haven't been freed. The server has to be stopped, and its files sound.
fn letters_kept() -> List<Int> {
  compact_files()
  all_numbers.filter(number => count_files_containing(mark_of(number)) > 0)
}

fn numbers_where(choices: [Bool; 5]) -> List<Int> {
  all_numbers.filter(number => choices[number - 1])
}

table Removal | command: Str {
  delete      | "DELETE Trash"
  expunge     | "EXPUNGE"
}

test "whichever deleted mail can't be read, the rest is freed, and it is too once it can be" (
  is_damaged: [Bool; 5],
  has_copy: [Bool; 5],
  reads_recover: Bool,
  removal: Removal,
) {
  set_time_limit(120s)
  (damaged, copied) = (numbers_where(is_damaged), numbers_where(has_copy))
  stuck = damaged.filter(number => not copied.has(number))
  with_damaged(damaged, () => {
    start_server()
    sign_in("a")
    _ = ask("a", "SELECT Trash")
    for number in copied { expect ask("a", "COPY {number} INBOX").starts_with("t OK ") }
    _ = ask("a", `STORE 1:* +FLAGS \Deleted`)

    // The runtime logs each read that fails, so those have to be as rare as the server's own line.
    since = checkpoint()
    expect ask("a", removal.command).ends_with("t OK Done")
    wait(55s)
    for words in ["stored mail can't be read", "the task gave up"] {
      expect since.log_lines().count(line => line.contains(words)) <= 6
    }

    expect since.was_logged("stored mail can't be read") == not stuck.is_empty()
    expect ask("a", "STATUS INBOX (MESSAGES)").contains("(MESSAGES {copied.size})")
    if reads_recover {
      flip_bits(damaged)
      wait(15s)
    }

    send_sigterm()
    if not reads_recover { flip_bits(damaged) }
    expect letters_kept() == all_numbers.filter(
      number => copied.has(number) or (stuck.has(number) and not reads_recover)
    )
  })
}

// The sweeper reads ahead in the saved data, where the bytes still have a copy and needn't be read.
test "a damaged message's last copy may be purged just as its bytes are being swept" {
  with_damaged([3], () => {
    start_server()
    for connection in ["a", "b"] { sign_in(connection) }
    for command in ["EXAMINE Trash", "COPY 3 INBOX", "SELECT INBOX", `STORE 1 +FLAGS \Deleted`] {
      expect ask("a", command).contains("t OK ")
    }

    set_disk_fault(:slow(1s))
    since = checkpoint()
    responses = tasks.all(
      () => ask("b", "DELETE Trash"),
      () => {
        wait(100ms)
        ask("a", "EXPUNGE")
      },
    )

    expect responses == ("t OK Done", "* 1 EXPUNGE\nt OK Done")
    set_disk_fault(:ok)
    wait(45s)
    expect since.was_logged("a change was stopped") and ask("a", "NOOP") == "t OK Done"
    send_sigterm()
    flip_bits([3])
    expect letters_kept() == [3]
  })
}

// ## Purging

test "with --keep-trash, SELECT purges a damaged message with the rest" {
  with_damaged([3], () => {
    start_server(["--keep-trash", "1s"])
    wait(2s)
    sign_in("a")
    response = ask("a", "SELECT Trash")
    expect response.contains("* 0 EXISTS") and response.contains("[UIDNEXT 6]")
    expect response.ends_with("t OK [READ-WRITE] Done") and ask("a", "NOOP") == "t OK Done"
  })
}

test "once a damaged message is purged, its folder can be searched again" {
  with_damaged([3], () => {
    start_server()
    sign_in("a")
    _ = ask("a", "SELECT Trash")
    expect ask("a", "SEARCH BODY nowhere-at-all") == try_later
    _ = ask("a", `STORE 3 +FLAGS \Deleted`)
    expect ask("a", "EXPUNGE") == "* 3 EXPUNGE\nt OK Done"
    expect ask("a", "SEARCH BODY nowhere-at-all") == "* SEARCH\nt OK Done"
    for number in [1, 2, 4, 5] { expect can_read("a", number) }

    _ = ask("a", `STORE 1:* +FLAGS \Deleted`)
    expect ask("a", "CLOSE") == "t OK Done"
    expect ask("a", "STATUS Trash (MESSAGES)").contains("(MESSAGES 0)")
  })
}

// ## Every command

test "while every read fails, only a command that needs the disk's mail gets NO" {
  (command, status) = each(
    ("APPEND INBOX \{1+}\r\nb", try_later),
    ("FETCH 1 BODY[]", try_later),
    ("SEARCH TEXT a", try_later),
    ("COPY 1 INBOX", "t OK "),
    ("MOVE 1 INBOX", "t OK "),
    ("EXPUNGE", "t OK "),
    ("CLOSE", "t OK "),
    ("DELETE Work", "t OK "),
  )

  with_probe(main.serve_with_failing_reads, () => {
    open_office()
    sign_in("earlier")
    _ = ask("earlier", "CREATE Work")
    _ = append("earlier", "a", `(\Deleted) `, folder: "Work")
    start(["PROBE=yes"])
    sign_in("a")
    _ = ask("a", "SELECT Work")
    expect ask("a", command).contains(status)
    wait(15s)
    expect ask("a", "NOOP") == "t OK Done"
  })
}

table Step  | command: Str                     | needs_bytes: Bool {
  select    | "SELECT Trash"                   | false
  examine   | "EXAMINE Trash"                  | false
  inbox     | "SELECT INBOX"                   | false
  mark_one  | `STORE 2 +FLAGS \Deleted`        | false
  mark_all  | `STORE 1:* +FLAGS \Deleted`      | false
  expunge   | "EXPUNGE"                        | false
  uid_purge | "UID EXPUNGE 1:3"                | false
  close     | "CLOSE"                          | false
  copy_some | "COPY 1:2 INBOX"                 | false
  move_some | "MOVE 2:3 INBOX"                 | false
  rename    | "RENAME INBOX Kept"              | false
  delete    | "DELETE Trash"                   | false
  add_mail  | "APPEND INBOX \{3+}\r\nnew"      | false
  status    | "STATUS Trash (MESSAGES UNSEEN)" | false
  list      | "FETCH 1:* (FLAGS RFC822.SIZE)"  | false
  sort_out  | "SEARCH UNDELETED LARGER 10"     | false
  fetch     | "FETCH 1 BODY.PEEK[]"            | true
  search    | "SEARCH BODY nowhere-at-all"     | true
}

fn responses_to(steps: [Step], damaged: [Int], keeps_trash: Bool) -> List<Text> {
  var responses = List<Text>()
  with_damaged(damaged, () => {
    start_server(if keeps_trash { ["--keep-trash", "1h"] } else { [] })
    move_clock(2h)
    sign_in("a")
    responses = steps.map(step => ask("a", step.command))
  })

  responses
}

test "damage changes no response, except that a command which needs the bytes may get NO" (
  drawn: List<Step>,
  is_damaged: [Bool; 5],
  keeps_trash: Bool,
) {
  set_time_limit(120s)
  steps = [Step.select] + drawn + [Step.mark_all, Step.close, Step.status]
  when_sound = responses_to(steps, [], keeps_trash)
  for at, response in responses_to(steps, numbers_where(is_damaged), keeps_trash) {
    expect response == when_sound[at] or (steps[at].needs_bytes and response == try_later)
  }
}
