// Scenes about RENAME.
import server/scenarios { run_command, send_sigterm, start }
import ./client { append, ask, folders_listed, mail_in, open_mail, sign_in, validity_of }
import ./office { with_mail_to_file }

with scenarios

test "a folder takes along those under it, and a client that has one open carries on" {
  with_mail_to_file(() => {
    for command in ["CREATE Work/Smtih/2026", "CREATE Workshop", "UNSUBSCRIBE Work/Smtih"] {
      expect ask("a", command) == "t OK Done"
    }

    _ = append("a", "e", folder: "Work/Smtih/2026")
    _ = ask("b", "SELECT Work/Smtih/2026")
    untouched = validity_of("a", "Workshop")
    expect ask("a", "RENAME Work Old/Jobs") == "t OK Done"
    expect folders_listed("a") == "INBOX Old Old/Jobs Old/Jobs/Smtih Old/Jobs/Smtih/2026 Workshop"
    expect folders_listed("a", "LSUB") == "INBOX Old Old/Jobs Old/Jobs/Smtih/2026 Workshop"
    expect validity_of("a", "Workshop") == untouched

    expect ask("b", "UID FETCH 1 BODY.PEEK[]") == "* 1 FETCH (UID 1 BODY[] \{1}\ne)\nt OK Done"
    expect append("a", "f", folder: "Old/Jobs/Smtih/2026") == 2
    expect ask("b", "NOOP") == "* 2 EXISTS\nt OK Done"
    expect ask("a", "UNSUBSCRIBE Work") == "t OK Done"
  })
}

test "a client isn't told that its open Trash was renamed, and purges the renamed folder" {
  with_mail_to_file(() => {
    _ = ask("a", "CREATE Trash")
    _ = append("a", "e", folder: "Trash")
    _ = ask("a", "SELECT Trash")
    for command in ["RENAME Trash Keep", "CREATE Trash"] { expect ask("b", command) == "t OK Done" }
    for command in ["NOOP", `STORE 1:* +FLAGS.SILENT (\Deleted)`] {
      expect ask("a", command) == "t OK Done"
    }

    expect ask("a", "EXPUNGE") == "* 1 EXPUNGE\nt OK Done"
    expect ask("a", "STATUS Keep (MESSAGES)") == "* STATUS \"Keep\" (MESSAGES 0)\nt OK Done"
  })
}

test "a RENAME that's refused changes nothing" {
  with_mail_to_file(() => {
    _ = ask("a", "CREATE Work/Sub")
    validity = validity_of("a", "Work")
    refusals: List<(Text, Str)> = [
      ("Nowhere X", "NONEXISTENT"),
      ("Work Work", "ALREADYEXISTS"),
      ("Work inbox", "ALREADYEXISTS"),
      ("Work/Sub Work", "ALREADYEXISTS"),
      ("INBOX Work", "ALREADYEXISTS"),
      ("INBOX inbox", "ALREADYEXISTS"),
      ("Work Work/Sub/Deep", "CANNOT"),
      ("Work {"x".repeat(510)}", "CANNOT"),
      ("Work New//Work", "CANNOT"),
      ("Work New/", "CANNOT"),
      (`Work ""`, "CANNOT"),
      (`INBOX "New/*"`, "CANNOT"),
    ]

    for (names, code) in refusals {
      expect ask("a", "RENAME {names}").starts_with("t NO [{code}]")
      expect folders_listed("a") == "INBOX Work Work/Sub" and validity_of("a", "Work") == validity
    }

    expect mail_in("a", "INBOX") == "1=a 2=b 3=c 4=d"
    expect ask("a", "RENAME Work {"x".repeat(508)}") == "t OK Done"
  })
}

test "renaming INBOX moves its mail, and leaves it and its subfolders" {
  with_mail_to_file(() => {
    _ = ask("a", "CREATE INBOX/Keep")
    _ = ask("b", "SELECT INBOX")
    validity = validity_of("a", "INBOX")
    expect ask("a", "RENAME {each("INBOX", "inbox")} INBOX/2026") == "t OK Done"
    expect mail_in("a", "INBOX/2026") == "1=a 2=b 3=c 4=d"
    expect folders_listed("a") == "INBOX INBOX/2026 INBOX/Keep Work"
    expect ask("b", "NOOP") == "* 1 EXPUNGE\n".repeat(4) + "t OK Done"
    expect validity_of("a", "INBOX") == validity and append("a", "e") == 5
  })
}

test "a client that only reads INBOX can't rename it, but may rename other folders" {
  with_mail_to_file(() => {
    _ = ask("a", "EXAMINE INBOX")
    expect ask("a", "RENAME INBOX Old").starts_with("t NO [READ-ONLY]")
    expect ask("a", "RENAME Work Jobs") == "t OK Done"
    expect open_mail("a") == "1=a 2=b 3=c 4=d" and folders_listed("a") == "INBOX Jobs"

    _ = ask("a", "EXAMINE Jobs")
    for names in ["Jobs Tasks", "INBOX Old"] { expect ask("a", "RENAME {names}") == "t OK Done" }
  })
}

test "folders that swap names each get a higher UIDVALIDITY, and restored raises them all" {
  with_mail_to_file(() => {
    _ = ask("a", "CREATE Home")
    for (folder, message) in [("Work", "e"), ("Home", "f")] { _ = append("a", message, "", folder) }
    folders: List<Str> = ["INBOX", "Work", "Home"]
    first = folders.map(folder => validity_of("a", folder))

    // An odd number of swaps, and more than one a second.
    for _ in 0..each(1, 21) {
      for names in ["Work Tmp", "Home Work", "Tmp Home"] {
        expect ask("a", "RENAME {names}") == "t OK Done"
      }
    }

    expect mail_in("a", "Work") == "1=f" and mail_in("a", "Home") == "1=e"
    second = folders.map(folder => validity_of("a", folder))
    expect second[0] == first[0] and second[1] > first[1] and second[2] > first[2]

    send_sigterm()
    expect run_command("restored").exit_code == 0
    start([])
    sign_in("later")
    for at, folder in folders { expect validity_of("later", folder) > second[at] }
  })
}

test "whatever fails, a RENAME happens whole or not at all" {
  set_time_limit(120s)
  (names, renamed, holder) = each(
    ("Work Old/Jobs", "INBOX Old Old/Jobs Old/Jobs/Sub", "INBOX"),
    ("INBOX Old/Mail", "INBOX Old Old/Mail Work Work/Sub", "Old/Mail"),
  )

  with_mail_to_file(() => {
    _ = ask("a", "CREATE Work/Sub")
    _ = append("a", "e", folder: "Work/Sub")
    response = simulate(() => ask("a", "RENAME {names}"))
    start([])
    sign_in("later")
    folders = folders_listed("later")
    was_renamed = folders == renamed
    expect was_renamed or folders == "INBOX Work Work/Sub"
    expect not response.contains(if was_renamed { "t NO" } else { "t OK" })
    for folder in folders.words() {
      has_inbox_mail = folder == if was_renamed { holder } else { "INBOX" }
      other_mail = if folder.ends_with("/Sub") { "1=e" } else { "" }
      expect mail_in("later", folder) == if has_inbox_mail { "1=a 2=b 3=c 4=d" } else { other_mail }
    }
  })
}
