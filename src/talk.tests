// Scenes in which the disk or the process fails. `simulate` tries a crash, a power loss, a full
// disk or a failed sync at each step in turn.
import server/scenarios { set_disk_fault, start }
import ./client { append, ask, mail_in, sign_in }
import ./office { with_office }

with scenarios

fn with_two_messages(scene: fn()) {
  with_office(() => {
    sign_in("a")
    _ = append("a", "one")
    _ = append("a", "two", `(\Deleted) `)
    _ = ask("a", "SELECT INBOX")
    scene()
  })
}

test "whatever fails, mail that got OK is kept, and mail that got NO isn't" {
  set_time_limit(120s)
  (command, added) = each(("APPEND INBOX \{3+}\r\nnew", "3=new"), ("COPY 1:2 INBOX", "3=one 4=two"))

  with_two_messages(() => {
    response = simulate(() => ask("a", command))
    start([])
    sign_in("later")
    inbox = mail_in("later", "INBOX")
    was_kept = inbox == "1=one 2=two {added}"
    expect was_kept or inbox == "1=one 2=two"
    expect not response.contains(if was_kept { "t NO" } else { "t OK" })
  })
}

test "whatever fails, a purge that was announced stays done, and its number isn't used again" {
  set_time_limit(120s)
  with_two_messages(() => {
    response = simulate(() => ask("a", "EXPUNGE"))
    start([])
    sign_in("later")
    inbox = mail_in("later", "INBOX")
    expect inbox == "1=one"
      or (inbox == "1=one 2=two"
        and not response.contains("EXPUNGE")
        and not response.contains("t OK"))
    expect append("later", "new") == 3
  })
}

test "while the disk is full, mail is refused but can still be read" {
  with_two_messages(() => {
    set_disk_fault(:full)
    expect ask("a", "APPEND INBOX \{3+}\r\nnew") == "t NO [OVERQUOTA] There's no room for that"
    expect ask("a", "FETCH 1 BODY[]") == "* 1 FETCH (BODY[] \{3}\none)\nt OK Done"
    set_disk_fault(:ok)
    expect append("a", "new") == 3
  })
}
