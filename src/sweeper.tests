import server/saved_state
import server/saved_state_disk
import server/scenarios { send_sigterm, start, wait }
import ./client { append, ask, mail_in, sign_in }
import ./office { open_office, run_probe, with_probe }

with scenarios

fn report_sweeping() {
  with saved_state.Store = saved_state_disk.open_in(database, "data") {
    Console.print(if database.state().needs_sweeping() { "unswept" } else { "swept" })
  }
}

test "whatever fails, the bytes of a deleted folder are swept up, and no others" {
  set_time_limit(120s)
  with_probe(report_sweeping, () => {
    open_office()
    sign_in("a")
    _ = ask("a", "CREATE Work")
    for message in ["kept", "lost"] { _ = append("a", message, folder: "Work") }
    for command in ["EXAMINE Work", "COPY 1 INBOX", "UNSELECT"] { _ = ask("a", command) }
    simulate(() => {
      _ = ask("a", "DELETE Work")
      wait(1s)
    })

    start([])
    sign_in("later")
    _ = ask("later", "DELETE Work")
    wait(15s)
    expect mail_in("later", "INBOX") == "1=kept"
    send_sigterm()
    expect run_probe() == "swept\n"
  })
}
