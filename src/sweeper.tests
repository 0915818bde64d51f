import server/saved_state
import server/saved_state_disk
import server/scenarios { run_command, send_sigterm, start, wait }
import ./client { append, ask, mail_in, sign_in }
import ./main

with scenarios

// The server, with one more command, which says whether there's any sweeping left to do.
fn main_or_report() -> u8 {
  if Env.args().first() != "report" { return main.main() }
  report() catch _ { return 1 }
  0
}

fn report() {
  with saved_state.Store = saved_state_disk.open_in(database, "data") {
    Console.print(if database.state().needs_sweeping() { "unswept" } else { "swept" })
  }
}

test "whatever fails, the bytes of a deleted folder are swept up, and no others" {
  set_time_limit(120s)
  scenarios.run(main_or_report, autostart: false, () => {
    expect run_command("set-password ann", input: "ann's secret\n").exit_code == 0
    start(["serve", "--listen", "127.0.0.1:8090"])
    sign_in("a")
    _ = ask("a", "CREATE Work")
    for message in ["kept", "lost"] { _ = append("a", message, folder: "Work") }
    for command in ["EXAMINE Work", "COPY 1 INBOX", "UNSELECT"] { _ = ask("a", command) }
    simulate(() => {
      _ = ask("a", "DELETE Work")
      wait(1s)
    })

    start([])
    sign_in("later")
    _ = ask("later", "DELETE Work")
    wait(15s)
    expect mail_in("later", "INBOX") == "1=kept"
    send_sigterm()
    expect run_command("report").stdout == "swept\n"
  })
}
