// Frees the disk that deleted folders' mail took up. What's left to do is stored, so it carries on
// after a crash.
import tasks
import server/rules
import ./selected { batch_bytes, batch_size }
import ./state { database }

// Runs until it's canceled.
pub fn run() {
  while not tasks.is_canceled() {
    wait_and_sweep() catch e {
      if tasks.is_canceled() { return }
      Log.line("can't free the bytes of deleted mail: {e}")
      _ = tasks.sleep(10s)
    }
  }
}

fn wait_and_sweep() {
  if not database.state().needs_sweeping() {
    news = database.watch(state => state.needs_sweeping())
    _ = news.key.wait_until(forever, () => news.is_due())
    return
  }

  database.change(rules.no_caller(), (state, tx) => {
    tx.allow_when_full()
    state.sweep(batch_size, batch_bytes)
  })
}
