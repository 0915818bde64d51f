// Frees the disk that purged and deleted mail took up. What's left to do is stored, so it carries
// on after a crash. It goes round that list, so mail that can't be read is passed over for now, and
// is tried again in the next round.
import error
import tasks
import server/rules
import server/store
import ./messages { ContentId }
import ./state { batch_size, database }

// A change holds the pieces that it removes in memory.
const batch_bytes = 16 << 20

// Runs until it's canceled.
pub fn run() {
  var last_tried: ContentId? = none
  while not tasks.is_canceled() {
    sweep_or_wait(edit last_tried) catch e {
      if tasks.is_canceled() { return }
      Log.line("can't free the bytes of deleted mail: {e}")

      // The runtime logs every read that fails too, so even the next message has to wait.
      _ = tasks.sleep(10s)
    }
  }
}

fn sweep_or_wait(edit last_tried: ContentId?) {
  batch = database.state().next_discarded(last_tried, batch_size, batch_bytes)
  if batch.is_empty() {
    last_tried = none
    news = database.watch(state => state.needs_sweeping())
    _ = news.key.wait_until(forever, () => news.is_due())
    return
  }

  // A change that failed wouldn't say which of them it couldn't read.
  for at, content in batch {
    last_tried = content
    store.read_state(database.state(), state => state.read_ahead(content)) catch e {
      sweep(batch[..at])
      fail error.with_context(e, "stored mail can't be read")
    }
  }

  sweep(batch)
}

// A read may still fail here, and outside `isolated` that would stop the server.
fn sweep(contents: [ContentId]) {
  tasks.isolated(() => {
    database.change(rules.no_caller(), (state, tx) => {
      tx.allow_when_full()
      state.sweep(contents)
    })
  }) catch tasks.StopReport(_) {
    fail error.unavailable("a change was stopped, as it is if stored mail can't be read")
  }
}
