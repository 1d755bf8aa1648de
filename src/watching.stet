// Sends an upload's estimates while its blocks arrive.
import tasks
import server/listener { Connection, EndReason }
import ./protocol { UploadName }
import ./state { database, State }

const shortest_pause = 250ms

// A report is repeated this often, so that each side can tell if the other has gone.
const longest_pause = 30s

// A client that reads slowly skips to the latest report.
pub fn watch(edit connection: Connection, name: UploadName) {
  // A watcher gets only this upload's reports, and DONE only after the exact one.
  claim before Connection.send(_, bytes) {
    last State.status(_, asked) returned latest
      and asked == name
      and (bytes == latest.report or (bytes == "DONE\n" and latest.is_complete))
  }

  id = database.state().upload_id(name)
  loop {
    database.state().check_not_dropped(name, id)
    latest = database.state().status(name)
    connection.send(latest.report)
    if latest.is_complete { return connection.send("DONE\n") }

    connection.flush()
    if tasks.sleep(shortest_pause) is not :woke { fail EndReason.aborted }
    wait_for_news(edit connection, name, latest.counted_blocks)
  }
}

fn wait_for_news(edit connection: Connection, name: UploadName, counted_blocks: Int) {
  news = database.watch(state => state.counted_blocks(name) != counted_blocks)
  deadline = Clock.monotonic() + longest_pause

  // The waits are short because a shutdown doesn't end one.
  while Clock.monotonic() < deadline {
    if listener.is_draining() { fail EndReason.draining }
    if connection.wait_for(news.key, 1s, () => news.is_due()) is :condition_met { return }
  }
}
