// Writing to a watcher: its replies, its entries and the counts of those that it lost.
import net
import tasks
import ./backlog { PerLevel }
import ./demand { WatcherId }
import ./hub { Hub, News }
import ./levels { Level }
import ./replies { Replies }

// An entry can't be dropped once it's in a batch, so batches are small.
const batch_size = 32 << 10

// TCP shows a reader's progress only in steps, of about 128 KB on Linux. At 2 KB/s, each takes just
// over a minute, and until it comes, that watcher looks like one who has stopped.
pub const write_timeout = 2m

// Writes replies and news until it's canceled, and then returns the rest of the write that it was
// in. Returns none if the connection broke, or the watcher stopped reading.
pub fn write_news(socket: net.Conn, id: WatcherId) -> List<u8>? {
  Hub.set_writable(id, true)
  while hub.news_for(id).wait_until(forever, () => has_output(id)) {
    // A `stats` reply counts the entries that were taken before it, so replies go first.
    var text = Replies.take_all()
    if Hub.has_news(id) { text.add(take_batch(id)) }
    (outcome, sent) = write(socket, id, text)
    if tasks.is_canceled() { return copy text.bytes[sent..] }
    if outcome is :timed_out {
      Log.line("a watcher took nothing for {write_timeout}, and was dropped")
    }

    if outcome is not :sent { return none }
  }

  some([])
}

// Returns how the write ended, and how many bytes were sent.
fn write(socket: net.Conn, id: WatcherId, bytes: [u8]) -> (Net.write, Int) {
  claim before net.write_counted(_, _, _) {
    last Hub.set_writable(marked, is_writable) returned _ and marked == id and not is_writable
  }

  at_once = if Net.write_some(socket, bytes) is :sent(count) { count } else { 0 }
  if at_once == bytes.size { return (:sent, at_once) }

  // The rest waits for the watcher, and the services mustn't.
  Hub.set_writable(id, false)
  (outcome, later) = net.write_counted(socket, bytes[at_once..], write_timeout)
  Hub.set_writable(id, outcome is :sent)
  (outcome, at_once + later)
}

fn has_output(id: WatcherId) -> Bool { not Replies.is_empty() or Hub.has_news(id) }

// Takes the watcher's next batch from its backlog, which counts it as delivered.
pub fn take_batch(id: WatcherId) -> Text { news_text(Hub.take_news(id, batch_size)) }

fn news_text(news: News) -> Text {
  claim result.bytes
    == drops_line(news.drops).bytes + news.entries.flat_map(entry => entry.message.bytes)

  var text = drops_line(news.drops)
  for entry in news.entries { text.add(entry.message.value) }
  text
}

// A line such as `dropped 12 debug=10 info=2`, or nothing if there were no drops.
pub fn drops_line(drops: PerLevel) -> Text {
  claim result.is_empty() == (every count in drops { count == 0 })
  claim result.is_empty() or result.starts_with("dropped {drops.sum()} ")

  if drops.sum() == 0 { return "" }
  var line = "dropped {drops.sum()}"
  for level in Level.all {
    if drops[Int(level)] > 0 { line.add(" {level.name}={drops[Int(level)]}") }
  }

  line + "\n"
}
