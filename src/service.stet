// A service's connection.
import server/listener
import ./entry
import ./hub { Hub }
import ./levels
import ./name { descends_from }

pub fn serve(edit connection: listener.Connection, service: Str) fails listener.EndReason {
  connection.send("ok\n")
  var told = "", seen_version: Int? = none
  loop {
    if seen_version != Hub.demand_version() {
      // The version is read before anything waits, so a change during the send isn't missed.
      seen_version = Hub.demand_version()
      wanted = levels.to_line(Hub.levels_for(service))
      if wanted != told { connection.send(wanted) }
      told = wanted
    }

    connection.mark_idle()
    receive_entry(edit connection, service, seen_version) catch entry.Mistake(mistake) {
      // There's no telling where the next entry begins, so the connection ends.
      return connection.send("error {mistake.message}\n")
    }
  }
}

// Reads one entry and publishes it, unless the demand changes before its first line has arrived.
// Nothing is published until the last line is here, so no watcher can get part of an entry.
fn receive_entry(edit connection: listener.Connection, service: Str, seen_version: Int?) {
  // Whatever its size, an entry is published once at most, as the logger and level that it gave.
  claim Hub.publish.calls.size <= 1
  claim before Hub.publish(logger, level, _) {
    last entry.parse_header returned parsed
      and logger == parsed.logger
      and level == parsed.level
      and descends_from(logger, service)
  }

  arrived = connection.read_line_or(
    entry.max_size,
    hub.demand_changed,
    () => seen_version != Hub.demand_version(),
  ) catch :too_long {
    start = copy connection.buffered().first_items(entry.max_size)
    header = entry.parse_header(start, service)
    return drop_entry(edit connection, header, unread_lines: header.more_lines + 1)
  }

  first = arrived else return
  header = entry.parse_header(first, service)
  var message = entry.first_line(header), size = first.size
  for done in 0..header.more_lines {
    // The line break before this line counts too.
    line = read_line_within(edit connection, entry.max_size - size - 1)
      else return drop_entry(edit connection, header, unread_lines: header.more_lines - done)

    size += 1 + line.size
    message.add(entry.later_line(line))
  }

  Hub.publish(header.logger, header.level, Frozen.of(message))
}

// Returns none, and leaves the line unread, if it's longer than `room`.
fn read_line_within(edit connection: listener.Connection, room: Int) -> List<u8>? {
  if room < 0 { return none }
  connection.read_line(room) catch :too_long { none }
}

// Skips the rest of an entry that's too large. The watchers who wanted it count it as dropped.
fn drop_entry(edit connection: listener.Connection, header: entry.Header, unread_lines: Int) {
  claim before Hub.publish(_, _, message) { message is none }
  claim if succeeds { Hub.publish called }

  for _ in 0..unread_lines { connection.skip_line() }
  Hub.publish(header.logger, header.level, none)
  connection.send("error an entry over {entry.max_size} bytes was dropped\n")
}
