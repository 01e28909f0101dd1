// A service's connection.
import net
import tasks
import server/listener
import ./backlog { Message }
import ./ending
import ./entry
import ./hub { Hub }
import ./input as inputs { Fit, Input }
import ./levels
import ./name { descends_from }
import ./replies { Replies }
import ./roster { Roster }
import ./scope { Scope }
import ./shutdown { Shutdown }
import ./turns

const write_timeout = 1m

// However the connection ends, even in a panic, the service is no longer listed.
unique type Listing { id: Int } cleanup Roster.remove(id)

// Reading and writing are separate tasks, so that new levels don't wait for the end of an entry,
// and a write that's stuck, or that fails, costs none of the entries that have arrived.
pub fn serve(edit connection: listener.Connection, service: Scope) fails listener.EndReason {
  _listing = Listing { id: Roster.add(service) }
  connection.write_timeout = write_timeout
  socket = connection.socket
  with Replies = replies.new(hub.demand_changed) {
    Replies.add("ok\n")
    (reason, unsent) =
      tasks.race(() => read_service(edit connection, service), () => write_levels(socket, service))

    if reason is :aborted { fail :aborted }
    var last = unsent else fail :aborted
    last.extend(Replies.take_all())
    ending.finish(edit connection, last, reason)
  }
}

// Writes replies and levels until it's canceled, and then returns the rest of the write that it was
// in. Returns none if the connection broke, or the service stopped reading.
fn write_levels(socket: net.Conn, service: Scope) -> List<u8>? {
  var told = "", seen_version: Int? = none
  while hub.demand_changed.wait_until(forever, () => has_output(seen_version)) {
    // The version is read before anything waits, so a change during the write isn't missed.
    seen_version = Hub.demand_version()
    wanted = levels.to_line(Hub.levels_for(service))
    var text = Replies.take_all()
    if wanted != told { text.add(wanted) }
    told = wanted
    if text.is_empty() { continue }

    (outcome, sent) = net.write_counted(socket, text, write_timeout)
    if tasks.is_canceled() { return copy text.bytes[sent..] }
    if outcome is :timed_out { return none }
    if outcome is not :sent {
      // The service has gone, but its last entries may be unread, so this waits for the reader.
      _ = tasks.sleep(forever)
      return none
    }
  }

  some([])
}

fn has_output(seen_version: Int?) -> Bool {
  Replies.size() > 0 or seen_version != Hub.demand_version()
}

// Returns why the reading ended, having let go of all that it held.
fn read_service(edit connection: listener.Connection, service: Scope) -> listener.EndReason? {
  _reader = shutdown.start_reading()
  var input = inputs.take_over(edit connection)
  reason = read_entries(edit input, service) catch ended { some(ended) }
  if input.is_out_of_time { Replies.add(shutdown.unread_error) }
  reason
}

// Publishes each entry as it arrives. It returns at a line that isn't one, since there's no telling
// where the next begins.
fn read_entries(edit input: Input, service: Scope) -> listener.EndReason? {
  // However much input has arrived, it asks between any two entries whether its turn is over.
  claim before receive_entry(_, _) {
    after receive_entry(_, _) returned _ { turns.pass_if_due called }
  }

  var spent = 0
  loop {
    input.begin_entry()
    cost = receive_entry(edit input, service) catch problem {
      match problem {
        entry.Mistake(mistake) => {
          Replies.add("error {mistake.message}\n")
          return none
        }
        listener.EndReason(reason) => {
          Replies.add("error unfinished entry\n")
          return reason
        }
      }
    }

    spent = turns.pass_if_due(spent + cost)
  }
}

// Reads one entry, publishes it and returns its cost. Nothing is published until the last line is
// here, so no watcher can get part of an entry.
fn receive_entry(edit input: Input, service: Scope) -> Int {
  // Whatever its size, an entry is published once at most, as the logger and level that it gave.
  claim Hub.publish.calls.size <= 1
  claim before Hub.publish(logger, instance, level, _) {
    last entry.parse_header returned parsed
      and logger == parsed.logger
      and level == parsed.level
      and descends_from(logger, service.name)
      and instance == service.instance
  }

  // It shows the instance that its connection signed in with.
  claim before Hub.publish(_, _, _, published) {
    if published is some(whole) {
      last entry.format(_, _, _, shown) returned text
        and shown == service.instance
        and whole == text
    }
  }

  // If any of its lines didn't fit or didn't come, it's published only as a drop.
  claim before Hub.publish(_, _, _, published) {
    if published is not none {
      Input.skip_line never called
        and Input.add_line never failed
        and every Input.add_line(_) returned fit { fit is :fits }
    }
  }

  // No count can keep watchers in the dark for more than 100,000 lines.
  claim before read_message(_, _, _, _) { has_believable_count() }
  claim before Input.skip_line(_) { has_believable_count() }

  // Once its level and logger are understood, watchers hear of an entry, however the reading ends.
  claim entry.parse_header never returned _ or Hub.publish called

  fit = input.add_line() catch reason {
    if entry.parse_unfinished(input.first_line(), service.name) is some(header) {
      count_drop(header, service)
    }

    fail reason
  }

  header = accept_header(input.first_line(), service)
  message = read_message(edit input, service, header, fit) catch reason {
    count_drop(header, service)
    fail reason
  }

  Hub.publish(header.logger, service.instance, header.level, message)
  if message is some(whole) { backlog.cost(whole) } else { entry.max_size }
}

// Reads an entry's further lines. Returns none, having skipped the rest, if it doesn't fit.
fn read_message(edit input: Input, service: Scope, header: entry.Header, first: Fit) -> Message? {
  for done in 0..=header.more_lines {
    fit = if done == 0 { first } else { input.add_line() }
    if fit is :over(limit) {
      for _ in done..=header.more_lines { input.skip_line() }
      Replies.add("error an entry over {limit} bytes was dropped\n")
      return none
    }
  }

  // Formatting can make it several times larger, so that's left until nothing has to wait.
  let_writes_catch_up()
  input.check_time()
  text = input.first_line()[header.size..]
  Frozen.of(entry.format(header, text, input.later_lines(), service.instance))
}

// Many services can overfill a backlog with one entry each, so taking turns isn't enough. This
// waits for the hub's own writing, and never for a watcher to read.
fn let_writes_catch_up() {
  _ = hub.writes_caught_up.wait_until(forever, () => {
    not Hub.owes_a_write() or Shutdown.has_reached(:stopping)
  })
}

spec fn has_believable_count() -> Bool {
  last entry.parse_header returned parsed and parsed.more_lines <= 100_000
}

// Parses a first line, and refuses a wild count, which would swallow the entries that follow. The
// watchers who wanted that entry count it as dropped.
fn accept_header(line: [u8], service: Scope) -> entry.Header {
  header = entry.parse_header(line, service.name)
  if header.more_lines > entry.max_more_lines {
    count_drop(header, service)
    fail entry.Mistake.too_many_lines
  }

  header
}

// Has the watchers who want an entry count it as dropped.
fn count_drop(header: entry.Header, service: Scope) {
  Hub.publish(header.logger, service.instance, header.level, none)
}
