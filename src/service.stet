// A service's connection.
import net
import tasks
import server/listener
import ./backlog { Message }
import ./ending { Cause }
import ./entry
import ./hub { Hub }
import ./input as inputs { Fit, Input, Refusal }
import ./levels
import ./name { descends_from }
import ./replies { Replies }
import ./roster { Roster }
import ./scope { Scope }
import ./shutdown { Shutdown }
import ./turns

const write_timeout = 1m

// What a skipped entry costs of a service's turn. Its real size isn't kept, but it was a large one,
// so this ends the turn, as publishing it would have.
const skipping_cost = entry.max_size

// However the connection ends, even in a panic, the service is no longer listed.
unique type Listing { id: Int } cleanup Roster.remove(id)

// How the reading of an entry ended, once its level and logger were known. Unless it's whole, the
// watchers who want it count it as dropped.
type Outcome =
  | whole(Message)
  | skipped(Refusal)  // The service can go on to its next entry.
  | too_many_lines
  | unfinished(listener.EndReason)

// Reading and writing are separate tasks, so that new levels don't wait for the end of an entry,
// and a write that's stuck, or that fails, costs none of the entries that have arrived.
pub fn serve(edit connection: listener.Connection, service: Scope) fails listener.EndReason {
  _listing = Listing { id: Roster.add(service) }
  connection.write_timeout = write_timeout
  socket = connection.socket
  with Replies = replies.new(hub.demand_changed) {
    Replies.add("ok\n")
    (cause, unsent) =
      tasks.race(() => read_service(edit connection, service), () => write_levels(socket, service))

    ending.finish(edit connection, ending.still_owed(cause, unsent), cause)
  }
}

// Writes replies and levels until it's canceled, and then returns the rest of the write that it was
// in. Returns none if the connection broke, or the service stopped reading.
fn write_levels(socket: net.Conn, service: Scope) -> List<u8>? {
  var told = "", seen_version: Int? = none
  while hub.demand_changed.wait_until(forever, () => has_output(seen_version)) {
    // The version is read before anything waits, so a change during the write isn't missed.
    seen_version = Hub.demand_version()
    wanted = levels.to_line(Hub.levels_for(service))
    var text = Replies.take_all()
    if wanted != told { text.add(wanted) }
    told = wanted
    if text.is_empty() { continue }

    (outcome, sent) = net.write_counted(socket, text, write_timeout)
    if tasks.is_canceled() { return copy text.bytes[sent..] }
    if outcome is :timed_out { return none }
    if outcome is not :sent {
      // The service has gone, but its last entries may be unread, so this waits for the reader.
      _ = tasks.sleep(forever)
      return none
    }
  }

  some([])
}

fn has_output(seen_version: Int?) -> Bool {
  not Replies.is_empty() or seen_version != Hub.demand_version()
}

// Returns why the reading ended, having let go of all that it held.
fn read_service(edit connection: listener.Connection, service: Scope) -> Cause {
  _reader = shutdown.start_reading()
  var input = inputs.take_over(edit connection)
  cause = read_entries(edit input, service) catch reason { :ended(reason) }
  if input.is_out_of_time { Replies.add(shutdown.unread_error) }
  cause
}

// Publishes each entry as it arrives. It returns at a line that isn't one, since there's no telling
// where the next begins.
fn read_entries(edit input: Input, service: Scope) -> Cause {
  // However much input has arrived, it asks between any two entries whether its turn is over.
  claim before receive_entry(_, _) {
    after receive_entry(_, _) returned _ { turns.pass_if_due called }
  }

  var spent = 0
  loop {
    input.begin_entry()
    cost = receive_entry(edit input, service) catch problem {
      match problem {
        entry.Mistake(mistake) => {
          Replies.add("error {mistake.message}\n")
          return :mistake
        }
        listener.EndReason(reason) => {
          Replies.add("error unfinished entry\n")
          return :ended(reason)
        }
      }
    }

    spent = turns.pass_if_due(spent + cost)
  }
}

// Reads one entry, publishes it and returns what it cost of the service's turn. Nothing is
// published until the last line is here, so no watcher can get part of an entry.
fn receive_entry(edit input: Input, service: Scope) -> Int {
  // Whatever its size, an entry is published once at most, as the logger and level that it gave.
  claim Hub.publish.calls.size <= 1
  claim before Hub.publish(logger, instance, level, _) {
    last entry.parse_header returned parsed
      and logger == parsed.logger
      and level == parsed.level
      and descends_from(logger, service.name)
      and instance == service.instance
  }

  // It shows the instance that its connection signed in with.
  claim before Hub.publish(_, _, _, published) {
    if published is some(whole) {
      last entry.format(_, _, _, shown) returned text
        and shown == service.instance
        and whole == text
    }
  }

  // If any of its lines didn't fit or didn't come, it's published only as a drop.
  claim before Hub.publish(_, _, _, published) {
    if published is not none {
      Input.skip_line never called
        and Input.add_line never failed
        and every Input.add_line(_) returned fit { fit is :fits }
    }
  }

  // No count can keep watchers in the dark for more than 100,000 lines.
  claim before read_later_lines(_, _, _) { has_believable_count() }
  claim before Input.skip_line(_) { has_believable_count() }

  // Once its level and logger are understood, watchers hear of an entry, however the reading ends.
  claim entry.parse_header never returned _ or Hub.publish called

  (header, outcome) = read_entry(edit input, service)
  message = if outcome is :whole(whole) { some(whole) } else { none }
  Hub.publish(header.logger, service.instance, header.level, message)
  match outcome {
    :whole(whole) => backlog.cost(whole)
    :skipped(refusal) => {
      Replies.add("error an entry over {refusal.limit} bytes was dropped\n")
      skipping_cost
    }
    :too_many_lines => fail entry.Mistake.too_many_lines
    :unfinished(reason) => fail reason
  }
}

spec fn has_believable_count() -> Bool {
  last entry.parse_header returned parsed and parsed.more_lines <= 100_000
}

// Fails only if the entry has no level and logger that watchers could count it under.
fn read_entry(edit input: Input, service: Scope) -> (entry.Header, Outcome) {
  first = input.add_line() catch reason {
    header = entry.parse_unfinished(input.first_line(), service.name) else fail reason
    return (header, :unfinished(reason))
  }

  // A wild count would swallow the entries that follow.
  header = entry.parse_header(input.first_line(), service.name)
  if header.more_lines > entry.max_more_lines { return (header, :too_many_lines) }

  outcome: Outcome = match read_later_lines(edit input, header.more_lines, first) {
    :fits => :whole(wait_and_format(edit input, header, service))
    :refused(refusal) => :skipped(refusal)
  } catch reason {
    :unfinished(reason)
  }

  (header, outcome)
}

// Adds lines for as long as they fit. If one doesn't, even the first, it skips the whole entry.
fn read_later_lines(edit input: Input, count: Size, first: Fit) -> Fit {
  claim if succeeds and result is :fits {
    first is :fits
      and Input.skip_line never called
      and Input.add_line never failed
      and every Input.add_line(_) returned added { added is :fits }
  }

  var fit = first, left = count
  while fit is :fits and left > 0 {
    fit = input.add_line()
    left -= 1
  }

  // The line that was refused is still unread too.
  if fit is :refused(_) {
    for _ in 0..left + 1 { input.skip_line() }
  }

  fit
}

// Formatting can make an entry several times larger, so it's left until nothing has to wait.
fn wait_and_format(edit input: Input, header: entry.Header, service: Scope) -> Message {
  let_writes_catch_up()
  input.report_unread_if_out_of_time()
  text = input.first_line()[header.size..]
  Frozen.of(entry.format(header, text, input.later_lines(), service.instance))
}

// Many services can overfill a backlog with one entry each, so taking turns isn't enough. This
// waits for the hub's own writing, and never for a watcher to read.
fn let_writes_catch_up() {
  _ = hub.writes_caught_up.wait_until(forever, () => {
    not Hub.owes_a_write() or Shutdown.has_reached(:stopping)
  })
}
