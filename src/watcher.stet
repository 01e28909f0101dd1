// A watcher's connection.
import net
import sockets
import tasks
import server/listener
import ./backlog { PerLevel, Tally }
import ./demand { WatcherId }
import ./ending { Cause }
import ./hub { Hub, News }
import ./levels { Level, Threshold }
import ./name as names
import ./replies { Replies }
import ./roster { Roster }
import ./scope { Scope }
import ./shutdown { Shutdown }

const max_line_size = 1024

// An entry can't be dropped once it's in a batch, so batches are small.
const batch_size = 32 << 10

// To stop reading commands at this limit would leave an `unwatch` waiting, so the hub hangs up.
const max_unsent_replies = 256 << 10

// TCP shows a reader's progress only in steps, of about 128 KB on Linux. At 2 KB/s, each takes just
// over a minute, and until it comes, that watcher looks like one who has stopped.
const write_timeout = 2m

// However the connection ends, even in a panic, the services stop sending for this watcher.
unique type Seat { id: WatcherId } cleanup Hub.leave(id)

type Command =
  | choose(target: Scope, threshold: Threshold?)
  | list_choices
  | list_services(logger: Text)
  | show_stats
  | pause
  | resume

table Mistake     | message: Str {
  unknown_command | "the commands are: watch LOGGER[@INSTANCE] LEVEL, unwatch LOGGER[@INSTANCE], levels, stats, services [LOGGER], pause, resume"
  bad_level       | "the levels are: trace debug info warn error fatal off"
}

pub fn serve(edit connection: listener.Connection) fails listener.EndReason {
  // No watcher can ask for anything until TCP has been told how long to wait for it.
  claim before follow(_, _) {
    sockets.Sockets.set_option(what: :user_timeout, value: :time(2m)) called
  }

  seat = Seat { id: Hub.join() else fail :full }
  connection.write_timeout = write_timeout
  limit_silence(connection.socket)
  with Replies = replies.new(hub.news_for(seat.id)) {
    Replies.add("ok\n")
    follow(edit connection, seat)
  }
}

// Has TCP give up on a watcher who has vanished. A write only times out once the buffers are full,
// and a trickle of entries may never fill them. Left to itself, TCP would try for 15 minutes.
fn limit_silence(socket: net.Conn) {
  set_time(socket, :user_timeout, write_timeout)

  // With nothing to send, it takes a probe to find out.
  set_time(socket, :keepalive_idle, write_timeout / 2)
  set_time(socket, :keepalive_interval, 10s)
}

fn set_time(socket: net.Conn, option: sockets.SocketOption, time: Duration) {
  if sockets.Sockets.set_option(socket, option, :time(time)) is :failed(why) {
    Log.line("couldn't set {option} on a watcher's connection: {why}")
  }
}

// Reading and writing are separate tasks, so that a watcher who is behind can still turn a flood
// off, or leave, while a write to it is stuck.
fn follow(edit connection: listener.Connection, seat: Seat) fails listener.EndReason {
  // A goodbye follows all that was waiting, and says whether entries were left unread.
  claim before ending.finish(_, text, why) {
    if why is :ended(:draining) {
      last Hub.has_news(id) returned false
        and id == seat.id
        and last Shutdown.has_left_unread returned is_any_unread
        and (not is_any_unread or text.ends_with(shutdown.unread_error))
    }
  }

  socket = connection.socket
  (cause, unsent) = tasks.race(() => obey(edit connection, seat), () => write_news(socket, seat))

  // The last write can be slow too, and the services shouldn't go on sending meanwhile.
  Hub.withdraw(seat.id)
  var last = ending.still_owed(cause, unsent)

  // At a shutdown, what's still waiting goes out now, ahead of the goodbye.
  while cause is :ended(:draining) and Hub.has_news(seat.id) {
    ending.send(connection, last)
    last = news_text(Hub.take_news(seat.id, batch_size)).into_bytes()
  }

  if cause is :ended(:draining) and Shutdown.has_left_unread() {
    last.extend(shutdown.unread_error)
  }

  ending.finish(edit connection, last, cause)
}

// Returns why the watcher's commands ended. A shutdown ends any pause, and its choices then stay in
// force until the services have been read.
fn obey(edit connection: listener.Connection, seat: Seat) -> Cause {
  socket = connection.socket
  shutdown.interrupt(socket, () => read_commands(edit connection, seat)) catch reason {
    if reason is :draining {
      Hub.set_paused(seat.id, false)
      shutdown.wait_for(:flushing)
    }

    :ended(reason)
  }
}

// Carries out each command as it arrives. It returns if the watcher leaves too many replies unread.
fn read_commands(edit connection: listener.Connection, seat: Seat) -> Cause {
  // A list of services can be over the limit by itself, so there's room for one besides.
  var longest_list = 0
  loop {
    connection.mark_idle()
    line = connection.read_line(max_line_size)
    room = max_unsent_replies + longest_list
    if not hub.news_for(seat.id).wait_until(1s, () => Replies.size() < room) {
      if tasks.is_canceled() { fail listener.EndReason.aborted }  // It hasn't had its second.
      Replies.add("error too many unread replies\n")
      return :mistake
    }

    command = parse_command(line.utf8_lossy()) catch mistake {
      message = match mistake {
        Mistake(why) => why.message
        scope.Mistake(why) => why.message
      }

      Replies.add("error {message}\n")
      continue
    }

    reply = answer(seat, command)
    if command is :list_services(_) { longest_list = max(longest_list, reply.size) }
    Replies.add(reply)
  }
}

// Writes replies and news until it's canceled, and then returns the rest of the write that it was
// in. Returns none if the connection broke, or the watcher stopped reading.
fn write_news(socket: net.Conn, seat: Seat) -> List<u8>? {
  Hub.set_writable(seat.id, true)
  while hub.news_for(seat.id).wait_until(forever, () => has_output(seat)) {
    // A `stats` reply counts the entries that were taken before it, so replies go first.
    var text = Replies.take_all()
    if Hub.has_news(seat.id) { text.add(news_text(Hub.take_news(seat.id, batch_size))) }
    (outcome, sent) = write(socket, seat, text)
    if tasks.is_canceled() { return copy text.bytes[sent..] }
    if outcome is :timed_out {
      Log.line("a watcher took nothing for {write_timeout}, and was dropped")
    }

    if outcome is not :sent { return none }
  }

  some([])
}

// Returns how the write ended, and how many bytes were sent.
fn write(socket: net.Conn, seat: Seat, bytes: [u8]) -> (Net.write, Int) {
  claim before net.write_counted(_, _, _) {
    last Hub.set_writable(id, is_writable) returned _ and id == seat.id and not is_writable
  }

  at_once = if Net.write_some(socket, bytes) is :sent(count) { count } else { 0 }
  if at_once == bytes.size { return (:sent, at_once) }

  // The rest waits for the watcher, and the services mustn't.
  Hub.set_writable(seat.id, false)
  (outcome, later) = net.write_counted(socket, bytes[at_once..], write_timeout)
  Hub.set_writable(seat.id, outcome is :sent)
  (outcome, at_once + later)
}

fn has_output(seat: Seat) -> Bool { Replies.size() > 0 or Hub.has_news(seat.id) }

fn news_text(news: News) -> Text {
  claim result.bytes
    == drops_line(news.drops).bytes + news.entries.flat_map(entry => entry.message.bytes)

  var text = drops_line(news.drops)
  for entry in news.entries { text.add(entry.message.value) }
  text
}

// A line such as `dropped 12 debug=10 info=2`, or nothing if there were no drops.
fn drops_line(drops: PerLevel) -> Text {
  claim result.is_empty() == (every count in drops { count == 0 })
  claim result.is_empty() or result.starts_with("dropped {drops.sum()} ")

  if drops.sum() == 0 { return "" }
  var line = "dropped {drops.sum()}"
  for level in Level.all {
    if drops[Int(level)] > 0 { line.add(" {level.name}={drops[Int(level)]}") }
  }

  line + "\n"
}

fn stats_line(tally: Tally) -> Text {
  Tally { matched, delivered, waiting, dropped } = tally
  "stats matched={matched} delivered={delivered} waiting={waiting} dropped={dropped}\n"
}

fn answer(seat: Seat, command: Command) -> Text {
  match command {
    :choose(target, threshold) => {
      if Hub.choose(seat.id, target, threshold) { return "ok\n" }
      "error at most {hub.max_choices} loggers can have a level\n"
    }
    :list_choices => Hub.choices(seat.id).to_line()
    :list_services(logger) => roster.to_line(Roster.tally(logger))
    :show_stats => {
      // The losses go first, so that the counts agree with all that the watcher has read.
      news = Hub.take_news(seat.id, 0)
      news_text(news) + stats_line(news.tally)
    }
    :pause | :resume => {
      // Nothing waits between this and adding the reply, so no batch lands on the wrong side of it.
      Hub.set_paused(seat.id, command is :pause)
      "ok\n"
    }
  }
}

fn parse_command(line: Str) -> Command {
  match line.words().list() {
    ["watch", word, level] => {
      :choose(scope.parse(word), levels.parse_threshold(level) else fail Mistake.bad_level)
    }
    ["unwatch", word] => :choose(scope.parse(word), none)
    ["levels"] => :list_choices
    ["stats"] => :show_stats
    ["services"] => :list_services("")
    ["services", name] => :list_services(names.parse(name) else fail scope.Mistake.bad_name)
    ["pause"] => :pause
    ["resume"] => :resume
    else => fail Mistake.unknown_command
  }
}
