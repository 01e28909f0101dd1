// A watcher's connection, from its seat to its goodbye.
import sockets
import tasks
import server/listener
import ./commands
import ./demand { WatcherId }
import ./ending { Cause }
import ./feed
import ./hub { Hub }
import ./replies { Replies }
import ./shutdown { Shutdown }
import ./silence

// However the connection ends, even in a panic, the services stop sending for this watcher.
unique type Seat { id: WatcherId } cleanup Hub.leave(id)

pub fn serve(edit connection: listener.Connection) fails listener.EndReason {
  // No watcher can ask for anything until TCP has been told how long to wait for it.
  claim before follow(_, _) {
    sockets.Sockets.set_option(what: :user_timeout, value: :time(2m)) called
  }

  seat = Seat { id: Hub.join() else fail :full }
  connection.write_timeout = feed.write_timeout
  silence.limit(connection.socket, feed.write_timeout)
  with Replies = replies.new(hub.news_for(seat.id)) {
    Replies.add("ok\n")
    follow(edit connection, seat)
  }
}

// Reading and writing are separate tasks, so that a watcher who is behind can still turn a flood
// off, or leave, while a write to it is stuck.
fn follow(edit connection: listener.Connection, seat: Seat) fails listener.EndReason {
  // A goodbye follows all that was waiting, and says whether entries were left unread.
  claim before ending.finish(_, text, why) {
    if why is :ended(:draining) {
      last Hub.has_news(id) returned false
        and id == seat.id
        and last Shutdown.has_left_unread returned is_any_unread
        and (not is_any_unread or text.ends_with(shutdown.unread_error))
    }
  }

  socket = connection.socket
  (cause, unsent) =
    tasks.race(() => obey(edit connection, seat), () => feed.write_news(socket, seat.id))

  // The last write can be slow too, and the services shouldn't go on sending meanwhile.
  Hub.withdraw(seat.id)
  var last = ending.still_owed(cause, unsent)
  if cause is :ended(:draining) { last = drain_backlog(connection, seat, last) }
  ending.finish(edit connection, last, cause)
}

// Returns why the watcher's commands ended.
fn obey(edit connection: listener.Connection, seat: Seat) -> Cause {
  socket = connection.socket
  shutdown.interrupt(socket, () => commands.read_commands(edit connection, seat.id)) catch reason {
    if reason is :draining { wait_for_last_entries(seat) }
    :ended(reason)
  }
}

// A shutdown's first part. It ends any pause, and the watcher's choices stay in force, with its
// writer still running, until the services have been read.
fn wait_for_last_entries(seat: Seat) {
  Hub.set_paused(seat.id, false)
  shutdown.wait_for(:flushing)
}

// A shutdown's second part, once the writer has stopped. It sends `owed` and all that's still
// waiting, except for the last piece, which it returns.
fn drain_backlog(connection: listener.Connection, seat: Seat, take owed: List<u8>) -> List<u8> {
  var last = owed
  while Hub.has_news(seat.id) {
    ending.send(connection, last)
    last = feed.take_batch(seat.id).into_bytes()
  }

  if Shutdown.has_left_unread() { last.extend(shutdown.unread_error) }
  last
}
