// The last writes to a service or a watcher.
import net
import tasks
import server/listener
import ./replies { Replies }
import ./shutdown

// Why the hub has stopped reading from a client.
pub type Cause =
  | mistake  // The client made one that ends its connection, and the error is among its replies.
  | ended(listener.EndReason)

// Returns the rest of the write that the client was in, and then its remaining replies. It fails if
// the connection has broken, which the writer shows by having none for `unsent`.
pub fn still_owed(cause: Cause, take unsent: List<u8>?) -> List<u8> fails listener.EndReason {
  if cause is :ended(:aborted) { fail :aborted }
  var owed = unsent else fail :aborted
  owed.extend(Replies.take_all())
  owed
}

// Sends the client's last bytes. Unless it made a mistake, this then fails with the reason that its
// reading ended, which has the listener call talk.send_goodbye.
pub fn finish(edit connection: listener.Connection, last: [u8], cause: Cause)
    fails listener.EndReason {
  send(connection, last)
  connection.mark_idle()
  if cause is :ended(reason) { fail reason }
}

// This writes to the socket, since the connection sends nothing once a read has failed partway.
pub fn send(connection: listener.Connection, bytes: [u8]) fails listener.EndReason {
  timeout = connection.write_timeout else panic("it's set when a client signs in")
  (outcome, _) = tasks.cancel_when(
    () => net.write_counted(connection.socket, bytes, timeout),
    () => shutdown.wait_for(:over),
  )

  if outcome is not :sent { fail :aborted }
}
