// The last writes to a service or a watcher.
import net
import tasks
import server/listener
import ./shutdown

// Sends what the client is still owed, and then passes on the reason that its reading ended.
pub fn finish(edit connection: listener.Connection, last: [u8], reason: listener.EndReason?)
    fails listener.EndReason {
  send(connection, last)
  connection.mark_idle()
  if reason is some(ended) { fail ended }
}

// This writes to the socket, since the connection sends nothing once a read has failed partway.
pub fn send(connection: listener.Connection, bytes: [u8]) fails listener.EndReason {
  timeout = connection.write_timeout else panic("it's set when a client signs in")
  (outcome, _) = tasks.cancel_when(
    () => net.write_counted(connection.socket, bytes, timeout),
    () => shutdown.wait_for(:over),
  )

  if outcome is not :sent { fail :aborted }
}
