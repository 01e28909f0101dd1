// The last write to a service or a watcher.
import net
import tasks
import server/listener

const shutdown_grace = 3s

// Sends what the client is still owed, and then passes on the reason that its reading ended.
pub fn finish(edit connection: listener.Connection, last: [u8], reason: listener.EndReason?)
    fails listener.EndReason {
  if reason is :draining {
    // The listener has canceled this task, since to it, a client who is between messages is idle.
    tasks.uncanceled(shutdown_grace, () => send_now(edit connection, last))
  } else {
    send_now(edit connection, last)
  }

  if reason is some(ended) { fail ended }
}

// This writes to the socket, since the connection sends nothing once a read has failed partway.
fn send_now(edit connection: listener.Connection, bytes: [u8]) fails listener.EndReason {
  timeout = connection.write_timeout else panic("it's set when a client signs in")
  (outcome, _) = net.write_counted(connection.socket, bytes, timeout)
  if outcome is not :sent { fail :aborted }
  connection.mark_idle()
}
