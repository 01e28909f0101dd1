// TCP's options for noticing that a watcher has vanished.
import net
import sockets

// Has TCP give up on a watcher who is silent for `timeout`. A write only times out once the buffers
// are full, and a trickle of entries may never fill them. Left to itself, TCP would try for 15
// minutes.
pub fn limit(socket: net.Conn, timeout: Duration) {
  set_time(socket, :user_timeout, timeout)

  // With nothing to send, it takes a probe to find out.
  set_time(socket, :keepalive_idle, timeout / 2)
  set_time(socket, :keepalive_interval, 10s)
}

fn set_time(socket: net.Conn, option: sockets.SocketOption, time: Duration) {
  if sockets.Sockets.set_option(socket, option, :time(time)) is :failed(why) {
    Log.line("couldn't set {option} on a watcher's connection: {why}")
  }
}
