// What a service has sent. The listener's own reads won't do, since they end a turn early, and at a
// shutdown they wait for the rest of a line.
import net
import sockets
import tasks
import server/listener { EndReason }
import ./shutdown { Shutdown }

const read_size = 32 << 10

// How long a service may be silent within an entry.
const read_timeout = 1m

pub type Input {
  socket: net.ConnId,
  bytes: List<u8>,
  next: Size = 0,  // where the unread bytes begin
  allowance: Int? = none,  // At a shutdown, how many more bytes may have come before the signal.
  pub readonly is_out_of_time: Bool = false,  // whether a shutdown left some of it unread
}

// Takes over from the listener, which may have read more than the greeting.
pub fn take_over(edit connection: listener.Connection) -> Input {
  bytes = copy connection.buffered()
  connection.skip(bytes.size)
  connection.mark_idle()
  Input { socket: connection.socket, bytes }
}

pub fn Input.unread(self) -> [u8] { @bytes[@next..] }

// Waits for the first byte of the next entry.
pub fn Input.begin_entry(edit self) fails EndReason {
  if @unread().is_empty() { @fill(forever) }
  @check_time()
}

// Returns the next line without its LF or CR LF. Returns none, and leaves the line unread, if it's
// longer than `room`.
pub fn Input.read_line(edit self, room: Int) -> List<u8>? fails EndReason {
  var end = 0
  loop {
    end += @unread()[end..].find_or_end('\n')
    line = without_cr(@unread()[..end])
    if line.size > room { return none }
    if end < @unread().size {
      whole = copy line
      @next += end + 1
      return whole
    }

    @fill(read_timeout)
  }
}

fn without_cr(line: [u8]) -> [u8] { line.strip_suffix("\r") else line }

pub fn Input.skip_line(edit self) fails EndReason {
  loop {
    if @unread().find('\n') is some(end) {
      @next += end + 1
      return
    }

    @next = @bytes.size
    @fill(read_timeout)
  }
}

fn Input.fill(edit self, timeout: Duration) fails EndReason {
  @bytes.remove_range(0, @next)
  @next = 0
  _ = tasks.yield_now()
  if not Shutdown.has_reached(:reading) {
    outcome = tasks.cancel_on_wake(shutdown.phase_changed, () => {
      tasks.limit_waits(timeout, () => Net.read(@socket, edit @bytes, read_size))
    })

    match outcome {
      :ok(_) => return
      :closed => fail :closed
      :timed_out => fail :idle
      :canceled if Shutdown.has_reached(:reading) => {}
      :canceled | :malformed => fail :aborted
    }
  }

  @fill_with_what_arrived()
  @check_time()
}

// A service may never stop sending, but what came before the signal had to fit in the system's
// buffer.
fn Input.fill_with_what_arrived(edit self) fails EndReason {
  allowance = @allowance else most_buffered(@socket)
  if allowance <= 0 { fail :draining }
  match Net.read_some(@socket, edit @bytes, read_size) {
    :ok(0) => fail :draining
    :ok(count) => @allowance = allowance - count
    :closed => fail :closed
    :broken => fail :aborted
  }
}

// A system may go somewhat over the size that it gives.
fn most_buffered(socket: net.Conn) -> Int {
  option = sockets.Sockets.get_option(socket, :receive_buffer)
  if option is :ok(:number(size)) { 2 * size } else { Int.max_value() }
}

// This is only called when there's input to give up on.
fn Input.check_time(edit self) fails EndReason {
  claim if fails { @is_out_of_time and Shutdown.leave_unread called }

  if not Shutdown.has_reached(:stopping) { return }
  @is_out_of_time = true
  Shutdown.leave_unread()
  fail :draining
}
