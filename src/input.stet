// What a service has sent. The listener's own reads won't do, since they end a turn early, take
// whatever memory a line needs, and at a shutdown wait for the rest of it.
import net
import sockets
import tasks
import server/listener { EndReason }
import ./entry { without_cr }
import ./room
import ./shutdown { Shutdown }

// How long a service may be silent within an entry.
const read_timeout = 1m

// It holds one entry at a time, as it was sent, and whatever has been read beyond that.
pub type Input {
  socket: net.ConnId,
  bytes: List<u8>,
  start: Size = 0,       // of the entry
  next: Size = 0,        // where its next line begins
  entry_size: Size = 0,  // so far, with one byte for each line's ending
  place: room.Place? = none,
  allowance: Int? = none,  // At a shutdown, how many more bytes may have come before the signal.
  pub readonly is_out_of_time: Bool = false,  // whether a shutdown left some of it unread
}

// Whether a line could be added to its entry.
pub type Fit = fits | refused(Refusal)

// `limit` is the size that the entry has passed. It has no memory if it got no place in room.stet.
pub table Refusal | limit: Size {
  too_large       | entry.max_size
  no_memory       | room.small_size
}

// Takes over from the listener, which may have read more than the greeting.
pub fn take_over(edit connection: listener.Connection) -> Input {
  bytes = copy connection.buffered()
  connection.skip(bytes.size)
  connection.mark_idle()
  Input { socket: connection.socket, bytes }
}

fn Input.unread(self) -> [u8] { @bytes[@next..] }

// Lets go of the last entry, and waits for the first byte of the next.
pub fn Input.begin_entry(edit self) fails EndReason {
  @discard()
  if @unread().is_empty() { @fill(forever) }
  @report_unread_if_out_of_time()
}

// Adds the next line to the entry. If it doesn't fit, that line is left unread.
pub fn Input.add_line(edit self) -> Fit fails EndReason {
  var end = 0
  loop {
    end += @unread()[end..].find_or_end('\n')
    size = @entry_size + without_cr(@unread()[..end]).size
    if size > entry.max_size { return :refused(:too_large) }
    if end < @unread().size {
      @next += end + 1
      @entry_size = size + 1
      return :fits
    }

    if @place is none and @bytes.size - @start >= room.small_size {
      @place = room.wait_for_place() else return :refused(:no_memory)
    }

    @fill(read_timeout)
  }
}

// As much of the entry's first line as there is.
pub fn Input.first_line(self) -> [u8] { without_cr(@bytes[@start..].cut('\n').0) }

// The entry's other lines, with their endings.
pub fn Input.later_lines(self) -> [u8] { @bytes[@start..@next].cut('\n').1 else [] }

// Discards the entry so far, and its next line.
pub fn Input.skip_line(edit self) fails EndReason {
  loop {
    end = @unread().find('\n')
    @next = if end is some(at) { @next + at + 1 } else { @bytes.size }
    @discard()
    if end is not none { return }
    @fill(read_timeout)
  }
}

fn Input.discard(edit self) {
  if @place is not none {
    @bytes = copy @unread()
    @next = 0
    @place = none
  }

  @start = @next
  @entry_size = 0
}

// Reads more, or fails with the reason that no more will come.
fn Input.fill(edit self, timeout: Duration) fails EndReason {
  @bytes.remove_range(0, @start)
  @next -= @start
  @start = 0
  read_size = if @place is none { room.small_size - @bytes.size } else { room.small_size }

  // Turns end only between entries, and a read needn't wait. So without this, a service that sent
  // one endless line could keep the core. It comes first, since a shutdown may begin meanwhile.
  _ = tasks.yield_now()
  if not Shutdown.has_reached(:reading) {
    outcome = tasks.cancel_on_wake(shutdown.phase_changed, () => {
      tasks.limit_waits(timeout, () => Net.read(@socket, edit @bytes, read_size))
    })

    match outcome {
      :ok(_) => return
      :closed => fail :closed
      :timed_out => fail :idle
      :canceled if Shutdown.has_reached(:reading) => {}
      :canceled | :malformed => fail :aborted
    }
  }

  @fill_with_what_arrived(read_size)
  @report_unread_if_out_of_time()
}

// A service may never stop sending, but what came before the signal had to fit in the system's
// buffer.
fn Input.fill_with_what_arrived(edit self, read_size: Int) fails EndReason {
  allowance = @allowance else most_buffered(@socket)
  if allowance <= 0 { fail :draining }
  match Net.read_some(@socket, edit @bytes, read_size) {
    :ok(0) => fail :draining
    :ok(count) => @allowance = allowance - count
    :closed => fail :closed
    :broken => fail :aborted
  }
}

// A system may go somewhat over the size that it gives.
fn most_buffered(socket: net.Conn) -> Int {
  option = sockets.Sockets.get_option(socket, :receive_buffer)
  if option is :ok(:number(size)) { 2 * size } else { Int.max_value() }
}

// Once a shutdown's time for reading is up, this gives up on the service's input. That service and
// every watcher then get `error entries were left unread` before their `bye`, so call it only when
// there's input to give up on.
pub fn Input.report_unread_if_out_of_time(edit self) fails EndReason {
  claim if fails { @is_out_of_time and Shutdown.leave_unread called }

  if not Shutdown.has_reached(:stopping) { return }
  @is_out_of_time = true
  Shutdown.leave_unread()
  fail :draining
}
