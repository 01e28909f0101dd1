// The order of a shutdown: first the services are read, and then the watchers get the last of it.
// Left to itself, the listener would tell idle clients only once the busy ones had used up its
// time.
must only panic explicitly

import net { Signal }
import tasks
import server/listener

const reading_time = 4s
const flushing_time = 3s

// The listener stops all work 0.6 s before this, so it has to leave room beyond the times above.
pub const time_limit = 9s

// Services that were waiting to be let in may have sent entries. So the listener goes on accepting
// for this long, and the reading ends only once no connection has come or gone for longer still.
pub const accepting_time = 100ms
const settling_time = 200ms

pub const unread_error = "error entries were left unread\n"

pub const phase_changed = tasks.Notify.new()
const readers_changed = tasks.Notify.new()

pub type Phase =
  | serving
  | reading   // Services are read as far as what has arrived.
  | stopping  // They give up on whatever is left.
  | flushing  // Nothing more is published, and clients are sent what they're owed.
  | over

pub shared port Shutdown = Progress {
  enter,
  has_reached,
  add_reader,
  remove_reader,
  has_readers,
  leave_unread,
  has_left_unread,
}

pub type Progress { phase: Phase = :serving, readers: Int = 0, is_any_unread: Bool = false }
  // Nothing takes back the news that entries were left unread.
  claim every method { @is_any_unread or not old @is_any_unread }

pub fn new() -> Progress { Progress {} }

pub fn Progress.enter(edit self, phase: Phase) {
  @phase = phase
  phase_changed.wake_all()
}

pub fn Progress.has_reached(self, phase: Phase) -> Bool { Int(@phase) >= Int(phase) }

pub fn Progress.add_reader(edit self) {
  @readers += 1
  readers_changed.wake_all()
}

pub fn Progress.remove_reader(edit self) {
  @readers -= 1
  readers_changed.wake_all()
}

pub fn Progress.has_readers(self) -> Bool { @readers > 0 }

pub fn Progress.leave_unread(edit self) { @is_any_unread = true }

pub fn Progress.has_left_unread(self) -> Bool { @is_any_unread }

// A connection holds one of these for as long as it may have entries to publish.
pub unique type Reader {} cleanup Shutdown.remove_reader()

pub fn start_reading() -> Reader {
  Shutdown.add_reader()
  Reader {}
}

// Waits for SIGTERM, and then goes through the phases.
pub fn oversee() {
  if Signal.wait_for_term() is not :stop { return }
  Shutdown.enter(:reading)
  tasks.limit_waits(reading_time, () => {
    while wait_for_readers() and readers_changed.wait(settling_time) is :woke {}
  })

  Shutdown.enter(:stopping)
  _ = wait_for_readers()
  Shutdown.enter(:flushing)
  _ = tasks.sleep(flushing_time)
  Shutdown.enter(:over)
}

fn wait_for_readers() -> Bool {
  readers_changed.wait_until(forever, () => not Shutdown.has_readers())
}

// It also returns if the task is canceled.
pub fn wait_for(phase: Phase) {
  _ = phase_changed.wait_until(forever, () => Shutdown.has_reached(phase))
}

// Calls `read`, which reads from `socket` through the listener. At a shutdown, this fails with
// :draining once all that has arrived has been read, even in the middle of a line.
pub fn interrupt<R>(socket: net.Conn, read: fn() -> R fails listener.EndReason) -> R
    fails listener.EndReason {
  tasks.cancel_when(
    () => read() catch reason {
      fail if tasks.is_canceled() and listener.is_stopping() { :draining } else { reason }
    },
    () => {
      wait_for(:reading)
      while tasks.sleep(10ms) is :woke {
        if net.read_would_block(socket) or Shutdown.has_reached(:stopping) { return }
      }
    },
  )
}
