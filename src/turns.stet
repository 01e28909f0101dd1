// How busy services share the hub's core. Each time that they've all had a turn, every watcher with
// news costs a write. So a round of turns should be about as long with one service as with many:
// long enough to fill those writes, and short enough that nobody else waits long for it.
must only panic explicitly

import tasks

// What the entries of one round cost, as a backlog counts them. It's about 150 short ones.
const round_cost = 32 << 10

pub shared port Rivals = Count { add, remove, count }

// How many services are waiting for their next turn.
pub type Count { waiting: Size = 0 }

pub fn new() -> Count { Count {} }

pub fn Count.add(edit self) { @waiting += 1 }

pub fn Count.remove(edit self) {
  @waiting = Size.of(@waiting - 1) else panic("each service is removed once")
}

pub fn Count.count(self) -> Size { @waiting }

unique type Rival {} cleanup Rivals.remove()

// Lets other tasks run if a service has `spent` its share of a round. Returns what it has spent of
// the turn that it's then in.
pub fn pass_if_due(spent: Int) -> Int {
  claim (result == spent and spent < round_cost) or (result == 0 and tasks.Tasks.sleep called)

  if spent < round_cost / (Rivals.count() + 1) { return spent }
  Rivals.add()
  _rival = Rival {}
  _ = tasks.sleep(0s)
  0
}
