// The entries that are waiting for one watcher, and the count of what became of the others.
must only panic explicitly

import ./levels { Level }

// About what it costs to keep an entry, besides its text.
const entry_overhead = 128

pub type Capacity = Int where 0 <= it <= 1 << 40

// An entry as a watcher is sent it, with all of its lines. The backlogs share one copy.
pub type Message = Frozen<Text>

// `number` is how many entries matched before this one.
pub data Waiting { number: Size, message: Message }

// A number for each level, by its position.
pub type PerLevel = [Size; 6]

pub data Tally { matched: Int, delivered: Int, waiting: Int, dropped: Int }

pub type Backlog {
  pub readonly capacity: Capacity,
  // A queue for each level, by its position, with the oldest entry first.
  pub readonly lanes: [Deque<Waiting>; 6] = [Deque(), Deque(), Deque(), Deque(), Deque(), Deque()],
  pub readonly used: Int = 0,
  pub readonly matched: Size = 0,
  pub readonly delivered: Size = 0,
  pub readonly dropped: Size = 0,
  pub readonly reported: Size = 0,
  pub readonly unreported: PerLevel = [0; 6],
}
  // Every entry that matched is accounted for.
  claim @matched == @delivered + @lanes.sum(lane => lane.size) + @dropped
  claim @dropped == @reported + @unreported.sum()

  // The entries that are waiting fit in its capacity.
  claim @used == @lanes.sum(lane => lane_cost(lane)) and 0 <= @used <= @capacity

  claim every lane in @lanes { is_in_order(items(lane), @matched) }

pub fn cost(message: Message) -> Int { message.size + entry_overhead }

pub spec fn items(lane: Deque<Waiting>) -> [Waiting] { lane.map(entry => entry) }

spec fn lane_cost(lane: Deque<Waiting>) -> Int { items(lane).sum(entry => cost(entry.message)) }

spec fn is_in_order(entries: [Waiting], next_number: Int) -> Bool {
  every j in 0..entries.size {
    entries[j].number < next_number and every i in 0..j { entries[i].number < entries[j].number }
  }
}

// How many entries of a level were dropped between the two states.
pub spec fn lost(before: Backlog, after: Backlog, at: Int) -> Int {
  after.unreported[at] - before.unreported[at]
}

// Whether `after` is `before` with one more entry matched, and some whole entries dropped.
pub spec fn was_offered(before: Backlog, after: Backlog, level: Level, message: Message) -> Bool {
  after.matched == before.matched + 1
    and after.delivered == before.delivered
    and after.reported == before.reported
    and every at in 0..6 {
      is_rest(items(after.lanes[at]), offered(before, level, message, at), lost(before, after, at))
    }
}

// What a lane would hold if the new entry were added and nothing dropped.
spec fn offered(before: Backlog, level: Level, message: Message, at: Int) -> [Waiting] {
  new = if at == Int(level) { [Waiting { number: before.matched, message }] } else { [] }
  items(before.lanes[at]) + new
}

// Whether the last entry that this lane lost wouldn't have fitted beside those that are left.
spec fn had_no_room(
  before: Backlog,
  after: Backlog,
  level: Level,
  message: Message,
  at: Int,
) -> Bool {
  offered(before, level, message, at).get(lost(before, after, at) - 1) is some(entry)
    and after.used + cost(entry.message) > after.capacity
}

// Whether no entry was lost while a less severe one was kept.
spec fn lost_least_severe(before: Backlog, after: Backlog) -> Bool {
  every high in 0..6 {
    if lost(before, after, high) > 0 {
      every low in 0..high { after.lanes[low].is_empty() }
    }
  }
}

spec fn is_rest(rest: [Waiting], all: [Waiting], gone: Int) -> Bool {
  0 <= gone <= all.size and rest == all[gone..]
}

pub fn Backlog.new(capacity: Capacity) -> Backlog {
  claim result.matched == 0 and result.capacity == capacity

  Backlog { capacity }
}

// Adds an entry. Then, for as long as they don't all fit, it drops the oldest of the least severe,
// which may be the new one.
pub fn Backlog.offer(edit self, level: Level, take message: Message) {
  claim was_offered(old self, self, level, old message)
  claim lost_least_severe(old self, self)

  // Nothing is lost while there's room, and it stops dropping as soon as the rest fit.
  claim @dropped == old @dropped
    or any at in 0..6 { had_no_room(old self, self, level, old message, at) }
  claim if old @used + cost(old message) <= @capacity { @dropped == old @dropped }

  @used += cost(message)
  @lanes[Int(level)].push_back(Waiting { number: @matched, message })
  @matched += 1

  while @used > @capacity {
    invariant @used == @lanes.sum(lane => lane_cost(lane))
    invariant every lane in @lanes { is_in_order(items(lane), @matched) }
    invariant was_offered(old self, self, level, old message)
    invariant lost_least_severe(old self, self)
    invariant @dropped == old @dropped
      or any at in 0..6 { had_no_room(old self, self, level, old message, at) }
    invariant if old @used + cost(old message) <= @capacity {
      @used <= @capacity and @dropped == old @dropped
    }

    at = @lanes.find_where(lane => not lane.is_empty()) else never
    entry = @lanes[at].pop_front() else never
    @used -= cost(entry.message)
    @dropped += 1
    @unreported[at] += 1
  }
}

// Counts an entry that was too large for the hub to read.
pub fn Backlog.miss(edit self, level: Level) {
  claim was_missed(old self, self, level)

  @matched += 1
  @dropped += 1
  @unreported[Int(level)] += 1
}

pub spec fn was_missed(before: Backlog, after: Backlog, level: Level) -> Bool {
  after.matched == before.matched + 1
    and after.dropped == before.dropped + 1
    and lost(before, after, Int(level)) == 1
    and identical(after.lanes, before.lanes)
}

// Takes the entry that has waited longest, whatever its level, and counts it as delivered.
pub fn Backlog.deliver(edit self) -> Message? {
  claim (result is none) == (old @waiting() == 0)
  claim if result is some(message) {
    any at in 0..6 { was_delivered(old self, self, at, message) }
  } else {
    identical(self, old self)
  }

  entry = try @lanes[try oldest_lane(@lanes)].pop_front()
  @used -= cost(entry.message)
  @delivered += 1
  entry.message
}

// Whether `message` was the oldest entry of all, and is the only one that has left its lane.
spec fn was_delivered(before: Backlog, after: Backlog, from: Int, message: Message) -> Bool {
  before.lanes[from].first() is some(first)
    and first.message == message
    and after.delivered == before.delivered + 1
    and every at in 0..6 {
      is_rest(items(after.lanes[at]), items(before.lanes[at]), if at == from { 1 } else { 0 })
        and every entry in items(before.lanes[at]) { first.number <= entry.number }
    }
}

fn oldest_lane(lanes: [Deque<Waiting>; 6]) -> Int? {
  var oldest: Int? = none, oldest_number = 0
  for at, lane in lanes {
    if lane.first() is some(entry) and (oldest is none or entry.number < oldest_number) {
      oldest = at
      oldest_number = entry.number
    }
  }

  oldest
}

// Returns how many entries of each level were dropped since the last call.
pub fn Backlog.report_drops(edit self) -> PerLevel {
  claim result == old @unreported and @reported == old @reported + result.sum()
  claim @reported == @dropped

  @reported = @dropped
  replace(edit @unreported, [0; 6])
}

pub fn Backlog.waiting(self) -> Int { @matched - @delivered - @dropped }

pub fn Backlog.tally(self) -> Tally {
  claim result.matched == result.delivered + result.waiting + result.dropped
  claim result.waiting == @lanes.sum(lane => lane.size)

  Tally { matched: @matched, delivered: @delivered, waiting: @waiting(), dropped: @dropped }
}

// Whether there's an entry or a loss that the watcher hasn't been sent yet.
pub fn Backlog.has_news(self) -> Bool { @waiting() > 0 or @dropped > @reported }
