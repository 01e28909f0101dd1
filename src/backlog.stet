// The entries that are waiting for one watcher, and the count of what became of the others.
must only panic explicitly

import ./levels { Level }

// About what it costs to keep an entry, besides its text.
const entry_overhead = 128

pub type Capacity = Int where 0 <= it <= 1 << 40

// An entry as a watcher is sent it, with all of its lines. The backlogs share one copy.
pub type Message = Frozen<Text>

// `number` is how many entries matched before this one.
pub data Waiting { number: Size, message: Message }

// A number for each level, by its position.
pub type PerLevel = [Size; 6]

pub data Tally { matched: Int, delivered: Int, waiting: Int, dropped: Int }

pub type Backlog {
  pub readonly capacity: Capacity,
  // A queue for each level, by its position, with the oldest entry first.
  pub readonly lanes: [Deque<Waiting>; 6] = [Deque(), Deque(), Deque(), Deque(), Deque(), Deque()],
  pub readonly used: Int = 0,
  pub readonly matched: Size = 0,
  pub readonly delivered: Size = 0,
  pub readonly dropped: Size = 0,
  pub readonly reported: Size = 0,
  pub readonly unreported: PerLevel = [0; 6],
}
  // Every entry that matched is accounted for.
  claim @matched == @delivered + @lanes.sum(lane => lane.size) + @dropped
  claim @dropped == @reported + @unreported.sum()

  // The entries that are waiting fit in its capacity.
  claim @used == @lanes.sum(lane => lane_cost(lane)) and 0 <= @used <= @capacity

  // Their numbers give the order in which they came, across the lanes too.
  claim every lane in @lanes { is_in_order(items(lane), @matched) }
  claim has_no_ties(@lanes)

pub fn cost(message: Message) -> Int { message.size + entry_overhead }

pub spec fn items(lane: Deque<Waiting>) -> [Waiting] { lane.map(entry => entry) }

spec fn lane_cost(lane: Deque<Waiting>) -> Int { items(lane).sum(entry => cost(entry.message)) }

spec fn is_in_order(entries: [Waiting], next_number: Int) -> Bool {
  every j in 0..entries.size {
    entries[j].number < next_number and every i in 0..j { entries[i].number < entries[j].number }
  }
}

spec fn has_no_ties(lanes: [Deque<Waiting>; 6]) -> Bool {
  every high in 0..6, low in 0..high {
    every a in items(lanes[low]), b in items(lanes[high]) { a.number != b.number }
  }
}

// How many entries of a level were dropped between the two states.
pub spec fn lost(before: Backlog, after: Backlog, at: Int) -> Int {
  after.unreported[at] - before.unreported[at]
}

// Whether `after` is `before` with one more entry matched, and some whole entries dropped.
pub spec fn was_offered(before: Backlog, after: Backlog, level: Level, message: Message) -> Bool {
  after.matched == before.matched + 1
    and after.delivered == before.delivered
    and after.reported == before.reported
    and every at in 0..6 {
      is_rest(items(after.lanes[at]), offered(before, level, message, at), lost(before, after, at))
    }
}

// What a lane would hold if the new entry were added and nothing dropped.
spec fn offered(before: Backlog, level: Level, message: Message, at: Int) -> [Waiting] {
  new = if at == Int(level) { [Waiting { number: before.matched, message }] } else { [] }
  items(before.lanes[at]) + new
}

// Whether this is the most severe lane to have lost an entry, and the last one that it lost
// wouldn't have fitted beside those that are left.
spec fn had_no_room(
  before: Backlog,
  after: Backlog,
  level: Level,
  message: Message,
  at: Int,
) -> Bool {
  offered(before, level, message, at).get(lost(before, after, at) - 1) is some(entry)
    and after.used + cost(entry.message) > after.capacity
    and every high in at + 1..6 { lost(before, after, high) == 0 }
}

// Whether nothing was lost while there was room, and the dropping stopped once the rest fitted.
pub spec fn lost_only_for_room(
  before: Backlog,
  after: Backlog,
  level: Level,
  message: Message,
) -> Bool {
  after.dropped == before.dropped
    or (before.used + cost(message) > before.capacity
      and any at in 0..6 { had_no_room(before, after, level, message, at) })
}

// Whether no entry was lost while a less severe one was kept.
pub spec fn lost_least_severe(before: Backlog, after: Backlog) -> Bool {
  every high in 0..6 {
    if lost(before, after, high) > 0 {
      every low in 0..high { after.lanes[low].is_empty() }
    }
  }
}

spec fn is_rest(rest: [Waiting], all: [Waiting], gone: Int) -> Bool {
  0 <= gone <= all.size and rest == all[gone..]
}

pub fn Backlog.new(capacity: Capacity) -> Backlog {
  claim result.matched == 0 and result.capacity == capacity

  Backlog { capacity }
}

// Adds an entry. Then, for as long as they don't all fit, it drops the oldest of the least severe,
// which may be the new one.
pub fn Backlog.offer(edit self, level: Level, take message: Message) {
  claim was_offered(old self, self, level, old message)
  claim lost_least_severe(old self, self)
  claim lost_only_for_room(old self, self, level, old message)

  @used += cost(message)
  @lanes[Int(level)].push_back(Waiting { number: @matched, message })
  @matched += 1

  while @used > @capacity {
    invariant @used == @lanes.sum(lane => lane_cost(lane))
    invariant every lane in @lanes { is_in_order(items(lane), @matched) }
    invariant has_no_ties(@lanes)
    invariant was_offered(old self, self, level, old message)
    invariant lost_least_severe(old self, self)
    invariant @dropped == old @dropped
      or any at in 0..6 { had_no_room(old self, self, level, old message, at) }
    invariant if old @used + cost(old message) <= @capacity {
      @used <= @capacity and @dropped == old @dropped
    }

    at = @lanes.find_where(lane => not lane.is_empty()) else never
    spec before = @lanes
    entry = @lanes[at].pop_front() else never
    proof popping_keeps_order(before, @lanes, at, @matched)
    @used -= cost(entry.message)
    @dropped += 1
    @unreported[at] += 1
  }
}

proof fn popping_keeps_order(
  before: [Deque<Waiting>; 6],
  after: [Deque<Waiting>; 6],
  from: Int,
  next_number: Int,
) {
  require has_no_ties(before), every lane in before { is_in_order(items(lane), next_number) }
  require every at in 0..6 {
    is_rest(items(after[at]), items(before[at]), if at == from { 1 } else { 0 })
  }

  claim has_no_ties(after) and every lane in after { is_in_order(items(lane), next_number) }
}

// Counts an entry as dropped that the hub didn't read whole, and so never offered.
pub fn Backlog.miss(edit self, level: Level) {
  claim was_missed(old self, self, level)

  @matched += 1
  @dropped += 1
  @unreported[Int(level)] += 1
}

pub spec fn was_missed(before: Backlog, after: Backlog, level: Level) -> Bool {
  after.matched == before.matched + 1
    and after.dropped == before.dropped + 1
    and after.reported == before.reported
    and identical(after.lanes, before.lanes)
    and every at in 0..6 {
      lost(before, after, at) == if at == Int(level) { 1 } else { 0 }
    }
}

// Takes the entry that has waited longest, whatever its level, and counts it as delivered.
fn Backlog.deliver(edit self) -> Waiting? {
  claim (result is none) == (old @waiting() == 0)
  claim if result is some(oldest) {
    any at in 0..6 { was_delivered(old self, self, at, oldest) }
  } else {
    identical(self, old self)
  }

  entry = try @lanes[try oldest_lane(@lanes)].pop_front()
  @used -= cost(entry.message)
  @delivered += 1
  entry
}

// Whether `first` was the oldest entry of all, and is the only one that has left its lane.
spec fn was_delivered(before: Backlog, after: Backlog, from: Int, first: Waiting) -> Bool {
  before.lanes[from].first() == first
    and after.delivered == before.delivered + 1
    and every at in 0..6 {
      is_rest(items(after.lanes[at]), items(before.lanes[at]), if at == from { 1 } else { 0 })
        and every entry in items(before.lanes[at]) { first.number <= entry.number }
    }
}

// Delivers the oldest entries, until they come to `enough` bytes or there are no more.
pub fn Backlog.deliver_batch(edit self, enough: Size) -> List<Waiting> {
  claim were_taken(old self, self, result) and is_batch(result, enough, @waiting())
  claim @delivered == old @delivered + result.size

  var batch = List<Waiting>(), size = 0
  while size < enough {
    // Each entry that's taken is the oldest one left, so the batch stays the front of the queue.
    invariant were_taken(old self, self, batch)
    invariant size == bytes_in(batch)

    spec before = self
    entry = @deliver() else break
    proof one_more_is_taken(old self, before, self, batch, entry)
    size += entry.message.size
    batch.push(entry)
  }

  batch
}

// Whether `taken` has the oldest entries of `before`, each once and in the order that they came,
// and all the others are still waiting in `after`.
pub spec fn were_taken(before: Backlog, after: Backlog, taken: [Waiting]) -> Bool {
  is_in_order(taken, before.matched)
    and every entry in taken {
      any at in 0..6 { items(before.lanes[at]).has(entry) }
    }
    and every at in 0..6 {
      is_split(items(before.lanes[at]), taken, items(after.lanes[at]))
    }
}

// Whether the front of a lane is among those taken, and the rest of it came later than they did.
spec fn is_split(lane: [Waiting], taken: [Waiting], rest: [Waiting]) -> Bool {
  is_rest(rest, lane, lane.size - rest.size)
    and every i in 0..lane.size - rest.size { taken.has(lane[i]) }
    and every gone in taken, kept in rest { gone.number < kept.number }
}

proof fn one_more_is_taken(
  start: Backlog,
  before: Backlog,
  after: Backlog,
  taken: [Waiting],
  next: Waiting,
) {
  require were_taken(start, before, taken)
  require any from in 0..6 { was_delivered(before, after, from, next) }
  claim were_taken(start, after, taken + [next])

  prove any at in 0..6 { items(start.lanes[at]).has(next) }
  prove next.number < start.matched and every gone in taken { gone.number < next.number }
  prove every at in 0..6, kept in items(after.lanes[at]) { next.number < kept.number }
  prove every at in 0..6 {
    is_split(items(start.lanes[at]), taken + [next], items(after.lanes[at]))
  }
}

// Whether a batch stops as soon as it has enough, and no sooner unless nothing is left.
pub spec fn is_batch(batch: [Waiting], enough: Int, left: Int) -> Bool {
  (bytes_in(batch) >= enough or left == 0)
    and (batch.is_empty() or bytes_in(batch[..batch.size - 1]) < enough)
}

spec fn bytes_in(entries: [Waiting]) -> Int { entries.sum(entry => entry.message.size) }

fn oldest_lane(lanes: [Deque<Waiting>; 6]) -> Int? {
  var oldest: Int? = none, oldest_number = 0
  for at, lane in lanes {
    if lane.first() is some(entry) and (oldest is none or entry.number < oldest_number) {
      oldest = at
      oldest_number = entry.number
    }
  }

  oldest
}

// Returns how many entries of each level were dropped since the last call.
pub fn Backlog.report_drops(edit self) -> PerLevel {
  claim result == old @unreported and @reported == old @reported + result.sum()
  claim @reported == @dropped

  @reported = @dropped
  replace(edit @unreported, [0; 6])
}

pub fn Backlog.waiting(self) -> Int { @matched - @delivered - @dropped }

pub fn Backlog.tally(self) -> Tally {
  claim result.matched == result.delivered + result.waiting + result.dropped
  claim result.waiting == @lanes.sum(lane => lane.size)

  Tally { matched: @matched, delivered: @delivered, waiting: @waiting(), dropped: @dropped }
}

// Whether there's an entry or a loss that the watcher hasn't been sent yet.
pub fn Backlog.has_news(self) -> Bool { @waiting() > 0 or @dropped > @reported }
