// The state that all connections share. It's edited in place, where a panic would end the whole
// server, so every guard here and in the modules that it uses has to be proved.
must only panic explicitly

import tasks
import ./backlog { Backlog, Capacity, Message, PerLevel, Tally, Waiting }
import ./demand { Demand, WatcherId }
import ./levels { Choices, Level, Threshold, inherited }
import ./name { descends_from }
import ./scope { Instance, Scope }
import ./wish { Wish, wanted }

pub const max_watchers = 100
pub const max_choices = 100
pub const backlog_capacity = 4 << 20

// How many watchers the hub can take.
pub type SeatCount = Int where 0 <= it <= max_watchers

pub const demand_changed = tasks.Notify.new()
pub const writes_caught_up = tasks.Notify.new()
const news_arrived = tasks.Notify.new()

pub shared port Hub = State {
  join,
  leave,
  withdraw,
  choose,
  choices,
  demand_version,
  levels_for,
  publish,
  has_news,
  take_news,
  take_counts,
  set_paused,
  set_writable,
  owes_a_write,
}

pub type State {
  seats: SeatCount,
  capacity: Capacity,  // of each backlog
  backlogs: Map<WatcherId, Backlog> = Map(),
  demand: Demand = Demand(),
  version: Size = 0,  // Counts the changes to `demand`.
  next_id: Size = 0,
  writable: Set<WatcherId> = Set(),  // the watchers whose connections take all that they're sent
  paused: Set<WatcherId> = Set(),
}
  // Only the watchers who are here have a say in what services send.
  claim every id: WatcherId { @demand.wishes.has(id) == @backlogs.has(id) }
  claim every id, each in @backlogs { id < @next_id and each.capacity == @capacity }
  claim every id: WatcherId {
    if @paused.has(id) { @backlogs.has(id) }
  }
  claim @backlogs.size <= @seats
  claim every _, choices in @demand.wishes { choices.size <= max_choices }

  // Services look again only when the version changes, so no wish may change without it.
  claim every method {
    @version > old @version or (@version == old @version and has_same_choices(old self, self))
  }

spec fn has_same_choices(before: State, after: State) -> Bool {
  every id: WatcherId, name: Text, instance: Instance? {
    choice(after, id, name, instance) == choice(before, id, name, instance)
  }
}

spec fn choice(state: State, id: WatcherId, name: Str, instance: Instance?) -> Threshold? {
  (try state.demand.wishes.get(id)).get(name, instance)
}

// What a watcher is to be sent next.
pub data News { drops: PerLevel, entries: List<Waiting> }

// The losses that a watcher is to be told of, and its counts once it has been.
pub data Counts { drops: PerLevel, tally: Tally }

pub fn new(seats: SeatCount, capacity: Capacity) -> State { State { seats, capacity } }

// This is woken when the watcher has news.
pub fn news_for(id: WatcherId) -> tasks.Notify { news_arrived.derive(id) }

// Returns none if the hub has all the watchers that it can take.
pub fn State.join(edit self) -> WatcherId? {
  claim (result is none) == (old @backlogs.size == @seats)
  claim if result is some(id) {
    not (old @backlogs).has(id)
      and wish.is_empty(@demand.wishes[id])
      and @backlogs[id].matched == 0
      and not @paused.has(id)
      and others_are_untouched(old self, self, id)
  } else {
    identical(self, old self)
  }

  if @backlogs.size >= @seats { return none }
  id = @next_id
  @next_id += 1
  @backlogs[id] = Backlog(@capacity)
  @demand.set(id, Wish())
  id
}

pub fn State.leave(edit self, id: WatcherId) {
  claim not @demand.wishes.has(id) and @version > old @version and not @writable.has(id)
  claim others_are_untouched(old self, self, id)

  @set_writable(id, false)
  @paused.swap_remove(id)
  @backlogs.swap_remove(id)
  @demand.set(id, none)
  @announce_demand()
}

// Forgets all that a watcher chose. Its backlog stays, and so does its place.
pub fn State.withdraw(edit self, id: WatcherId) {
  claim wish.is_empty(@demand.wishes[id]) and @version > old @version and not @writable.has(id)
  claim others_are_untouched(old self, self, id) and identical(@backlogs, old @backlogs)
  claim identical(@paused, old @paused)

  if not @backlogs.has(id) { no_such_watcher() }
  @set_writable(id, false)
  @demand.set(id, Wish())
  @announce_demand()
}

// Sets a watcher's threshold for a logger, in one instance or in all. With none, it removes that
// choice. Returns false if that would be one choice too many.
pub fn State.choose(edit self, id: WatcherId, target: Scope, threshold: Threshold?) -> Bool {
  claim if result {
    @version > old @version
      and wish.was_set((old @demand).wishes[id], @demand.wishes[id], target, threshold)
  } else {
    identical(self, old self) and @demand.wishes[id].size >= max_choices
  }

  // A choice for one instance changes nothing that's wanted of another, or of a service with none.
  claim every logger: Text, other: Instance? {
    if target.instance is not none and other != target.instance {
      wanted(@demand.wishes[id], logger, other) == wanted((old @demand).wishes[id], logger, other)
    }
  } by {
    if result {
      wish.others_are_unaffected(
        (old @demand).wishes[id],
        @demand.wishes[id],
        target,
        threshold,
        logger,
        other,
      )
    }
  }

  // Even at the limit, a watcher can always turn down or unset what it has chosen.
  claim if threshold is none
      or (old @demand).wishes[id].get(target.name, target.instance) is not none {
    result
  }

  claim others_are_untouched(old self, self, id) and identical(@backlogs, old @backlogs)
  claim identical(@paused, old @paused)

  var choices = @choices(id)
  choices.set(target, threshold)
  if choices.size > max_choices { return false }
  @demand.set(id, choices)
  @announce_demand()
  true
}

spec fn others_are_untouched(before: State, after: State, id: WatcherId) -> Bool {
  every other: WatcherId {
    if other != id {
      identical(after.backlogs.get(other), before.backlogs.get(other))
        and identical(after.demand.wishes.get(other), before.demand.wishes.get(other))
        and after.paused.has(other) == before.paused.has(other)
    }
  }
}

fn State.announce_demand(edit self) {
  claim @version == old @version + 1

  @version += 1
  demand_changed.wake_all()
}

pub fn State.choices(self, id: WatcherId) -> Wish { @demand.wishes.get(id) else no_such_watcher() }

fn no_such_watcher() -> never { panic("a watcher acts only between joining and leaving") }

pub fn State.demand_version(self) -> Int { @version }

pub fn State.levels_for(self, service: Scope) -> Choices {
  claim every name: Text, level: Level {
    if descends_from(name, service.name) {
      inherited(result, name).allows(level)
        == demand.is_wanted(@demand.wishes, name, service.instance, level)
    }
  }

  claim every name, _ in result { descends_from(name, service.name) }

  @demand.for_service(service)
}

// Offers an entry to each watcher who wants it. It never waits for one. An entry with no message
// was too large, and they count it as dropped.
pub fn State.publish(edit self, logger: Str, instance: Instance?, level: Level, message: Message?) {
  claim identical(@demand, old @demand) and identical(@paused, old @paused)
  claim every id, before in old @backlogs {
    if wanted(@demand.wishes[id], logger, instance).allows(level) {
      was_given(before, @backlogs[id], level, message)
    } else {
      identical(@backlogs[id], before)
    }
  }

  for id, choices in @demand.wishes {
    invariant every each, before in old @backlogs {
      if not _rest.has(each) and wanted(@demand.wishes[each], logger, instance).allows(level) {
        was_given(before, @backlogs[each], level, message)
      } else {
        identical(@backlogs[each], before)
      }
    }

    if not choices.threshold(logger, instance).allows(level) { continue }
    edit waiting = @backlogs[id]
    if not waiting.has_news() { news_for(id).wake_all() }
    if message is some(whole) { waiting.offer(level, whole) } else { waiting.miss(level) }
  }
}

spec fn was_given(before: Backlog, after: Backlog, level: Level, message: Message?) -> Bool {
  if message is some(whole) {
    backlog.was_offered(before, after, level, whole)
      and backlog.lost_least_severe(before, after)
      and backlog.lost_only_for_room(before, after, level, whole)
  } else {
    backlog.was_missed(before, after, level)
  }
}

// Whether there's anything to send the watcher unasked.
pub fn State.has_news(self, id: WatcherId) -> Bool {
  claim if @paused.has(id) {
    not result
  } else {
    result
      == (@backlogs[id].lanes.any(lane => not lane.is_empty())
        or @backlogs[id].unreported.sum() > 0)
  }

  (@backlogs.get(id) else no_such_watcher()).has_news() and not @paused.has(id)
}

// Takes the losses that the watcher hasn't been told of, and its oldest entries. It stops once
// those come to `enough` bytes. A paused watcher's entries all go on waiting.
pub fn State.take_news(edit self, id: WatcherId, enough: Size) -> News {
  // It's sent the oldest of its waiting entries, whole and in order, and the rest go on waiting.
  claim backlog.were_taken((old @backlogs)[id], @backlogs[id], result.entries)
  claim if @paused.has(id) {
    result.entries.is_empty()
  } else {
    backlog.is_batch(result.entries, enough, @backlogs[id].waiting())
  }

  claim were_counted((old @backlogs)[id], @backlogs[id], result.entries.size, result.drops)
  claim if not @paused.has(id) and enough > 0 and @backlogs[id].waiting() > 0 {
    not result.entries.is_empty()
  }

  claim identical(@paused, old @paused)
  claim identical(@demand, old @demand) and others_are_untouched(old self, self, id)

  edit waiting = @backlogs.get(id) else no_such_watcher()
  entries = waiting.deliver_batch(if @paused.has(id) { 0 } else { enough })
  drops = waiting.report_drops()
  @release_services()
  News { drops, entries }
}

// Takes the losses that the watcher hasn't been told of, even if it's paused, and no entry.
pub fn State.take_counts(edit self, id: WatcherId) -> Counts {
  claim identical(@backlogs[id].lanes, (old @backlogs)[id].lanes)
  claim were_counted((old @backlogs)[id], @backlogs[id], 0, result.drops)
  claim result.tally == @backlogs[id].tally()
  claim result.tally.matched == result.tally.delivered + result.tally.waiting + result.tally.dropped
  claim identical(@paused, old @paused)
  claim identical(@demand, old @demand) and others_are_untouched(old self, self, id)

  edit waiting = @backlogs.get(id) else no_such_watcher()
  drops = waiting.report_drops()
  Counts { drops, tally: waiting.tally() }
}

// Whether a backlog's counts went up by just what its watcher was sent, which left no drop untold.
spec fn were_counted(before: Backlog, after: Backlog, entries: Int, drops: PerLevel) -> Bool {
  after.matched == before.matched
    and after.delivered == before.delivered + entries
    and after.dropped == before.reported + drops.sum()
    and after.reported == after.dropped
    and drops == before.unreported
}

pub fn State.set_paused(edit self, id: WatcherId, is_paused: Bool) {
  claim @paused.has(id) == is_paused and others_are_untouched(old self, self, id)

  // Nothing else changes: not what's waiting, nor what matches, nor what services are asked for.
  claim identical(self, State { ..old self, paused: @paused })

  if not @backlogs.has(id) { no_such_watcher() }
  if is_paused { @paused.add(id) } else { @paused.swap_remove(id) }
  news_for(id).wake_all()
  @release_services()
}

pub fn State.set_writable(edit self, id: WatcherId, is_writable: Bool) {
  claim @writable.has(id) == is_writable and identical(@paused, old @paused)

  if is_writable { @writable.add(id) } else { @writable.swap_remove(id) }
  @release_services()
}

// Whether entries are piling up for a watcher only because the hub hasn't got round to writing
// them. An eighth of a backlog counts, which leaves room for the largest entry.
pub fn State.owes_a_write(self) -> Bool {
  // Services never wait for a watcher whose connection is full, or who has paused or gone.
  claim if result {
    any id, each in @backlogs { @writable.has(id) and not @paused.has(id) and each.used > 0 }
  }

  // Otherwise, each watcher who keeps up has most of its backlog free.
  claim result or every id, each in @backlogs {
    if @writable.has(id) and not @paused.has(id) { each.used <= @capacity / 2 }
  }

  for id, each in @backlogs {
    if each.used > @capacity / 8 and @writable.has(id) and not @paused.has(id) { return true }
  }

  false
}

fn State.release_services(self) {
  if not @owes_a_write() { writes_caught_up.wake_all() }
}
