// The state that all connections share. It's edited in place, where a panic would end the whole
// server, so every guard here and in the modules that it uses has to be proved.
must only panic explicitly

import tasks
import ./backlog { Backlog, Capacity, Message, PerLevel, Tally, Waiting }
import ./demand { Demand, WatcherId }
import ./levels { Choices, Level, Threshold, inherited }
import ./name { descends_from }
import ./scope { Instance, Scope }
import ./wish { Wish, is_empty, others_are_unaffected, wanted, was_set }

pub const max_watchers = 100
pub const max_choices = 100
pub const backlog_capacity = 4 << 20

// How many watchers the hub can take.
pub type SeatCount = Int where 0 <= it <= max_watchers

pub const demand_changed = tasks.Notify.new()
pub const writes_caught_up = tasks.Notify.new()
const news_arrived = tasks.Notify.new()

pub shared port Hub = State {
  join,
  leave,
  withdraw,
  choose,
  wish_of,
  demand_version,
  levels_for,
  publish,
  has_news,
  take_news,
  take_counts,
  set_paused,
  set_writable,
  owes_a_write,
}

// All that the hub keeps for one watcher but its wish, which `demand` combines with the others.
type Watcher {
  backlog: Backlog,
  is_paused: Bool = false,
  is_writable: Bool = false,  // whether its connection takes all that it's sent
}

pub type State {
  seats: SeatCount,
  capacity: Capacity,  // of each backlog
  watchers: Map<WatcherId, Watcher> = Map(),
  demand: Demand = Demand(),
  version: Size = 0,  // Counts the changes to `demand`.
  next_id: Size = 0,
}
  // Only the watchers who are here have a say in what services send.
  claim every id: WatcherId { @demand.wishes.has(id) == @watchers.has(id) }
  claim every id, each in @watchers { id < @next_id and each.backlog.capacity == @capacity }
  claim @watchers.size <= @seats
  claim every _, wish in @demand.wishes { wish.size <= max_choices }

  // Services look again only when the version changes, so no wish may change without it.
  claim every method {
    @version > old @version or (@version == old @version and has_same_choices(old self, self))
  }

spec fn has_same_choices(before: State, after: State) -> Bool {
  every id: WatcherId, name: Text, instance: Instance? {
    choice(after, id, name, instance) == choice(before, id, name, instance)
  }
}

spec fn choice(state: State, id: WatcherId, name: Str, instance: Instance?) -> Threshold? {
  (try state.demand.wishes.get(id)).get(name, instance)
}

// What a watcher is to be sent next.
pub data News { drops: PerLevel, entries: List<Waiting> }

// The losses that a watcher is to be told of, and its counts once it has been.
pub data Counts { drops: PerLevel, tally: Tally }

pub fn new(seats: SeatCount, capacity: Capacity) -> State { State { seats, capacity } }

// This is woken when the watcher has news.
pub fn news_for(id: WatcherId) -> tasks.Notify { news_arrived.derive(id) }

// Returns none if the hub has all the watchers that it can take.
pub fn State.join(edit self) -> WatcherId? {
  claim (result is none) == (old @watchers.size == @seats)
  claim if result is some(id) {
    not (old @watchers).has(id)
      and is_empty(@demand.wishes[id])
      and @watchers[id].backlog.matched == 0
      and not @watchers[id].is_paused
      and others_are_untouched(old self, self, id)
  } else {
    identical(self, old self)
  }

  if @watchers.size >= @seats { return none }
  id = @next_id
  @next_id += 1
  @watchers[id] = Watcher { backlog: Backlog(@capacity) }
  @demand.set(id, Wish())
  id
}

pub fn State.leave(edit self, id: WatcherId) {
  claim not @demand.wishes.has(id) and @version > old @version and not @watchers.has(id)
  claim others_are_untouched(old self, self, id)

  @watchers.swap_remove(id)
  @demand.set(id, none)
  @release_services()
  @announce_demand()
}

// Forgets all that a watcher chose. Its backlog stays, and so does its place.
pub fn State.withdraw(edit self, id: WatcherId) {
  claim is_empty(@demand.wishes[id]) and @version > old @version
  claim identical(@watchers[id], Watcher { ..(old @watchers)[id], is_writable: false })
  claim others_are_untouched(old self, self, id)

  @set_writable(id, false)
  @demand.set(id, Wish())
  @announce_demand()
}

// Sets a watcher's threshold for a logger, in one instance or in all. With none, it removes that
// choice. Returns false if that would be one choice too many.
pub fn State.choose(edit self, id: WatcherId, target: Scope, threshold: Threshold?) -> Bool {
  claim if result {
    @version > old @version
      and was_set((old @demand).wishes[id], @demand.wishes[id], target, threshold)
  } else {
    identical(self, old self) and @demand.wishes[id].size >= max_choices
  }

  // A choice for one instance changes nothing that's wanted of another, or of a service with none.
  claim every logger: Text, other: Instance? {
    if target.instance is not none and other != target.instance {
      wanted(@demand.wishes[id], logger, other) == wanted((old @demand).wishes[id], logger, other)
    }
  } by {
    if result {
      others_are_unaffected(
        (old @demand).wishes[id],
        @demand.wishes[id],
        target,
        threshold,
        logger,
        other,
      )
    }
  }

  // Even at the limit, a watcher can always turn down or unset what it has chosen.
  claim if threshold is none
      or (old @demand).wishes[id].get(target.name, target.instance) is not none {
    result
  }

  claim others_are_untouched(old self, self, id) and identical(@watchers, old @watchers)

  var wish = @wish_of(id)
  wish.set(target, threshold)
  if wish.size > max_choices { return false }
  @demand.set(id, wish)
  @announce_demand()
  true
}

spec fn others_are_untouched(before: State, after: State, id: WatcherId) -> Bool {
  every other: WatcherId {
    if other != id {
      identical(after.watchers.get(other), before.watchers.get(other))
        and identical(after.demand.wishes.get(other), before.demand.wishes.get(other))
    }
  }
}

fn State.announce_demand(edit self) {
  claim @version == old @version + 1

  @version += 1
  demand_changed.wake_all()
}

pub fn State.wish_of(self, id: WatcherId) -> Wish { @demand.wishes.get(id) else no_such_watcher() }

fn no_such_watcher() -> never { panic("a watcher acts only between joining and leaving") }

pub fn State.demand_version(self) -> Int { @version }

pub fn State.levels_for(self, service: Scope) -> Choices {
  claim every name: Text, level: Level {
    if descends_from(name, service.name) {
      inherited(result, name).allows(level)
        == demand.is_wanted(@demand.wishes, name, service.instance, level)
    }
  }

  claim every name, _ in result { descends_from(name, service.name) }

  @demand.for_service(service)
}

// Offers an entry to each watcher who wants it. It never waits for one. An entry with no message
// was too large, had too many lines, found no memory or was unfinished. They count it as dropped.
pub fn State.publish(edit self, logger: Str, instance: Instance?, level: Level, message: Message?) {
  claim identical(@demand, old @demand)
  claim every id, before in old @watchers {
    if wanted(@demand.wishes[id], logger, instance).allows(level) {
      was_given(before, @watchers[id], level, message)
    } else {
      identical(@watchers[id], before)
    }
  }

  for id, wish in @demand.wishes {
    invariant every each, before in old @watchers {
      if not _rest.has(each) and wanted(@demand.wishes[each], logger, instance).allows(level) {
        was_given(before, @watchers[each], level, message)
      } else {
        identical(@watchers[each], before)
      }
    }

    if not wish.threshold(logger, instance).allows(level) { continue }
    edit watcher = @watchers[id]
    if not watcher.backlog.has_news() { news_for(id).wake_all() }
    match message {
      some(whole) => watcher.backlog.offer(level, whole)
      none => watcher.backlog.miss(level)
    }
  }
}

spec fn was_given(before: Watcher, after: Watcher, level: Level, message: Message?) -> Bool {
  only_backlog_changed(before, after)
    and if message is some(whole) {
      backlog.was_offered(before.backlog, after.backlog, level, whole)
        and backlog.lost_least_severe(before.backlog, after.backlog)
        and backlog.lost_only_for_room(before.backlog, after.backlog, level, whole)
    } else {
      backlog.was_missed(before.backlog, after.backlog, level)
    }
}

spec fn only_backlog_changed(before: Watcher, after: Watcher) -> Bool {
  identical(after, Watcher { ..before, backlog: after.backlog })
}

// Whether there's anything to send the watcher unasked.
pub fn State.has_news(self, id: WatcherId) -> Bool {
  claim if @watchers[id].is_paused {
    not result
  } else {
    result
      == (@watchers[id].backlog.lanes.any(lane => not lane.is_empty())
        or @watchers[id].backlog.unreported.sum() > 0)
  }

  watcher = @watchers.get(id) else no_such_watcher()
  watcher.backlog.has_news() and not watcher.is_paused
}

// Takes the losses that the watcher hasn't been told of, and its oldest entries. It stops once
// those come to `enough` bytes. A paused watcher's entries all go on waiting.
pub fn State.take_news(edit self, id: WatcherId, enough: Size) -> News {
  // It's sent the oldest of its waiting entries, whole and in order, and the rest go on waiting.
  claim backlog.were_taken((old @watchers)[id].backlog, @watchers[id].backlog, result.entries)
  claim if @watchers[id].is_paused {
    result.entries.is_empty()
  } else {
    backlog.is_batch(result.entries, enough, @watchers[id].backlog.waiting())
  }

  claim if not @watchers[id].is_paused and enough > 0 and @watchers[id].backlog.waiting() > 0 {
    not result.entries.is_empty()
  }

  claim were_counted((old @watchers)[id], @watchers[id], result.entries.size, result.drops)
  claim identical(@demand, old @demand) and others_are_untouched(old self, self, id)

  edit watcher = @watchers.get(id) else no_such_watcher()
  entries = watcher.backlog.deliver_batch(if watcher.is_paused { 0 } else { enough })
  drops = watcher.backlog.report_drops()
  @release_services()
  News { drops, entries }
}

// Takes the losses that the watcher hasn't been told of, even if it's paused, and no entry.
pub fn State.take_counts(edit self, id: WatcherId) -> Counts {
  claim identical(@watchers[id].backlog.lanes, (old @watchers)[id].backlog.lanes)
  claim result.tally == @watchers[id].backlog.tally()
  claim result.tally.matched == result.tally.delivered + result.tally.waiting + result.tally.dropped
  claim were_counted((old @watchers)[id], @watchers[id], 0, result.drops)
  claim identical(@demand, old @demand) and others_are_untouched(old self, self, id)

  edit watcher = @watchers.get(id) else no_such_watcher()
  drops = watcher.backlog.report_drops()
  Counts { drops, tally: watcher.backlog.tally() }
}

// Whether a watcher's counts went up by just what it was sent, which left no drop untold.
spec fn were_counted(before: Watcher, after: Watcher, entries: Int, drops: PerLevel) -> Bool {
  only_backlog_changed(before, after)
    and after.backlog.matched == before.backlog.matched
    and after.backlog.delivered == before.backlog.delivered + entries
    and after.backlog.dropped == before.backlog.reported + drops.sum()
    and after.backlog.reported == after.backlog.dropped
    and drops == before.backlog.unreported
}

pub fn State.set_paused(edit self, id: WatcherId, is_paused: Bool) {
  claim identical(@watchers[id], Watcher { ..(old @watchers)[id], is_paused })

  // Nothing else changes: not what's waiting, nor what matches, nor what services are asked for.
  claim others_are_untouched(old self, self, id)
  claim identical(self, State { ..old self, watchers: @watchers })

  edit watcher = @watchers.get(id) else no_such_watcher()
  watcher.is_paused = is_paused
  news_for(id).wake_all()
  @release_services()
}

pub fn State.set_writable(edit self, id: WatcherId, is_writable: Bool) {
  claim identical(@watchers[id], Watcher { ..(old @watchers)[id], is_writable })
  claim others_are_untouched(old self, self, id)

  edit watcher = @watchers.get(id) else no_such_watcher()
  watcher.is_writable = is_writable
  @release_services()
}

// Whether entries are piling up for a watcher only because the hub hasn't got round to writing
// them. An eighth of a backlog counts, which leaves room for the largest entry.
pub fn State.owes_a_write(self) -> Bool {
  // Services never wait for a watcher whose connection is full, or who has paused or gone.
  claim if result {
    any _, each in @watchers {
      each.is_writable and not each.is_paused and each.backlog.used > 0
    }
  }

  // Otherwise, each watcher who keeps up has most of its backlog free.
  claim result or every _, each in @watchers {
    if each.is_writable and not each.is_paused { each.backlog.used <= @capacity / 2 }
  }

  for _, each in @watchers {
    if each.backlog.used > @capacity / 8 and each.is_writable and not each.is_paused { return true }
  }

  false
}

fn State.release_services(self) {
  if not @owes_a_write() { writes_caught_up.wake_all() }
}
