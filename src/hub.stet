// The state that all connections share. It's edited in place, where a panic would end the whole
// server, so every guard here and in the modules that it uses has to be proved.
must only panic explicitly

import tasks
import ./demand { Demand, WatcherId }
import ./levels { Choices, Threshold }

pub const max_watchers = 100
pub const max_choices = 100

pub const demand_changed = tasks.Notify.new()

pub shared port Hub = State { join, leave, choose, choices, demand_version, levels_for }

pub type State {
  demand: Demand = Demand(),
  version: Size = 0,  // Counts the changes to `demand`.
  next_id: Size = 0,
}

pub fn new() -> State { State {} }

// Returns none if the hub has all the watchers that it can take.
pub fn State.join(edit self) -> WatcherId? {
  if @demand.wishes.size >= max_watchers { return none }
  id = @next_id
  @next_id += 1
  @demand.set(id, Map())
  id
}

pub fn State.leave(edit self, id: WatcherId) {
  @demand.set(id, none)
  @announce_demand()
}

// Sets a watcher's threshold for a logger, or with none, has the logger follow its parent again.
// Returns false if that would be one choice too many.
pub fn State.choose(edit self, id: WatcherId, name: Str, threshold: Threshold?) -> Bool {
  var choices = @choices(id)
  if threshold is some(chosen) { choices[name] = chosen } else { choices.swap_remove(name) }
  if choices.size > max_choices { return false }
  @demand.set(id, choices)
  @announce_demand()
  true
}

fn State.announce_demand(edit self) {
  @version += 1
  demand_changed.wake_all()
}

pub fn State.choices(self, id: WatcherId) -> Choices {
  @demand.wishes.get(id) else panic("a watcher acts only between joining and leaving")
}

pub fn State.demand_version(self) -> Int { @version }

pub fn State.levels_for(self, service: Str) -> Choices { @demand.for_service(service) }
