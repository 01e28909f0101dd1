// Combines the watchers' choices into what each service has to send.
must only panic explicitly

import ./levels { Choices, Level, Threshold, inherited, threshold }
import ./name as names { descends_from }
import ./union

pub type WatcherId = Int
pub type Wishes = Map<WatcherId, Choices>

pub type Demand {
  pub readonly wishes: Wishes = Map(),
  // Has each name that some watcher has set, with the most detail that any watcher wants there.
  combined: Choices = Map(),
}
  claim every name: Text { is_exact(inherited(@combined, name), @wishes, name) }

// Whether some watcher wants this logger's entries of this level.
pub spec fn is_wanted(wishes: Wishes, name: Str, level: Level) -> Bool {
  any _, choices in wishes { inherited(choices, name).allows(level) }
}

spec fn is_exact(asked: Threshold, wishes: Wishes, name: Str) -> Bool {
  every level: Level { asked.allows(level) == is_wanted(wishes, name, level) }
}

pub fn Demand.new() -> Demand {
  claim result.wishes.is_empty()

  Demand {}
}

// Replaces a watcher's choices. With none, it forgets the watcher.
pub fn Demand.set(edit self, id: WatcherId, choices: Choices?) {
  claim identical(@wishes.get(id), choices)
  claim every other: WatcherId {
    other == id or identical(@wishes.get(other), (old @wishes).get(other))
  }

  if choices is some(chosen) { @wishes[id] = chosen } else { @wishes.swap_remove(id) }
  @combined = union.of(@wishes.values())
}

// What to tell the service that signed in at `top`.
pub fn Demand.for_service(self, top: Str) -> Choices {
  // It's asked for an entry exactly if some watcher wants it.
  claim every name: Text, level: Level {
    if descends_from(name, top) {
      inherited(result, name).allows(level) == is_wanted(@wishes, name, level)
    }
  }

  // It hears only of its own loggers.
  claim every name, _ in result { descends_from(name, top) }

  levels.subtree(@combined, top)
}
