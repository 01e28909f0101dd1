// Combines the watchers' choices into what each service has to send.
must only panic explicitly

import ./levels { Choices, Level, inherited }
import ./name { descends_from }
import ./scope { Instance, Scope }
import ./union
import ./wish { Wish, wanted }

pub type WatcherId = Int
pub type Wishes = Map<WatcherId, Wish>

pub type Demand {
  pub readonly wishes: Wishes = Map(),
  // The most detail that any watcher wants at each name, from a service that none has singled out.
  combined: Choices = Map(),
}
  claim every name: Text { is_exact(@combined, @wishes, name, none) }

// Whether some watcher wants this logger's entries of this level from this instance.
pub spec fn is_wanted(wishes: Wishes, name: Str, instance: Instance?, level: Level) -> Bool {
  any _, wish in wishes { wanted(wish, name, instance).allows(level) }
}

spec fn is_exact(asked: Choices, wishes: Wishes, name: Str, instance: Instance?) -> Bool {
  every level: Level {
    inherited(asked, name).allows(level) == is_wanted(wishes, name, instance, level)
  }
}

pub fn Demand.new() -> Demand {
  claim result.wishes.is_empty()

  Demand {}
}

// Replaces a watcher's choices. With none, it forgets the watcher.
pub fn Demand.set(edit self, id: WatcherId, choices: Wish?) {
  claim identical(@wishes.get(id), choices)
  claim every other: WatcherId {
    other == id or identical(@wishes.get(other), (old @wishes).get(other))
  }

  if choices is some(chosen) { @wishes[id] = chosen } else { @wishes.swap_remove(id) }
  @combined = combine(@wishes, Scope { name: "" })
}

fn combine(wishes: Wishes, service: Scope) -> Choices {
  claim every name: Text {
    if descends_from(name, service.name) { is_exact(result, wishes, name, service.instance) }
  }

  union.of(wishes.map((_, wish) => wish.for_service(service)))
}

// What to tell a service.
pub fn Demand.for_service(self, service: Scope) -> Choices {
  // It's asked for an entry exactly if some watcher wants it.
  claim every name: Text, level: Level {
    if descends_from(name, service.name) {
      inherited(result, name).allows(level) == is_wanted(@wishes, name, service.instance, level)
    }
  }

  // It hears only of its own loggers.
  claim every name, _ in result { descends_from(name, service.name) }

  if @wishes.any((_, wish) => wish.singles_out(service.instance)) {
    return levels.subtree(combine(@wishes, service), service.name)
  }

  levels.subtree(@combined, service.name)
}
