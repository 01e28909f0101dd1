// Combines the watchers' choices into what each service has to send.
must only panic explicitly

import ./levels { Choices, Level, inherited }
import ./name { descends_from }
import ./scope { Instance, Scope }
import ./union { Union }
import ./wish { Wish, wanted }

pub type WatcherId = Int
pub type Wishes = Map<WatcherId, Wish>

pub type Demand {
  pub readonly wishes: Wishes = Map(),
  plain: Union = Union(),  // Counts the choices that name no instance.
  // The most detail that any watcher wants at each name, from a service that none has singled out.
  combined: Choices = Map(),
}
  claim every name: Text { is_exact(@combined, @wishes, name, none) }

// Whether some watcher wants this logger's entries of this level from this instance.
pub spec fn is_wanted(wishes: Wishes, name: Str, instance: Instance?, level: Level) -> Bool {
  any _, wish in wishes { wanted(wish, name, instance).allows(level) }
}

spec fn is_exact(asked: Choices, wishes: Wishes, name: Str, instance: Instance?) -> Bool {
  every level: Level {
    inherited(asked, name).allows(level) == is_wanted(wishes, name, instance, level)
  }
}

pub fn Demand.new() -> Demand {
  claim result.wishes.is_empty()

  Demand {}
}

// Replaces a watcher's choices. With none, it forgets the watcher.
pub fn Demand.set(edit self, id: WatcherId, choices: Wish?) {
  claim identical(@wishes.get(id), choices)
  claim every other: WatcherId {
    other == id or identical(@wishes.get(other), (old @wishes).get(other))
  }

  before = @wishes.swap_remove(id) else Wish()
  after = choices else Wish()
  if choices is not none { @wishes[id] = after }
  @plain.replace(before.plain, after.plain)
  @combined = @plain.to_choices()
}

// What to tell a service.
pub fn Demand.for_service(self, service: Scope) -> Choices {
  // It's asked for an entry exactly if some watcher wants it.
  claim every name: Text, level: Level {
    if descends_from(name, service.name) {
      inherited(result, name).allows(level) == is_wanted(@wishes, name, service.instance, level)
    }
  }

  // It hears only of its own loggers.
  claim every name, _ in result { descends_from(name, service.name) }

  if not @wishes.any((_, wish) => wish.singles_out(service.instance)) {
    return levels.subtree(@combined, service.name)
  }

  var own = @plain.around(service.name)
  for _, wish in @wishes {
    if wish.singles_out(service.instance) {
      own.replace(wish.plain, wish.for_instance(service.instance))
    }
  }

  levels.subtree(own.to_choices(), service.name)
}
