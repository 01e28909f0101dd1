// Combines the watchers' wishes into what each service has to send.
must only panic explicitly

import ./levels { Choices, Level, inherited }
import ./name { descends_from }
import ./scope { Instance, Scope }
import ./union { Union, votes }
import ./wish { Wish, plain_applies, wanted }

pub type WatcherId = Int
pub type Wishes = Map<WatcherId, Wish>

pub type Demand {
  pub readonly wishes: Wishes = Map(),
  plain: Union = Union(),  // Counts the choices that name no instance.
  // The most detail that any watcher wants at each name, from a service that none has singled out.
  combined: Choices = Map(),
}
  claim every name: Text, level: Level {
    votes(@plain, name, level) == count_wanting(@wishes.values(), name, none, level)
      and inherited(@combined, name).allows(level) == (votes(@plain, name, level) > 0)
  }

// Whether some watcher wants this logger's entries of this level from this instance.
pub spec fn is_wanted(wishes: Wishes, name: Str, instance: Instance?, level: Level) -> Bool {
  any _, wish in wishes { wanted(wish, name, instance).allows(level) }
}

spec fn count_wanting(wishes: [Wish], name: Str, instance: Instance?, level: Level) -> Int {
  wishes.count(wish => wanted(wish, name, instance).allows(level))
}

pub fn Demand.new() -> Demand {
  claim result.wishes.is_empty()

  Demand {}
}

// Replaces a watcher's wish. With none, it forgets the watcher.
pub fn Demand.set(edit self, id: WatcherId, wish: Wish?) {
  claim identical(@wishes.get(id), wish)
  claim every other: WatcherId {
    other == id or identical(@wishes.get(other), (old @wishes).get(other))
  }

  before = @wishes.swap_remove(id) else Wish()
  after = wish else Wish()
  if wish is not none { @wishes[id] = after }
  @plain.replace(before.plain, after.plain)
  proof plain_applies(before, none)
  proof plain_applies(after, none)
  prove every name: Text, level: Level {
    votes(@plain, name, level) == count_wanting(@wishes.values(), name, none, level)
  }

  proof counts_rise(@wishes.values(), none)
  @combined = @plain.to_choices("", Union())
}

// What to tell a service.
pub fn Demand.for_service(self, service: Scope) -> Choices {
  // It's asked for an entry exactly if some watcher wants it.
  claim every name: Text, level: Level {
    if descends_from(name, service.name) {
      inherited(result, name).allows(level) == is_wanted(@wishes, name, service.instance, level)
    }
  }

  // It hears only of its own loggers.
  claim every name, _ in result { descends_from(name, service.name) }

  prove every name: Text, level: Level {
    (count_wanting(@wishes.values(), name, service.instance, level) > 0)
      == is_wanted(@wishes, name, service.instance, level)
  }

  adjustment = adjustment_for(@wishes, service.instance)
  if adjustment.is_empty() { return levels.subtree(@combined, service.name) }
  proof counts_rise(@wishes.values(), service.instance)
  levels.subtree(@plain.to_choices(service.name, adjustment), service.name)
}

// How an instance's counts differ from the plain ones.
fn adjustment_for(wishes: Wishes, instance: Instance?) -> Union {
  claim is_adjustment(result, wishes.values(), instance)

  var adjustment = Union()
  for at in 0..wishes.size {
    invariant is_adjustment(adjustment, wishes.values()[..at], instance)

    each = wishes.value_at(at)
    proof plain_applies(each, none)
    proof plain_applies(each, instance)
    if each.singles_out(instance) { adjustment.replace(each.plain, each.for_instance(instance)) }
  }

  adjustment
}

spec fn is_adjustment(adjustment: Union, wishes: [Wish], instance: Instance?) -> Bool {
  every name: Text, level: Level {
    votes(adjustment, name, level)
      == count_wanting(wishes, name, instance, level) - count_wanting(wishes, name, none, level)
  }
}

proof fn counts_rise(wishes: [Wish], instance: Instance?) {
  decreases wishes.size
  claim every name: Text, low: Level, high: Level {
    if Int(low) <= Int(high) {
      count_wanting(wishes, name, instance, low) <= count_wanting(wishes, name, instance, high)
    }
  }

  if not wishes.is_empty() { counts_rise(wishes[..wishes.size - 1], instance) }
}
