// Combines the watchers' choices into what each service has to send.
must only panic explicitly

import ./levels { Choices, Level, Threshold, inherited, threshold }
import ./name as names { descends_from }

pub type WatcherId = Int
pub type Wishes = Map<WatcherId, Choices>

pub type Demand {
  pub readonly wishes: Wishes = Map(),
  // Has each name that some watcher has set, with the most detail that any watcher wants there.
  combined: Choices = Map(),
}
  claim every name, asked in @combined { is_exact(asked, @wishes, name) }
  claim has_every_name(@combined, @wishes)

// Whether some watcher wants this logger's entries of this level.
pub spec fn is_wanted(wishes: Wishes, name: Str, level: Level) -> Bool {
  any _, choices in wishes { inherited(choices, name).allows(level) }
}

spec fn is_exact(asked: Threshold, wishes: Wishes, name: Str) -> Bool {
  every level: Level { asked.allows(level) == is_wanted(wishes, name, level) }
}

spec fn has_every_name(combined: Choices, wishes: Wishes) -> Bool {
  every _, choices in wishes {
    every name, _ in choices { combined.has(name) }
  }
}

pub fn Demand.new() -> Demand {
  claim result.wishes.is_empty()

  Demand {}
}

// Replaces a watcher's choices. With none, it forgets the watcher.
pub fn Demand.set(edit self, id: WatcherId, choices: Choices?) {
  claim identical(@wishes.get(id), choices)
  claim every other: WatcherId {
    other == id or identical(@wishes.get(other), (old @wishes).get(other))
  }

  before = @wishes.swap_remove(id) else Map()
  after = choices else Map()
  if choices is not none { @wishes[id] = after }

  // Asking every watcher is slow, so it's done only where this one's wish has changed.
  var combined: Choices = Map()
  chosen = chosen_names(@wishes)
  for name in chosen {
    invariant every done, asked in combined { is_exact(asked, @wishes, done) }
    invariant every each in chosen { _rest.has(each) or combined.has(each) }

    if @combined.get(name) is some(known) and threshold(before, name) == threshold(after, name) {
      proof others_are_alike(old @wishes, @wishes, id, name)
      combined[name] = known
    } else {
      combined[name] = most_detail(@wishes, name)
    }
  }

  @combined = combined
}

proof fn others_are_alike(before: Wishes, after: Wishes, id: WatcherId, name: Str) {
  require every other: WatcherId {
    other == id or identical(after.get(other), before.get(other))
  }

  require (if before.has(id) { inherited(before[id], name) } else { :off })
    == (if after.has(id) { inherited(after[id], name) } else { Threshold.off })

  claim every level: Level {
    is_wanted(before, name, level) == is_wanted(after, name, level)
  }
}

fn chosen_names(wishes: Wishes) -> Set<Text> {
  claim every _, choices in wishes {
    every name, _ in choices { result.has(name) }
  }

  var all = Set<Text>()
  for _, choices in wishes { all.extend(choices.keys()) }
  all
}

fn most_detail(wishes: Wishes, name: Str) -> Threshold {
  claim is_exact(result, wishes, name)

  var most: Threshold = :off
  for _, choices in wishes {
    if threshold(choices, name) is :least(level) and not most.allows(level) { most = :least(level) }
  }

  most
}

// What to tell the service that signed in at `top`.
pub fn Demand.for_service(self, top: Str) -> Choices {
  // It's asked for an entry exactly if some watcher wants it.
  claim every name: Text, level: Level {
    if descends_from(name, top) {
      inherited(result, name).allows(level) == is_wanted(@wishes, name, level)
    }
  }

  // It hears only of its own loggers.
  claim every name, _ in result { descends_from(name, top) }

  prove every name: Text { is_exact(inherited(@combined, name), @wishes, name) } by {
    exact_everywhere(self, name)
  }

  levels.subtree(@combined, top)
}

// At a name that nobody has set, every watcher follows the parent, and so does the combination.
proof fn exact_everywhere(demand: Demand, name: Str) {
  decreases name.size
  claim is_exact(inherited(demand.combined, name), demand.wishes, name)

  if not name.is_empty() { exact_everywhere(demand, names.parent(name)) }
}
