// Merges several watchers' choices into one that asks for all that any of them wants.
//
// Asking every watcher about every name is too slow to do for each replica. So this counts how many
// watchers want each level, which lets one's choices be replaced without looking at the others'.
must only panic explicitly

import ./levels { Choices, Level, Threshold, inherited }
import ./name as names { descends_from }

// For each level, by its position, how many more watchers want it at a logger than at its parent.
type Changes = Map<Text, [Int; 6]>

pub type Union { changes: Changes = Map() }

// How many watchers want this logger's entries of this level.
pub spec fn votes(union: Union, name: Str, level: Level) -> Int {
  total(union.changes, name, level)
}

spec fn total(changes: Changes, name: Str, level: Level) -> Int {
  decreases name.size

  change_at(changes, name, level)
    + if name.is_empty() { 0 } else { total(changes, names.parent(name), level) }
}

spec fn change_at(changes: Changes, name: Str, level: Level) -> Int {
  if changes.get(name) is some(change) { change[Int(level)] } else { 0 }
}

// Whether each count could be a number of watchers, so that no sum can overflow.
pub spec fn is_in_range(union: Union) -> Bool {
  every name: Text, level: Level { 0 <= votes(union, name, level) <= 1 << 56 }
}

pub fn vote(threshold: Threshold, level: Level) -> Int {
  if threshold.allows(level) { 1 } else { 0 }
}

pub fn Union.new() -> Union {
  claim every name: Text, level: Level { votes(result, name, level) == 0 }

  Union {}
}

// Counts a watcher's new choices in place of its old ones.
pub fn Union.replace(edit self, before: Choices, after: Choices) {
  proved require is_in_range(self)
  claim every name: Text, level: Level {
    votes(self, name, level)
      == votes(old self, name, level)
        - vote(inherited(before, name), level)
        + vote(inherited(after, name), level)
  }

  add(edit @changes, before, -1)
  add(edit @changes, after, 1)
}

fn add(edit changes: Changes, choices: Choices, sign: Int) {
  for name, chosen in choices {
    above: Threshold = if name.is_empty() {
      :off
    } else {
      levels.threshold(choices, names.parent(name))
    }

    var change = changes.get(name) else [0; 6]
    for at, level in Level.all {
      change[at] += sign * (vote(chosen, level) - vote(above, level))
    }

    // A name that makes no difference is forgotten, or every name ever chosen would stay.
    if change == [0; 6] { changes.swap_remove(name) } else { changes.set(name, change) }
  }
}

// A copy of the part that bears on `top` and the loggers below it.
pub fn Union.around(self, top: Str) -> Union {
  claim every name: Text, level: Level {
    if descends_from(name, top) { votes(result, name, level) == votes(self, name, level) }
  }

  Union { changes: @changes.filter((name, _) => names.are_related(name, top)) }
}

pub fn Union.to_choices(self) -> Choices {
  proved require is_in_range(self)
  claim every name: Text, level: Level {
    inherited(result, name).allows(level) == (votes(self, name, level) > 0)
  }

  var choices: Choices = Map()
  for name, _ in @changes { choices[name] = @most_detail(name) }
  choices
}

fn Union.most_detail(self, name: Str) -> Threshold {
  var counts = [0; 6], ancestor = name
  loop {
    if @changes.get(ancestor) is some(change) {
      for at in 0..6 { counts[at] += change[at] }
    }

    if ancestor.is_empty() { break }
    ancestor = names.parent(ancestor)
  }

  :least(Level.all[counts.find_where(count => count > 0) else return :off])
}
