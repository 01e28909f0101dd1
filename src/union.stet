// Merges several watchers' choices into one that asks for all that any of them wants.
//
// Asking every watcher about every name is too slow to do for each replica. So this counts how many
// watchers want each level, and looks at each choice only once, to see how it changes that count.
must only panic explicitly

import ./levels { Choices, Level, Threshold, inherited }
import ./name as names

// For each level, how many more watchers want it at this logger than at its parent.
type Changes = Map<Text, [Int; 6]>

pub fn of(all: [Choices]) -> Choices {
  claim every name: Text, level: Level {
    inherited(result, name).allows(level)
      == any choices in all { inherited(choices, name).allows(level) }
  }

  var changes: Changes = Map()
  for choices in all { add_watcher(edit changes, choices) }

  var union: Choices = Map()
  for name, _ in changes { union[name] = most_detail(changes, name) }
  union
}

fn add_watcher(edit changes: Changes, choices: Choices) {
  for name, chosen in choices {
    above = if name.is_empty() { :off } else { levels.threshold(choices, names.parent(name)) }
    edit change = changes.get_or_insert(name, [0; 6])
    for level in Level.all {
      change[Int(level)] += vote(chosen, level) - vote(above, level)
    }
  }
}

fn vote(threshold: Threshold, level: Level) -> Int {
  if threshold.allows(level) { 1 } else { 0 }
}

fn most_detail(changes: Changes, name: Str) -> Threshold {
  var counts = [0; 6], ancestor = name
  loop {
    if changes.get(ancestor) is some(change) {
      for at in 0..6 { counts[at] += change[at] }
    }

    if ancestor.is_empty() { break }
    ancestor = names.parent(ancestor)
  }

  :least(Level.all[counts.find_where(count => count > 0) else return :off])
}
