// Merges several watchers' choices into one that asks for all that any of them wants.
//
// Asking every watcher about every name is too slow to do for each replica. So this counts how many
// watchers want each level, which lets one's choices be replaced without looking at the others'.
must only panic explicitly

import ./levels { Choices, Level, Threshold, inherited }
import ./name as names { descends_from }

// For each level, by its position, how many more watchers want it at a logger than at its parent.
type Changes = Map<Text, [Int; 6]>

pub type Union { changes: Changes = Map() }

// How many watchers want this logger's entries of this level.
pub spec fn votes(union: Union, name: Str, level: Level) -> Int {
  total(union.changes, name, level)
}

spec fn total(changes: Changes, name: Str, level: Level) -> Int {
  decreases name.size
  claim if changes.is_empty() { result == 0 }

  change_at(changes, name, level)
    + if name.is_empty() { 0 } else { total(changes, names.parent(name), level) }
}

spec fn change_at(changes: Changes, name: Str, level: Level) -> Int {
  if changes.get(name) is some(change) { change[Int(level)] } else { 0 }
}

// Whether each count could be a number of watchers, or a change in one, so that no sum overflows.
pub spec fn is_in_range(union: Union) -> Bool {
  every name: Text, level: Level { -(1 << 56) <= votes(union, name, level) <= 1 << 56 }
}

pub fn vote(threshold: Threshold, level: Level) -> Int {
  if threshold.allows(level) { 1 } else { 0 }
}

pub fn Union.new() -> Union {
  claim every name: Text, level: Level { votes(result, name, level) == 0 }

  Union {}
}

pub fn Union.is_empty(self) -> Bool { @changes.is_empty() }

// Counts a watcher's new choices in place of its old ones.
pub fn Union.replace(edit self, before: Choices, after: Choices) {
  proved require is_in_range(self)
  claim every name: Text, level: Level {
    votes(self, name, level)
      == votes(old self, name, level)
        - vote(inherited(before, name), level)
        + vote(inherited(after, name), level)
  }

  add(edit @changes, before, -1)
  spec between = @changes
  add(edit @changes, after, 1)
  prove every name: Text, level: Level {
    votes(self, name, level)
      == votes(old self, name, level)
        - vote(inherited(before, name), level)
        + vote(inherited(after, name), level)
  } by {
    steps_add_up(old @changes, between, before, -1, name, level)
    steps_add_up(between, @changes, after, 1, name, level)
  }
}

spec fn is_small(change: Int, slack: Int) -> Bool {
  -(1 << 57) - slack <= change <= (1 << 57) + slack
}

// How one watcher's vote at a logger differs from its vote at the parent.
spec fn step(choices: Choices, name: Str, level: Level) -> Int {
  vote(inherited(choices, name), level)
    - if name.is_empty() { 0 } else { vote(inherited(choices, names.parent(name)), level) }
}

spec fn was_added(before: Changes, after: Changes, choices: Choices, sign: Int) -> Bool {
  every name: Text, level: Level {
    change_at(after, name, level)
      == change_at(before, name, level) + sign * step(choices, name, level)
  }
}

proof fn steps_add_up(
  before: Changes,
  after: Changes,
  choices: Choices,
  sign: Sign,
  name: Str,
  level: Level,
) {
  require was_added(before, after, choices, sign)
  decreases name.size
  claim total(after, name, level)
    == total(before, name, level) + sign * vote(inherited(choices, name), level)

  if not name.is_empty() {
    steps_add_up(before, after, choices, sign, names.parent(name), level)
  }
}

type Sign = Int where it == 1 or it == -1

fn add(edit changes: Changes, choices: Choices, sign: Sign) {
  proved require every name: Text, level: Level { is_small(change_at(changes, name, level), 1) }
  claim was_added(old changes, changes, choices, sign)

  for name, chosen in choices {
    invariant every each: Text, level: Level {
      change_at(changes, each, level)
        == change_at(old changes, each, level)
          + if _rest.has(each) { 0 } else { sign * step(choices, each, level) }
    }

    above: Threshold = if name.is_empty() {
      :off
    } else {
      levels.threshold(choices, names.parent(name))
    }

    var change = changes.get(name) else [0; 6]
    for at, level in Level.all {
      change[at] += sign * (vote(chosen, level) - vote(above, level))
    }

    // A name that makes no difference is forgotten, or every name ever chosen would stay.
    if change == [0; 6] { changes.swap_remove(name) } else { changes.set(name, change) }
  }
}

// The most detail that's wanted from `top` down, once `adjustment` is added to the counts.
pub fn Union.to_choices(self, top: Str, adjustment: Union) -> Choices {
  proved require is_in_range(self) and is_in_range(adjustment)
  proved require every name: Text { is_rising(self, adjustment, name) }
  claim every name: Text {
    if descends_from(name, top) { agrees(inherited(result, name), self, adjustment, name) }
  }

  var choices: Choices = Map()
  choices[top] = most_detail(self, adjustment, top)
  for name, _ in @changes {
    invariant every each, chosen in choices { agrees(chosen, self, adjustment, each) }
    invariant every each, _ in @changes {
      _rest.has(each) or not descends_from(each, top) or choices.has(each)
    }

    if names.is_within(name, top) { choices[name] = most_detail(self, adjustment, name) }
  }

  for name, _ in adjustment.changes {
    invariant every each, chosen in choices { agrees(chosen, self, adjustment, each) }
    invariant every each, _ in @changes { not descends_from(each, top) or choices.has(each) }
    invariant every each, _ in adjustment.changes {
      _rest.has(each) or not descends_from(each, top) or choices.has(each)
    }

    if names.is_within(name, top) { choices[name] = most_detail(self, adjustment, name) }
  }

  prove every name: Text {
    if descends_from(name, top) { agrees(inherited(choices, name), self, adjustment, name) }
  } by {
    agrees_everywhere(choices, self, adjustment, top, name)
  }

  choices
}

pub spec fn joint_votes(a: Union, b: Union, name: Str, level: Level) -> Int {
  votes(a, name, level) + votes(b, name, level)
}

// Whoever wants a level wants the more severe ones too.
pub spec fn is_rising(a: Union, b: Union, name: Str) -> Bool {
  every low: Level, high: Level {
    if Int(low) <= Int(high) {
      joint_votes(a, b, name, low) <= joint_votes(a, b, name, high)
    }
  }
}

pub spec fn agrees(threshold: Threshold, a: Union, b: Union, name: Str) -> Bool {
  every level: Level {
    threshold.allows(level) == (joint_votes(a, b, name, level) > 0)
  }
}

// At a name with no change, the count is the parent's, and so is the threshold.
proof fn agrees_everywhere(choices: Choices, a: Union, b: Union, top: Str, name: Str) {
  require choices.has(top)
  require every each, _ in a.changes {
    if descends_from(each, top) { choices.has(each) }
  }

  require every each, _ in b.changes {
    if descends_from(each, top) { choices.has(each) }
  }

  require every each, chosen in choices { agrees(chosen, a, b, each) }
  decreases name.size
  claim if descends_from(name, top) { agrees(inherited(choices, name), a, b, name) }

  if not name.is_empty() { agrees_everywhere(choices, a, b, top, names.parent(name)) }
}

fn most_detail(a: Union, b: Union, name: Str) -> Threshold {
  proved require is_in_range(a) and is_in_range(b) and is_rising(a, b, name)
  claim agrees(result, a, b, name)

  first = a.counts(name)
  second = b.counts(name)
  for level in Level.all {
    if first[Int(level)] + second[Int(level)] > 0 { return :least(level) }
  }

  :off
}

fn Union.counts(self, name: Str) -> [Int; 6] {
  proved require is_in_range(self)
  claim every level: Level { result[Int(level)] == votes(self, name, level) }

  var counts = [0; 6], ancestor = name
  loop {
    if @changes.get(ancestor) is some(change) {
      for at in 0..6 { counts[at] += change[at] }
    }

    if ancestor.is_empty() { return counts }
    ancestor = names.parent(ancestor)
  }
}
