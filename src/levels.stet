// Severity levels, and a choice of them along the tree of logger names.
must only panic explicitly

import ./name as names { descends_from }
import ./pairs

// From the least severe to the most.
pub type Level = trace | debug | info | warn | error | fatal

// The least severe level that's wanted, if any is.
pub type Threshold = least(Level) | off

pub fn parse_threshold(word: Str) -> Threshold? {
  if word == "off" { :off } else { :least(try Level.from_name(word)) }
}

pub fn Threshold.word(self) -> Str {
  if self is :least(level) { level.name } else { "off" }
}

pub fn Threshold.allows(self, level: Level) -> Bool {
  // The other claims are stated in terms of this function, so this one names the levels.
  claim result == match self {
    :least(:trace) => true
    :least(:debug) => level is not :trace
    :least(:info) => level is :info | :warn | :error | :fatal
    :least(:warn) => level is :warn | :error | :fatal
    :least(:error) => level is :error | :fatal
    :least(:fatal) => level is :fatal
    :off => false
  }

  self is :least(lowest) and Int(level) >= Int(lowest)
}

// The thresholds that have been set, by logger name.
pub type Choices = Map<Text, Threshold>

// A logger has the threshold that was set for it, or else its parent's. The root's is off.
pub spec fn inherited(choices: Choices, name: Str) -> Threshold {
  decreases name.size
  claim if choices.is_empty() { result is :off }

  choices.get(name) else if name.is_empty() { :off } else { inherited(choices, names.parent(name)) }
}

pub fn threshold(choices: Choices, name: Str) -> Threshold {
  claim result == inherited(choices, name)

  var ancestor = name
  loop {
    if choices.get(ancestor) is some(chosen) { return chosen }
    if ancestor.is_empty() { return :off }
    ancestor = names.parent(ancestor)
  }
}

// The thresholds from `top` down, without those that only repeat a parent's.
pub fn subtree(choices: Choices, top: Str) -> Choices {
  claim every name: Text {
    if descends_from(name, top) { inherited(result, name) == inherited(choices, name) }
  }

  claim every name, _ in result { descends_from(name, top) }

  var kept: Choices = Map()
  kept[top] = threshold(choices, top)
  for name, chosen in choices {
    if names.is_within(name, top) and chosen != threshold(choices, names.parent(name)) {
      kept[name] = chosen
    }
  }

  prove every name: Text {
    if descends_from(name, top) { inherited(kept, name) == inherited(choices, name) }
  } by {
    repeats_are_needless(choices, kept, top, name)
  }

  kept
}

proof fn repeats_are_needless(choices: Choices, kept: Choices, top: Str, name: Str) {
  require kept.has(top)
  require every each, chosen in kept { chosen == inherited(choices, each) }
  require every each, chosen in choices {
    if descends_from(each, top) and not kept.has(each) {
      chosen == inherited(choices, names.parent(each))
    }
  }

  decreases name.size
  claim if descends_from(name, top) { inherited(kept, name) == inherited(choices, name) }

  if not name.is_empty() { repeats_are_needless(choices, kept, top, names.parent(name)) }
}

// The line that lists them, such as `levels shop=info shop.db=debug`. Parents precede children.
pub fn to_line(choices: Choices) -> Text {
  var line = pairs.Line("levels")
  for name in choices.keys().sorted() { line.add(names.show(name), choices[name].word()) }
  line.finish()
}
