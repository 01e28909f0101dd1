// Severity levels, and a choice of them along the tree of logger names.
must only panic explicitly

import ./name as names

// From the least severe to the most.
pub type Level = trace | debug | info | warn | error | fatal

// The least severe level that's wanted, if any is.
pub type Threshold = least(Level) | off

pub fn parse_threshold(word: Str) -> Threshold? {
  if word == "off" { :off } else { :least(try Level.from_name(word)) }
}

pub fn Threshold.word(self) -> Str {
  if self is :least(level) { level.name } else { "off" }
}

pub fn Threshold.allows(self, level: Level) -> Bool {
  self is :least(lowest) and Int(level) >= Int(lowest)
}

// The thresholds that have been set, by logger name.
pub type Choices = Map<Text, Threshold>

// A logger has the threshold that was set for it, or else its parent's. The root's is off.
pub spec fn inherited(choices: Choices, name: Str) -> Threshold {
  decreases name.size

  choices.get(name) else if name.is_empty() { :off } else { inherited(choices, names.parent(name)) }
}

pub fn threshold(choices: Choices, name: Str) -> Threshold {
  claim result == inherited(choices, name)

  var ancestor = name
  loop {
    invariant inherited(choices, ancestor) == inherited(choices, name)

    if choices.get(ancestor) is some(chosen) { return chosen }
    if ancestor.is_empty() { return :off }
    ancestor = names.parent(ancestor)
  }
}

// The line that lists them, such as `levels shop=info shop.db=debug`. Parents precede children.
pub fn to_line(choices: Choices) -> Text {
  var line = "levels"
  for name in choices.keys().sorted() { line.add(" {names.show(name)}={choices[name].word()}") }
  line + "\n"
}
