// All that one watcher has chosen: for every service, and for single instances.
must only panic explicitly

import ./levels { Choices, Threshold, inherited }
import ./name as names
import ./pairs
import ./scope { Instance, Scope }

pub type Wish {
  pub readonly plain: Choices = Map(),
  by_instance: Map<Instance, Choices> = Map(),
  pub readonly size: Size = 0,
}
  claim @size == @plain.size + @by_instance.values().sum(choices => choices.size)

  // An instance is forgotten with its last choice, so the limit on choices bounds the memory.
  claim every _, choices in @by_instance { not choices.is_empty() }

pub fn Wish.new() -> Wish { Wish {} }

pub fn Wish.get(self, name: Str, instance: Instance?) -> Threshold? {
  if instance is some(word) { (try @by_instance.get(word)).get(name) } else { @plain.get(name) }
}

pub spec fn is_empty(wish: Wish) -> Bool {
  every name: Text, instance: Instance? { wish.get(name, instance) is none }
}

// Sets one choice, or with none, removes it.
pub fn Wish.set(edit self, target: Scope, threshold: Threshold?) {
  claim was_set(old self, self, target, threshold)

  if @get(target.name, target.instance) is not none { @size -= 1 }
  if threshold is not none { @size += 1 }
  instance = target.instance else return set_choice(edit @plain, target.name, threshold)
  var choices = @by_instance.swap_remove(instance) else Map()
  set_choice(edit choices, target.name, threshold)
  if not choices.is_empty() { @by_instance[instance] = choices }
}

fn set_choice(edit choices: Choices, name: Str, threshold: Threshold?) {
  if threshold is some(chosen) { choices[name] = chosen } else { choices.swap_remove(name) }
}

// Whether `after` is `before` with just that one choice set or removed.
pub spec fn was_set(before: Wish, after: Wish, target: Scope, threshold: Threshold?) -> Bool {
  every name: Text, instance: Instance? {
    after.get(name, instance)
      == if name == target.name and instance == target.instance {
        threshold
      } else {
        before.get(name, instance)
      }
  }
}

// The watcher's threshold for an entry. From its logger up, the first choice that's found decides,
// and at each name the instance's comes before the plain one.
pub spec fn wanted(wish: Wish, name: Str, instance: Instance?) -> Threshold {
  decreases name.size

  if wish.get(name, instance) is some(chosen) { return chosen }
  if wish.get(name, none) is some(chosen) { return chosen }
  if name.is_empty() { :off } else { wanted(wish, names.parent(name), instance) }
}

pub fn Wish.threshold(self, name: Str, instance: Instance?) -> Threshold {
  claim result == wanted(self, name, instance)

  proof plain_applies(self, instance)
  own = @choices_for(instance) else return levels.threshold(@plain, name)
  var ancestor = name
  loop {
    if own.get(ancestor) is some(chosen) { return chosen }
    if @plain.get(ancestor) is some(chosen) { return chosen }
    if ancestor.is_empty() { return :off }
    ancestor = names.parent(ancestor)
  }
}

fn Wish.choices_for(self, instance: Instance?) -> read Choices? { @by_instance.get(try instance) }

pub fn Wish.singles_out(self, instance: Instance?) -> Bool { @choices_for(instance) is not none }

// What it wants of one instance, as thresholds by logger alone.
pub fn Wish.for_instance(self, instance: Instance?) -> Choices {
  claim every name: Text { inherited(result, name) == wanted(self, name, instance) }

  var merged = copy @plain
  if @choices_for(instance) is some(own) {
    for name, chosen in own {
      invariant every each: Text {
        merged.get(each)
          == if own.has(each) and not _rest.has(each) { own.get(each) } else { @plain.get(each) }
      }

      merged[name] = chosen
    }
  }

  prove every name: Text { inherited(merged, name) == wanted(self, name, instance) } by {
    merging_is_enough(self, merged, name, instance)
  }

  merged
}

proof fn merging_is_enough(wish: Wish, merged: Choices, name: Str, instance: Instance?) {
  require every each: Text {
    merged.get(each) == (wish.get(each, instance) else wish.get(each, none))
  }

  decreases name.size
  claim inherited(merged, name) == wanted(wish, name, instance)

  if not name.is_empty() {
    merging_is_enough(wish, merged, names.parent(name), instance)
  }
}

// A service that isn't singled out, as one with no instance never is, follows the plain choices.
pub proof fn plain_applies(wish: Wish, instance: Instance?) {
  claim every name: Text {
    wish.singles_out(instance) or wanted(wish, name, instance) == inherited(wish.plain, name)
  } by {
    if not wish.singles_out(instance) { merging_is_enough(wish, wish.plain, name, instance) }
  }
}

// A choice for one instance never changes what's wanted of another, or of a service with none.
pub proof fn others_are_unaffected(
  before: Wish,
  after: Wish,
  target: Scope,
  threshold: Threshold?,
  name: Str,
  other: Instance?,
) {
  require was_set(before, after, target, threshold)
  decreases name.size
  claim if target.instance is not none and other != target.instance {
    wanted(after, name, other) == wanted(before, name, other)
  }

  if not name.is_empty() {
    others_are_unaffected(before, after, target, threshold, names.parent(name), other)
  }
}

// The line that lists its choices, such as `levels *=warn *@web-2=debug shop.db@web-1=off`.
pub fn Wish.to_line(self) -> Text {
  var all = Map<Scope, Threshold>()
  for name, chosen in @plain { all[Scope { name }] = chosen }
  for instance, choices in @by_instance {
    for name, chosen in choices { all[Scope { name, instance }] = chosen }
  }

  var line = pairs.Line("levels")
  for target in scope.sorted(all.keys()) { line.add(target.word(), all[target].word()) }
  line.finish()
}
