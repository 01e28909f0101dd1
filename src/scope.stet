// A logger and those below it, in one instance or with none, as in `shop@web-1` or `shop`. It's
// what a service signs in as, and what a watcher chooses a level for.
must only panic explicitly

import ./name as names

const max_instance_size = 100

const instance_bytes =
  ascii_set_where(c => c is 'a'..='z' | 'A'..='Z' | '0'..='9' | '_' | '-' | '.')

// A service's own word for which replica it is. Instances are compared exactly, and form no tree.
pub type Instance = Text
  where 1 <= it.size <= max_instance_size and it.bytes.all(byte => instance_bytes.has(byte))

pub data Scope { name: Text, instance: Instance? = none }

pub table Mistake | message: Str {
  bad_name        | "bad logger name"
  bad_instance    | "bad instance name"
}

pub fn parse(word: Str) -> Scope {
  // Nothing is added to what the client wrote, and nothing is lost.
  claim if succeeds { result.word() == word }

  (name_word, instance_word) = word.cut('@')
  name = names.parse(name_word) else fail Mistake.bad_name
  instance = instance_word else return Scope { name }
  Scope { name, instance: Instance.of(instance) else fail Mistake.bad_instance }
}

pub fn Scope.word(self) -> Text { "{names.show(@name)}{suffix(@instance)}" }

// What follows a logger's name to show its instance.
pub fn suffix(instance: Instance?) -> Text {
  if instance is some(word) { "@{word}" } else { "" }
}

// By logger, and within one logger the plain one first, and then instances in byte order.
pub fn sorted(scopes: [Scope]) -> List<Scope> {
  scopes.sorted_by(
    scope => (scope.name[..], if scope.instance is some(word) { word[..] } else { "" })
  )
}
