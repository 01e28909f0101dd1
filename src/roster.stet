// The services that are connected. Like the hub's state, it's edited in place, so it mustn't panic.
must only panic explicitly

import ./name as names { descends_from }
import ./pairs
import ./scope { Scope }

pub shared port Roster = Connected { add, remove, tally }

// Each connection has an id, so that removing it twice can't remove another.
pub type Connected { services: Map<Int, Scope> = Map(), next_id: Size = 0 }
  claim every id, _ in @services { id < @next_id }

pub fn new() -> Connected { Connected {} }

pub fn Connected.add(edit self, service: Scope) -> Int {
  claim not (old @services).has(result) and @services.get(result) == service
  claim every other: Int {
    other == result or @services.get(other) == (old @services).get(other)
  }

  id = @next_id
  @next_id += 1
  @services[id] = service
  id
}

pub fn Connected.remove(edit self, id: Int) {
  claim not @services.has(id)
  claim every other: Int {
    other == id or @services.get(other) == (old @services).get(other)
  }

  @services.swap_remove(id)
}

// Counts the connections that could log at or below `logger`, by what they signed in as.
pub fn Connected.tally(self, logger: Str) -> Map<Scope, Int> {
  claim every _, count in result { count > 0 }
  claim every listed: Scope {
    (result.get(listed) else 0)
      == if descends_from(listed.name, logger) or descends_from(logger, listed.name) {
        @services.values().count(service => service == listed)
      } else {
        0
      }
  }

  var counts = Map<Scope, Int>()
  for _, service in @services {
    if names.is_within(service.name, logger) or names.is_within(logger, service.name) {
      counts.increment(service)
    }
  }

  counts
}

// A line such as `services mail=1 shop@web-1=2`.
pub fn to_line(counts: Map<Scope, Int>) -> Text {
  var line = pairs.Line("services")
  for service in scope.sorted(counts.keys()) { line.add_count(service.word(), counts[service]) }
  line.finish()
}
