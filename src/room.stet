// The memory for large entries that are still being read. Services wait in line for a place in it,
// and meanwhile what they send stays in the system's buffers. So no burst can fill the hub.
must only panic explicitly

import runtime
import tasks

// A service can hold this much of an entry without a place.
pub const small_size = 32 << 10

// The largest entry, with a CR for each line, in a buffer that has grown by doubling.
const place_size = 512 << 10

// The line stands still only if every place is held by a service that's slow to send the rest.
const patience = 5s

const place_given = tasks.Notify.new()

pub shared port Room = Line { join, leave, has_place, places_freed }

// The first in line are those who have the places.
pub type Line { places: Size, ids: List<Int> = [], next_id: Size = 0, freed: Size = 0 }

pub fn new(places: Size) -> Line { Line { places } }

// Backlogs and connections can each take a large part of the memory, so this gets a sixteenth.
pub fn places_that_fit() -> Size {
  limit = runtime.read(:memory_limit) else return Size.max_items()
  Size.of(limit / 16 / place_size) else panic("the limit is a number of bytes")
}

pub fn Line.join(edit self) -> Int {
  claim @ids == old @ids + [result]

  id = @next_id
  @next_id += 1
  @ids.push(id)
  id
}

pub fn Line.leave(edit self, id: Int) {
  // Nobody else loses a place.
  claim every other: Int {
    if other != id and (old self).has_place(other) { @has_place(other) }
  }

  at = @ids.find(id) else return
  _ = @ids.remove(at)
  if at >= @places { return }
  @freed += 1
  if @ids.get(@places - 1) is some(next) { place_given.derive(next).wake_all() }
}

pub fn Line.has_place(self, id: Int) -> Bool { @ids.first_items(@places).has(id) }

pub fn Line.places_freed(self) -> Int { @freed }

pub unique type Place { id: Int } cleanup Room.leave(id)

// Waits for as long as the line keeps moving, and returns none if it has stopped.
pub fn wait_for_place() -> Place? {
  claim if result is some(place) { last Room.has_place(id) returned true and id == place.id }

  place = Place { id: Room.join() }
  loop {
    freed = Room.places_freed()
    _ = place_given.derive(place.id).wait_until(patience, () => Room.has_place(place.id))
    if Room.has_place(place.id) { return place }
    if Room.places_freed() == freed { return none }
  }
}
