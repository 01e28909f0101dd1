// Lines that list values by name, such as `levels shop=info shop.db=debug`.
must only panic explicitly

// Each replica's `levels` line can have thousands of pairs, so adding one makes no copy of it.
pub type Line { text: Text }

pub fn Line.new(verb: Str) -> Line { Line { text: verb } }

pub inline fn Line.add(edit self, name: Str, value: Str) { @text.add(" {name}={value}") }

pub inline fn Line.add_count(edit self, name: Str, count: Int) { @text.add(" {name}={count}") }

pub fn Line.finish(take self) -> Text { @text + "\n" }
