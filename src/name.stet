// Logger names, and the tree that they form. `shop.db` is the parent of `shop.db.pool`, and the
// root, which is written `*`, is the parent of `shop`. Inside the hub, the root is the empty name.
must only panic explicitly

pub const max_size = 200
pub const max_depth = 16

const part_bytes = ascii_set_where(c => c is 'a'..='z' | 'A'..='Z' | '0'..='9' | '_' | '-' | '$')

// What `parse` accepts, in words for an error message.
pub fn rule() -> LogLine {
  "a name is *, or up to {max_size} bytes in up to {max_depth} parts joined by dots, each made of one or more ASCII letters, digits, _, - or $"
}

pub fn parse(word: Str) -> Str? {
  claim if result is some(name) {
    name == if word == "*" { "" } else { word }
  }

  // A name can be put in a line as it is, and can't pass for anything more than a name there.
  claim if result is some(name) {
    every byte in name.bytes { ' ' < byte <= '~' and byte != '=' }
  }

  if word == "*" { return "" }
  if word.size > max_size or word.split('.').count() > max_depth { return none }
  if not word.bytes.all(byte => byte == '.' or part_bytes.has(byte)) { return none }
  if word.split('.').any(part => part.is_empty()) { return none }
  word
}

pub fn show(name: Str) -> Str {
  if name.is_empty() { "*" } else { name }
}

// The root is its own parent.
pub fn parent(name: Str) -> Str {
  // It's the name without its last part.
  claim name.starts_with(result)
  claim if name.has('.') {
    result.size < name.size
      and name[result.size] == '.'
      and not name.bytes[result.size + 1..].has('.')
  } else {
    result.is_empty()
  }

  name[..name.find_last('.') else 0]
}

pub spec fn descends_from(name: Str, top: Str) -> Bool {
  decreases name.size
  claim if top.is_empty() { result }

  name == top or (name.size > top.size and descends_from(parent(name), top))
}

// Whether `name` is `top` or one of its descendants.
pub fn is_within(name: Str, top: Str) -> Bool {
  claim result == descends_from(name, top)

  var ancestor = name
  while ancestor.size > top.size { ancestor = parent(ancestor) }

  ancestor == top
}
