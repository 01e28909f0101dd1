// A log entry, as a service sends it and as a watcher gets it.
import ./levels { Level }
import ./name as names
import ./scope { Instance }

// The most that a service can send as one entry.
pub const max_size = 256 << 10

// The largest N in `log+N`.
pub const max_more_lines = 100_000

// `log` or `log+N`, the level and the logger. A space follows each.
const header_words = 3

// What an entry's first line begins with, which takes `size` bytes. `more_lines` is how many lines
// follow it, as in a stack trace.
pub data Header { more_lines: Size, level: Level, logger: Text, size: Int }

pub table Mistake | message: Str {
  not_an_entry    | "expected: log[+LINES] LEVEL LOGGER TEXT"
  bad_level       | "the levels are: trace debug info warn error fatal"
  bad_name        | "bad logger name"
  not_your_logger | "that logger isn't under your name"
  too_many_lines  | "an entry can have at most {max_more_lines} more lines"
}

pub fn parse_header(line: [u8], service: Str) -> Header {
  // A service can't pass its entries off as another's.
  claim if succeeds { names.descends_from(result.logger, service) }
  claim if succeeds { is_harmless(result.logger) }

  (verb, after_verb) = line.cut(' ')
  more_lines = parse_verb(verb) else fail Mistake.not_an_entry
  (level_word, after_level) = (after_verb else fail Mistake.not_an_entry).cut(' ')
  (name_word, text) = (after_level else fail Mistake.not_an_entry).cut(' ')

  level = Level.from_name(level_word.utf8() else fail Mistake.bad_level) else fail Mistake.bad_level
  logger = names.parse(name_word.utf8() else fail Mistake.bad_name) else fail Mistake.bad_name
  if not names.is_within(logger, service) { fail Mistake.not_your_logger }
  Header { more_lines, level, logger, size: line.size - (text?.size else 0) }
}

// Parses a first line that has no end. Without the space after it, its logger could be cut short.
pub fn parse_unfinished(line: [u8], service: Str) -> Header? {
  if line.count(byte => byte == ' ') < header_words { return none }
  parse_header(line, service) catch _ { none }
}

// Reads `log` or `log+N`, and returns how many lines follow.
fn parse_verb(verb: [u8]) -> Size? {
  if verb == "log" { return 0 }
  Size.of(try (try verb.strip_prefix("log+")).parse_digits(10))
}

// An entry as a watcher is sent it. `text` is the rest of its first line, `later` is its other
// lines with their endings, and `instance` is the one that its service signed in with.
pub fn format(header: Header, text: [u8], later: [u8], instance: Instance?) -> Text {
  claim result.starts_with(first_line(header, text, instance))

  var message = first_line(header, text, instance)
  lines = later.strip_suffix("\n") else return message
  for line in lines.split('\n') { message.add(later_line(without_cr(line))) }
  message
}

pub fn without_cr(line: [u8]) -> [u8] { line.strip_suffix("\r") else line }

fn first_line(header: Header, text: [u8], instance: Instance?) -> Text {
  claim if is_harmless(header.logger) { is_one_line(result) }
  claim if instance is some(word) {
    result.ends_with(" {names.show(header.logger)}@{word} {printable(text)}\n")
  } else {
    result.ends_with(" {names.show(header.logger)} {printable(text)}\n")
  }

  more = if header.more_lines > 0 { "+{header.more_lines}" } else { "" }
  logger = names.show(header.logger)
  "log{more} {header.level.name} {logger}{scope.suffix(instance)} {printable(text)}\n"
}

// The bar keeps a line of a stack trace from passing for an entry, or for one of the hub's lines.
fn later_line(line: [u8]) -> Text {
  claim result.starts_with("| ") and is_one_line(result)

  "| {printable(line)}\n"
}

// Whether it has none of ASCII's control characters, such as LF, CR and ESC, apart from tabs.
spec fn is_harmless(text: [u8]) -> Bool {
  every byte in text { byte == '\t' or (byte >= ' ' and byte != 0x7f) }
}

spec fn is_one_line(text: [u8]) -> Bool {
  text.last() == '\n' and is_harmless(text[..text.size - 1])
}

// Logs quote what strangers typed, and watchers read them in terminals. So a character that could
// move the cursor or fake a line is replaced, as are bytes that aren't UTF-8.
fn printable(bytes: [u8]) -> Text {
  claim is_harmless(result)

  if bytes.all(byte => byte is ' '..='~' | '\t') { return bytes.utf8_lossy() }
  var text = ""
  for char in bytes.utf8_lossy().chars {
    text.push_char(if char != '\t' and char.is_unsafe_to_print() { '\u{fffd}' } else { char })
  }

  text
}
