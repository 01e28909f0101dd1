const loggers: List<Text> = ["", "a", "a.b", "a.b.c", "a.bc", "ab"]

type Logger = Int where 0 <= it < 6

test "counting gives the same answer as asking every watcher, and leaves nothing behind" (
  watchers: List<List<(Logger, Threshold)>>,
) {
  all = watchers.map(pairs => Map.of(pairs, ((at, chosen)) => (copy loggers[at], chosen)))
  var union = Union()
  for choices in all { union.replace(Map(), choices) }
  merged = union.to_choices("", Union())
  for name in loggers {
    for level in Level.all {
      expect levels.threshold(merged, name).allows(level)
        == all.any(choices => levels.threshold(choices, name).allows(level))
    }
  }

  for choices in all { union.replace(choices, Map()) }
  expect union.is_empty()
}
