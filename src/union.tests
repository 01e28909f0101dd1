const loggers: List<Text> = ["", "a", "a.b", "a.b.c", "a.bc", "ab"]

type Logger = Int where 0 <= it < 6

test "counting gives the same answer as asking every watcher" (
  watchers: List<List<(Logger, Threshold)>>,
) {
  all = watchers.map(pairs => Map.of(pairs, ((at, chosen)) => (copy loggers[at], chosen)))
  union = of(all)
  for name in loggers {
    for level in Level.all {
      expect levels.threshold(union, name).allows(level)
        == all.any(choices => levels.threshold(choices, name).allows(level))
    }
  }
}
