fn sample() -> Choices {
  Map.of_pairs([("shop.db", :least(:debug)), ("shop.db.pool", :off), ("", :least(:error))])
}

test "a logger follows its nearest ancestor that has a threshold" {
  expect threshold(sample(), "shop.db") == :least(:debug)
  expect threshold(sample(), "shop.db.query.slow") == :least(:debug)
  expect threshold(sample(), "shop.db.pool.idle") == :off
  expect threshold(sample(), "shop") == :least(:error)
  expect threshold(sample(), "shop.dbx") == :least(:error)
  expect threshold(Map(), "shop") == :off
}

test "a threshold allows its own level and the more severe ones" {
  expect Level.all.filter(level => Threshold.least(:warn).allows(level)) == [:warn, :error, :fatal]
  expect not Threshold.off.allows(each(Level.all))
}

test "a threshold's word reads back" (chosen: Threshold) {
  expect parse_threshold(chosen.word()) == chosen
}

expect parse_threshold("DEBUG") is none
expect to_line(sample()) == "levels *=error shop.db=debug shop.db.pool=off\n"
