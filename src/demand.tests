fn wish_for(pairs: [(Str, Str)]) -> Wish {
  var all = Wish()
  for (target, word) in pairs {
    all.set(scope.parse(target), levels.parse_threshold(word) else panic("a typo"))
  }

  all
}

fn Demand.line_for(self, service: Str) -> Text {
  levels.to_line(@for_service(scope.parse(service)))
}

test "with no watchers, a service is asked for nothing" {
  expect Demand().line_for("shop") == "levels shop=off\n"
}

test "one watcher's quiet child doesn't hide what another inherits" {
  var demand = Demand()
  demand.set(1, wish_for([("shop", "debug"), ("shop.db", "off")]))
  expect demand.line_for("shop") == "levels shop=debug shop.db=off\n"
  demand.set(2, wish_for([("*", "warn")]))
  expect demand.line_for("shop") == "levels shop=debug shop.db=warn\n"
  demand.set(1, none)
  expect demand.line_for("shop") == "levels shop=warn\n"
}

test "a service hears only of its own loggers, and only where they differ from their parents" {
  var demand = Demand()
  demand.set(1, wish_for([("shop", "info"), ("shop.db", "debug"), ("shopping", "trace")]))
  demand.set(2, wish_for([("shop.db.pool", "error"), ("shop.cart", "info")]))
  expect demand.line_for("shop") == "levels shop=info shop.db=debug\n"
  expect demand.line_for("shop.db.pool") == "levels shop.db.pool=debug\n"
  expect demand.line_for("*") == "levels *=off shop=info shop.db=debug shopping=trace\n"
}
