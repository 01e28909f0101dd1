// Lines that list values by name, such as `levels shop=info shop.db=debug`.
must only panic explicitly

pub fn to_line<Name: Shown, Value: Shown>(verb: Str, pairs: [(Name, Value)]) -> Text {
  var line = copy verb
  for (name, value) in pairs { line.add(" {name}={value}") }
  line + "\n"
}

expect to_line("services", [("mail", 1), ("shop@web-1", 2)]) == "services mail=1 shop@web-1=2\n"
