fn line_for(words: [Str], logger: Str) -> Text {
  var roster = new()
  for word in words { _ = roster.add(scope.parse(word)) }
  to_line(roster.tally(logger))
}

expect line_for([], "") == "services\n"

test "services are ordered by logger, and then with no instance first" {
  expect line_for(["a.b", "a@x", "a-b", "a@X", "$", "a", "*@z", "a@x"], "")
    == "services *@z=1 $=1 a=1 a@X=1 a@x=2 a-b=1 a.b=1\n"
}

test "a logger lists the services at it, above it and below it" {
  expect line_for(["*", "a", "a.b", "a.b.c", "a.bc", "a.c", "b@a.b"], "a.b")
    == "services *=1 a=1 a.b=1 a.b.c=1\n"
}
