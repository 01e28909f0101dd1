fn relay(line: [u8]) -> Text {
  header = parse_header(line, "shop")
  first_line(header, line[header.size..], none)
}

expect relay("log warn shop.db slow: 2 s") == "log warn shop.db slow: 2 s\n"
expect relay("log+2 warn shop a") == "log+2 warn shop a\n"
expect relay("log+0 warn shop a") == "log warn shop a\n"
expect relay("log warn shop") == "log warn shop \n"
expect relay("log warn shop\u{e9} a") fails :bad_name
expect relay("log warn shop@web-1 a") fails :bad_name
expect relay("log off shop a") fails :bad_level
expect relay("log warn shopping a") fails :not_your_logger
expect relay("log warn * a") fails :not_your_logger

expect first_line(parse_header("log+1 warn * a", ""), "a", "web-1") == "log+1 warn *@web-1 a\n"

test "an unfinished line has a header only if it's valid up to the space after its logger" {
  expect parse_unfinished(each("log warn shop.db ", "log+9 warn shop.db a b"), "shop")?.logger
    == "shop.db"
  expect parse_unfinished(each("log warn shop", "log loud shop a", "log warn mail a"), "shop")
    is none
}

test "a line that isn't an entry is refused" {
  expect relay(each("", "log", "log warn", "logs warn shop a")) fails :not_an_entry
}

test "a bad count of lines is refused" {
  count = each("", "-1", "+1", "x", "99999999999999999", "99999999999999999999")
  expect relay("log+{count} warn shop a") fails :not_an_entry
}

test "text is kept, apart from what a terminal would act on" {
  expect printable("a\tcaf\u{e9} \u{1f525}") == "a\tcaf\u{e9} \u{1f525}"
  expect printable("a\u{1b}[2J\rb\u{9b}\u{7f}") == "a\u{fffd}[2J\u{fffd}b\u{fffd}\u{fffd}"
  expect printable([0xff, 'a']) == "\u{fffd}a"
}

test "no text can break a line" (bytes: List<u8>) {
  expect printable(bytes).bytes.all(byte => byte >= ' ' or byte == '\t')
}

test "neither kind of line lets a terminal's controls through" {
  control = each("\r", "\u{1b}", "\u{7f}", "\u{9b}", "\u{2028}", "\u{202e}")
  expect relay("log warn shop a{control}b") == "log warn shop a\u{fffd}b\n"
  expect later_line("a{control}b") == "| a\u{fffd}b\n"
}
