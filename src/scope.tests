expect parse("shop.db") == Scope { name: "shop.db" }
expect parse("*@web-1") == Scope { name: "", instance: "web-1" }

test "an instance is up to 100 letters, digits, _, - and dots, in any order" {
  word = "shop@" + each("a", "Web_1.eu-2", ".", "a..b", "a".repeat(100))
  expect parse(word).word() == word
}

test "anything else after the first @ isn't an instance" {
  instance: Text = each("", "*", "a@b", "@", "a=b", "a$", "a b", "é", "a\r", "a".repeat(101))
  expect parse("shop@{instance}") fails :bad_instance
}

test "the logger is checked before the instance" {
  expect parse(each("@", "@web-1", "shop.@", "shop.@web-1")) fails :bad_name
}
