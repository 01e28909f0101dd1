test "a name is parts joined by dots, or * for the root" {
  word = each("*", "shop", "shop.db.pool", "com.Acme.Cart$Line", "eu-1.a_b")
  expect parse(word).map(name => show(name)) == word
}

test "anything else isn't a name" {
  expect parse(each("", ".", "a.", ".a", "a..b", "a.*", "a=b", "a b", "é", "a\r")) is none
}

test "a name has a limit on its size and its depth" {
  expect parse("a".repeat(200)) is not none
  expect parse("a".repeat(201)) is none
  expect parse("a.".repeat(15) + "a") is not none
  expect parse("a.".repeat(16) + "a") is none
}

expect parent("shop.db.pool") == "shop.db"
expect parent("shop") == ""

expect is_within("shop", "shop")
expect is_within("shop.db.pool", "shop")
expect is_within("shop", "")
expect not is_within("shop", "shop.db")
expect not is_within("shopping.db", "shop")
