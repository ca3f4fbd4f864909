expect split_words(" store\ta  b=\"x  y\"\"z\" ") == ["STORE", "A", "B=\"x  y\"\"z\""]
expect split_words("store a b=\"x") fails :syntax
expect split_words([0xff]) fails :syntax

test "a value reads back as it was written" (value: Value) {
  expect split_words(value_text(value)) == [value_text(value)]
  expect parse_value(value_text(value)) == value
}

test "a bad value is refused" {
  word = each("", "X", "1.5", "9223372036854775808", "\"", "\"a\"b\"c\"", "\"a\"b", "\"a\rb\"")
  expect parse_value(word) fails :bad_value
}

test "a text has at most 4,000 bytes" {
  expect parse_value("\"{"é".repeat(2000)}\"") is :text(_)
  expect parse_value("\"{"é".repeat(2000)}e\"") fails :bad_value
}
