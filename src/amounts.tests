test "a blank is unknown, and zero is a figure" {
  expect parse_price(" ") is none and parse_volume("") is none
  expect parse_price("0") == 0 and parse_volume("0") == 0
}

test "amounts may have commas between thousands" {
  expect parse_price(" 80,000.035 ") == 80000.035
  expect parse_volume("1,000,000,000") == 1_000_000_000
}

test "a price that would have to be rounded or guessed is refused" {
  typed = each("0.00001", "3,50", "0,035", "+0,500", "-1", "1000000000.01", "abc", "1 2", ",")
  expect parse_price(typed) fails InvalidAmount.price
}

test "a volume is a whole number in range" {
  typed = each("1.5", "12,34", "-1", "1000000001", "99999999999999999999", "many")
  expect parse_volume(typed) fails InvalidAmount.volume
}

test "money is shown exactly" {
  expect price_text(0) == "¥0.00" and price_text(1234.5) == "¥1,234.50"
  expect price_text(0.035) == "¥0.035" and price_text(0.0001) == "¥0.0001"
  expect cost_text(i128(Int.max_value()) * 100) == "¥92,233,720,368,547,758.07"
}

test "a price reads back as it's shown" (price: Price) {
  expect parse_price(price_text(price).trim_prefix("¥")) == price
}
