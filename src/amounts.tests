test "a blank is unknown, and zero is a figure" {
  expect parse_price(" ") is none and parse_volume("") is none
  expect parse_price("0") == 0 and parse_volume("0") == 0
}

test "amounts may have commas between thousands" {
  expect parse_price(" 80,000.035 ") == 80000.035
  expect parse_volume("1,000,000,000") == 1_000_000_000
}

test "a price that would have to be rounded or guessed is refused" {
  typed = each("0.00001", "3,50", "0,035", "+0,500", "-1", "1000000000.01", "abc", "1 2", ",")
  expect parse_price(typed) fails InvalidAmount.price
}

test "a volume is a whole number in range" {
  typed = each("1.5", "12,34", "-1", "1000000001", "99999999999999999999", "many")
  expect parse_volume(typed) fails InvalidAmount.volume
}

test "money is shown exactly" {
  expect price_text(0) == "¥0.00" and price_text(1234.5) == "¥1,234.50"
  expect price_text(0.035) == "¥0.035" and price_text(0.0001) == "¥0.0001"
  expect cost_text(i128(Int.max_value()) * 100) == "¥92,233,720,368,547,758.07"
}

test "a price reads back as it's shown" (price: Price) {
  expect parse_price(price_text(price).trim_prefix("¥")) == price
}

// Whether the commas split a whole number, which has no leading zero, into threes.
fn separates_thousands(typed: Str) -> Bool {
  (whole, fraction) = typed.trim_chars("+").trim_chars("-").cut('.')
  groups = whole.split(',').list()
  not (fraction else "").contains(",")
    and groups[0].size <= 3
    and groups[0].bytes.first() is some('1'..='9')
    and groups[1..].all(group => group.size == 3)
}

fn is_accepted(typed: Str) -> Bool {
  (parse_price(typed) catch _ { none }) is not none
    or (parse_volume(typed) catch _ { none }) is not none
}

test "no comma is accepted unless it separates thousands" {
  var texts: List<Text> = [""]
  for _ in 0..7 {
    texts = texts.flat_map(text => "+-01,.".char_list().map(char => "{text}{char}"))
    with_commas = texts.filter(typed => typed.contains(","))
    expect with_commas.filter(typed => is_accepted(typed) and not separates_thousands(typed)) == []
  }
}

// Whether it's digits, with at most a sign before them and a point among them.
fn is_plain_number(typed: Str) -> Bool {
  digits = typed.strip_prefix("+") else typed.trim_prefix("-")
  digits.count(".") <= 1
    and digits.bytes.any(byte => byte.is_digit())
    and digits.bytes.all(byte => byte.is_digit() or byte == '.')
}

test "whatever key is hit by mistake, only a plain number is accepted" {
  for key in 0x21..=0x7e {
    for start in ["", "0", "3", "3.", "3.2", "1,000"] {
      slips = ["", "0", "2", "+2", "-1"].map(end => "{start}{Char(u8(key))}{end}")
      accepted = slips.filter(typed => is_accepted(typed))
      expect accepted.filter(typed => not is_plain_number(typed.replace(",", ""))) == []
    }
  }
}
