// Money and volumes, as they're typed and shown. Nothing here rounds.

// Four places, since a label or a page of a manual can cost a fraction of a fen.
pub type Yuan = Decimal(4)

const units_per_yuan = 10_000

// This is far above any real figure, and keeps every total inside a Cost.
const largest_entry = 1_000_000_000

pub type Price = Yuan where 0 <= it <= 1_000_000_000
pub type Volume = Int where 0 <= it <= largest_entry

// A total, in the ten-thousandths that a Yuan's `units` counts.
pub type Cost = i128

pub table InvalidAmount | message: Str {
  price                 | "Enter yuan from 0 to 1,000,000,000, with at most 4 decimal places."
  volume                | "Enter a whole number of kettles from 0 to 1,000,000,000."
}

// Returns none for a blank, which means that the price is unknown.
pub fn parse_price(typed: Str) -> Price? {
  claim (succeeds and result is none) == typed.is_blank()

  if typed.is_blank() { return none }
  digits = without_commas(typed.trim()) else fail InvalidAmount.price
  if digits.lower_ascii().contains("e") { fail InvalidAmount.price }  // `read` takes "3e2" for 300.
  amount = Yuan.read(digits) else fail InvalidAmount.price
  price = Price.of(amount) else fail InvalidAmount.price
  price
}

// Returns none for a blank, which means that the volume is unknown.
pub fn parse_volume(typed: Str) -> Volume? {
  claim (succeeds and result is none) == typed.is_blank()

  if typed.is_blank() { return none }
  digits = without_commas(typed.trim()) else fail InvalidAmount.volume
  number = digits.to_int() else fail InvalidAmount.volume
  volume = Volume.of(number) else fail InvalidAmount.volume
  volume
}

// Commas may only separate thousands, so that "3,50" isn't taken for 350.
fn without_commas(number: Str) -> Text? {
  bare = number.replace(",", "")
  has_leading_zero = bare.trim_prefix("+").trim_prefix("-").starts_with("0")
  if number == bare or (number == bare.with_commas() and not has_leading_zero) {
    bare
  } else {
    none
  }
}

pub fn price_text(price: Yuan) -> Text { cost_text(price.units) }

// Shows two decimal places, or as many as it takes to be exact.
pub fn cost_text(cost: Cost) -> Text {
  require cost >= 0

  whole = (cost / units_per_yuan).text().with_commas()
  places = Int(cost % units_per_yuan).zero_pad(4)
  "¥{whole}.{places.trim_suffix("0").trim_suffix("0")}"
}
