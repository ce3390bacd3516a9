import ./fixtures { DrawnCatalog, DrawnMarkets, countries }
import ./sample

test "a market alone gets its cheapest parts" {
  kettle = specify(sample.prices, countries("USA")) else panic("it has no blanks")
  expect kettle.plug.name == "A" and kettle.label.name == "UL"
  expect kettle.unit_cost() == 15.05
  expect amounts.cost_text(kettle.total_cost()) == "¥6,080,000.00"
}

test "a shared build has the common parts, and each language once" {
  kettle = specify(sample.prices, countries("USA Canada")) else panic("they can share")
  expect kettle.plug.name == "B" and kettle.label.name == "cULus"
  expect kettle.languages.map(language => language.name) == ["en", "fr"]
  expect kettle.volume() == 445_000 and kettle.unit_cost() == 15.78
}

expect specify(sample.prices, countries("Germany Britain")) is none

test "any blank requirement leaves a build without a specification" {
  var markets = countries("Germany Austria")
  markets[each(0, 1)].requirements.at(each(Kind.all)) = none
  expect specify(sample.prices, markets) is none
}

test "a market may say that it needs no language" {
  var markets = countries("Germany")
  markets[0].requirements.language = []
  expect specify(sample.prices, markets) is some(kettle) and kettle.languages.is_empty()
}

test "a blank price matters only if the part could be chosen" {
  var prices = sample.prices
  prices.parts.plug[3].price = none
  expect specify(prices, countries("USA")) is none
  expect specify(prices, countries("USA Canada")) is not none
}

test "a tie goes to the part that's listed first" {
  var prices = sample.prices
  prices.parts.plug[4].price = prices.parts.plug[3].price
  expect cheapest_common(prices, countries("USA"), :plug)?.name == "A"
}

test "the largest figures add up exactly" {
  var prices = sample.prices, markets = countries("Germany Austria")
  prices.setup_cost = 0.0001
  for kind in Kind.all {
    for edit part in prices.parts.at(kind) { part.price = 1_000_000_000 }
  }

  for edit market in markets { market.volume = 1_000_000_000 }
  kettle = specify(prices, markets) else panic("they can share")
  expect amounts.cost_text(kettle.total_cost()) == "¥8,000,000,000,000,000,000.0001"
}

test "no kettle that suits the markets costs less" (prices: DrawnCatalog, drawn: DrawnMarkets) {
  catalog = fixtures.catalog_from(prices)
  markets = fixtures.markets_from(drawn)
  expect specify(catalog, markets).map(kettle => Int(kettle.total_cost()))
    == fixtures.lowest_total(catalog, markets)
}
