import ./fixtures { DrawnCatalog, DrawnMarkets, Small, countries }
import ./sample

fn reasons(catalog: Catalog, markets: [Market]) -> List<Text> {
  find(catalog, markets).map(obstacle => obstacle.describe())
}

expect reasons(sample.prices, countries("Germany France Belgium")).is_empty()

test "each conflict names only the markets that cause it" {
  expect reasons(sample.prices, countries("Germany Austria Ireland USA")) == [
    "No common plug: Germany takes E/F; Ireland takes G.",
    "No common heater: Germany takes 230V; USA takes 120V.",
    "No common label: Germany takes CE or CE+UK; USA takes UL or cULus.",
  ]
}

test "three markets can conflict when no two of them do" {
  var markets = countries("USA Canada Mexico")
  markets[1].requirements.plug = ["B", "I"]
  markets[2].requirements.plug = ["A", "I"]
  expect reasons(sample.prices, markets) == [
    "No common plug: USA takes A or B; Canada takes B or I; Mexico takes A or I.",
    "The label for Mexico is unknown.",
  ]
}

test "a market that accepts no listed part conflicts by itself" {
  var markets = countries("Germany Austria")
  markets[1].requirements.heater = []
  expect reasons(sample.prices, markets)
    == ["No common heater: Austria takes none of those listed."]
}

test "blank figures are named if the build needs them" {
  var prices = sample.prices, markets = countries("Germany")
  prices.setup_cost = none
  markets[0].volume = none
  for edit part in prices.parts.plug { part.price = none }
  for edit part in prices.parts.language { part.price = none }
  expect reasons(prices, markets) == [
    "The volume for Germany is unknown.",
    "The price of plug E/F is unknown.",
    "The price of language de is unknown.",
    "The setup cost is unknown.",
  ]
}

test "a new market has no conflict, even before there are any parts" {
  expect conflicting_kinds(Catalog {}, [Market { name: "Chile", build: 1 }]).is_empty()
}

test "there's a reason exactly when there's no specification" (
  prices: DrawnCatalog,
  drawn: DrawnMarkets,
  kind: Kind,
  unpriced: Small,
) {
  var catalog = fixtures.catalog_from(prices)
  if edit catalog.parts.at(kind).get(unpriced) is some(part) { part.price = none }
  markets = fixtures.markets_from(drawn)
  expect find(catalog, markets).is_empty() == (specification.specify(catalog, markets) is not none)
}
