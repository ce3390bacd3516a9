import /src/fixtures { DrawnCatalog, DrawnMarket }
import /src/plan { Plan }
import /src/typist { on_sample, right, type_into }

test "each pair shows that it can share, what keeps it apart, or that it's unknown" {
  words = on_sample("3").screen.words().list().join(" ")
  expect words.contains("1 Germany · ✓ ✓ ✓ P P PL PHL PHL PH 2 Austria")
  expect words.contains("8 USA PHL PHL PHL PHL PHL PHL PHL · ✓ ? 9 Canada")
}

test "a pair is ticked exactly when some kettle suits both" (
  prices: DrawnCatalog,
  drawn: [DrawnMarket; 2],
) {
  catalog = fixtures.catalog_from(prices)
  pair = fixtures.markets_from(drawn)
  expect (verdict(catalog, pair[0], pair[1]).text == "✓")
    == (fixtures.lowest_total(catalog, pair) is not none)
}

test "the pair under the cursor is explained" {
  expect on_sample("3" + right.repeat(2)).screen.contains("label CE, manual in de, fr.")
  expect on_sample("3" + right.repeat(4)).screen.contains("Germany takes E/F; Britain takes G.")
}

expect type_into(Plan.new(), "3").screen.contains("nothing to compare")
