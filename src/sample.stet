// A plan to try the program on. Its figures are invented, and its requirements are simplified.
import ./amounts { Price, Volume }
import ./catalog { ByKind, Catalog, Part }
import ./market { BuildNumber, Market, Requirement }

pub const prices = Catalog {
  setup_cost: 60_000,
  parts: ByKind {
    plug: priced([("E/F", 3.2), ("G", 4.6), ("I", 3.5), ("A", 2.4), ("B", 2.9)]),
    heater: priced([("230V", 11.5), ("120V", 12.2)]),
    label: priced([("CE", 0.08), ("CE+UK", 0.125), ("RCM", 0.1), ("UL", 0.3), ("cULus", 0.35)]),
    language: priced([("en", 0.15), ("de", 0.18), ("fr", 0.18), ("nl", 0.17), ("es", 0.17)]),
  },
}

pub const markets: List<Market> = [
  row(1, "Germany", 180_000, "E/F", "230V", "CE CE+UK", "de"),
  row(1, "Austria", 25_000, "E/F", "230V", "CE CE+UK", "de"),
  row(2, "France", 120_000, "E/F", "230V", "CE CE+UK", "fr"),
  row(3, "Belgium", 20_000, "E/F", "230V", "CE CE+UK", "de fr nl"),
  row(4, "Britain", 210_000, "G", "230V", "CE+UK", "en"),
  row(5, "Ireland", 18_000, "G", "230V", "CE CE+UK", "en"),
  row(6, "Australia", 70_000, "I", "230V", "RCM", "en"),
  row(7, "USA", 400_000, "A B", "120V", "UL cULus", "en"),
  row(8, "Canada", 45_000, "B", "120V", "cULus", "en fr"),
  row(9, "Mexico", 30_000, "A B", "120V", "", "es"),
]

pub const next_build = 10

fn priced(parts: [(Str, Price)]) -> List<Part> {
  parts.map(((name, price)) => Part { name, price })
}

fn row(
  build: BuildNumber,
  name: Str,
  volume: Volume,
  plugs: Str,
  heaters: Str,
  labels: Str,
  languages: Str,
) -> Market {
  requirements = ByKind {
    plug: listed(plugs),
    heater: listed(heaters),
    label: listed(labels),
    language: listed(languages),
  }

  Market { name, build, volume, requirements }
}

fn listed(names: Str) -> Requirement {
  if names.is_empty() { none } else { names.words().map(name => "{name}") }
}
