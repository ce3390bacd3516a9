// The check of a plan that has just been read from a file.
part of plan

// A file may have been edited by hand. Returns the first thing in it that no edit here could cause.
pub fn Plan.find_damage(self) -> Text? {
  claim if result is none { has_issued_numbers(self) }

  if find_bad_name(@markets.map(market => market.name)) is some(damage) { return damage }
  for kind in Kind.all {
    known = @catalog.parts.at(kind).map(part => part.name)
    if find_bad_name(known) is some(damage) { return damage }
    for market in @markets {
      names = market.requirements.at(kind) else continue
      if names.first_where(name => not known.has(name)) is some(name) {
        return "{market.name} lists the {kind.name} {name}, which isn't in the catalog."
      }
    }
  }

  for number, _ in @approvals {
    if number >= @next_build {
      return "Build {number} has an approval, but isn't below next_build."
    }
  }

  stray = try @markets.first_where(market => market.build >= @next_build)
  "The build of {stray.name} isn't below next_build."
}

fn find_bad_name(names: [Text]) -> Text? {
  for index, name in names {
    _ = valid_name(name, names[..index]) catch refusal { return refusal.message() }
  }

  none
}
