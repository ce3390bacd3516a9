// Phrases that several screens use.
import /src/amounts { Cost, cost_text }
import /src/plan { Build }

// A total that leaves builds out says so, or a conflict would look like a saving.
pub fn totals(builds: Size, known_cost: Cost, blocked: Size) -> Text {
  known = "{builds.with_noun("build", "builds")}: {cost_text(known_cost)}"
  if blocked == 0 { known } else { "{known} + {blocked} unknown" }
}

pub fn numbers(builds: [Build]) -> Text {
  noun = if builds.size == 1 { "build" } else { "builds" }
  "{noun} {builds.map(build => "{build.number}").join(", ")}"
}
