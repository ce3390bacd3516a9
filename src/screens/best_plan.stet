// The cheapest ways to regroup the free markets.
import extra/term_ui as ui
import extra/tui { Run }
import /src/amounts { cost_text }
import /src/app { App }
import /src/catalog { Kind }
import /src/market { names_of }
import /src/plan { Build, Plan, Status }
import /src/proposals { Answer, Proposal }
import /src/search/exact
import ./detail_panel
import ./key_help
import ./styles
import ./wording

// The rows keep this much room, however much the panel has to say.
const usual_list_rows = 5
const max_unpriced_rows = 3

pub fn show(edit app: App, builds: [Build], columns: Size) {
  fixed = builds.filter(build => not build.is_free())
  match app.search {
    :pending => ui.label("Searching…", style: styles.heading)
    :failed(reason) => ui.text("The search broke down: {reason}", style: styles.bad)
    :found(answer) => {
      ui.text(certainty(answer.value), style: styles.heading)
      show_unpriced(answer.value)
    }
  }

  for status in Status.all {
    named = fixed.filter(build => build.status == status)
    if named.is_empty() { continue }
    ui.label(
      "Left alone, as {status.title}: {wording.numbers(named)}.",
      style: styles.of_status(status),
    )
  }

  :found(answer) = copy app.search else return ui.spacer()
  if answer.rows.is_empty() {
    ui.text("No regrouping was found that lowers the total cost.")
  }

  ui.with_size((_, rows) => if answer.rows.is_empty() {
    ui.spacer()
    if not fixed.is_empty() {
      detail_panel.scrolling("Left alone", left_alone(fixed), columns, rows)
    }
  } else {
    show_rows(edit app, answer.rows, fixed, columns, rows)
  })
}

fn certainty(answer: Answer) -> Text {
  if answer.is_cheapest_possible() { return "Cheapest possible" }
  if answer.is_exact { return "Best found" }
  "Best found (a family has over {exact.max_markets} markets, so there may be a cheaper way)"
}

// Their number comes first, since the names may be cut short.
fn show_unpriced(answer: Answer) {
  names = Kind.all.flat_map(kind => answer.unpriced.at(kind).map(part => "{kind.name} {part.name}"))
  if names.is_empty() { return }

  count = names.size.with_noun("missing price", "missing prices")
  ui.column(height: :at_most(max_unpriced_rows), () => {
    ui.text("{count} may hide a saving: {names.join(", ")}.", style: styles.unknown)
  })
}

fn show_rows(edit app: App, proposals: [Proposal], fixed: [Build], columns: Size, rows: Size) {
  blocked = fixed.count(build => build.kettle is none)
  app.proposal_row = ui.list("proposals", proposals.size, app.proposal_row, row => {
    proposal = proposals[row]
    ui.row(gap: 1, style: styles.of_row(row == app.proposal_row), () => {
      ui.text(wording.totals(proposal.build_count, proposal.total, blocked), width: :fill)
      ui.label("saves {cost_text(proposal.saving)}", style: styles.good)
    })
  })

  chosen = proposals[app.proposal_row]
  title = "New and changed builds in row {app.proposal_row + 1}"
  paragraphs = changes(app.plan, chosen) + left_alone(fixed)
  detail_panel.scrolling(title, paragraphs, columns, rows - min(proposals.size, usual_list_rows))
  if key_help.is_pressed(:enter, help: "take this row") {
    app.take_proposal(app.proposal_row)
    app.notice = "Regrouped, which saves {cost_text(chosen.saving)}."
  }
}

fn changes(plan: Plan, proposal: Proposal) -> List<Run> {
  var paragraphs = List<Run>()
  for build in proposal.changed {
    heading = "Build {build.number}: {cost_text(build.kettle.total_cost())}"
    paragraphs.push(Run { text: heading, style: styles.heading })
    for index, market in plan.markets {
      if proposal.numbers[index] != build.number { continue }
      paragraphs.push(Run { text: "  {market.name}, from build {market.build}" })
    }

    paragraphs.push(Run { text: "  {build.kettle.describe()}" })
  }

  paragraphs
}

// The lines at the top of the screen may be cut short, so the panel has these in full.
fn left_alone(fixed: [Build]) -> List<Run> {
  fixed.map(build => Run {
    text: "Left alone, as {build.status.title}: build {build.number} ({names_of(build.markets)}).",
    style: styles.muted,
  })
}
