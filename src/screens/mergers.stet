// The mergers that would lower the total cost.
import extra/term_ui as ui
import extra/tui { Run }
import /src/amounts { cost_text }
import /src/app { App }
import /src/market { names_of }
import /src/mergers { Merger }
import /src/plan { Build, Plan }
import ./detail_panel
import ./key_help
import ./styles
import ./wording { numbers }

pub fn show(edit app: App, builds: [Build], columns: Size, rows: Size) {
  suggested = app.suggestions()
  blocked = builds.filter(build => build.kettle is none)
  if not blocked.is_empty() {
    ui.label("Left out for a blank or a conflict: {numbers(blocked)}.", style: styles.unknown)
  }

  if suggested.value.is_empty() {
    ui.text("No merger was found that lowers the total cost.")
    return ui.spacer()
  }

  app.merger_row = ui.list("mergers", suggested.value.size, app.merger_row, row => {
    merger = suggested.value[row]
    ui.row(gap: 1, style: styles.of_row(row == app.merger_row), () => {
      ui.label(title(app.plan, merger), width: :fill)
      ui.label("saves {cost_text(merger.saving())}", style: styles.good)
    })
  })

  chosen = suggested.value[app.merger_row]
  merged = builds.filter(build => chosen.builds.has(build.number))
  paragraphs = details(app.plan, chosen, merged)
  detail_panel.scrolling("Merge {numbers(merged)}", paragraphs, columns, detail_panel.half_of(rows))
  if key_help.is_pressed(:enter, help: "merge") {
    app.merge(chosen)
    app.notice = "Merged, which saves {cost_text(chosen.saving())}."
    app.merger_row = 0
  }
}

fn title(plan: Plan, merger: Merger) -> Text {
  merger.builds.map(number => names_of(plan.markets_in([number]))).join(" + ")
}

fn details(plan: Plan, merger: Merger, merged: [Build]) -> List<Run> {
  together = cost_text(merger.together.total_cost())
  var paragraphs: List<Run> = [
    Run { text: "{cost_text(merger.cost_apart())} apart, {together} together." },
  ]
  if merged.any(build => build.status is :approved) {
    paragraphs.push(Run {
      text: "This changes an approved build, so it will need a new approval.",
      style: styles.unknown,
    })
  }

  paragraphs + [Run { text: title(plan, merger) }, Run { text: merger.together.describe() }]
}
