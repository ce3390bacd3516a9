// Asks which build the selected market should go to, and shows what each choice would do.
import extra/term_ui as ui
import extra/tui { Run }
import /src/amounts { cost_text }
import /src/app { App }
import /src/market { names_of }
import /src/moves { Destination, Effect }
import /src/plan { Plan }
import ./key_help { KeyHelp }
import ./styles

pub fn show(edit app: App, selected: Size) {
  market = app.market
  destinations = moves.destinations(app.plan, market)
  ui.dialog("move", "Move {app.plan.markets[market].name} to", width: :fixed(74), () => {
    height: ui.Length = :fixed(min(destinations.size, 12))
    chosen = ui.list("builds", destinations.size, selected, height: height, row => {
      ui.row(gap: 1, style: styles.of_row(row == selected), () => {
        ui.label(title(app.plan, destinations[row]), width: :fill)
        ui.styled_text(
          [forecast(moves.effect_of_move(app.plan, market, destinations[row]))],
          wraps: false,
        )
      })
    })

    app.dialog = :move(chosen)

    if key_help.is_pressed(:enter, help: "move") {
      app.change((edit plan) => moves.move(edit plan, market, destinations[chosen]))
      app.dialog = none
    }

    KeyHelp.add(:escape, "cancel")  // The view handles it, for every dialog.
  })
}

fn title(plan: Plan, destination: Destination) -> Text {
  :existing(number) = destination else return "A new build of its own"
  "Build {number}: {names_of(plan.markets_in([number]))}"
}

fn forecast(effect: Effect) -> Run {
  match effect {
    :cost_change(change) if change < 0 => Run {
      text: "saves {cost_text(-change)}",
      style: styles.good,
    }
    :cost_change(change) => Run { text: "adds {cost_text(change)}" }
    :conflict(kinds) => Run {
      text: "conflict: {kinds.map(kind => kind.name).join(", ")}",
      style: styles.bad,
    }
    :unknown_cost => Run { text: "cost change unknown", style: styles.unknown }
  }
}
