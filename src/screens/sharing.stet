// A grid of markets against markets, which shows who can share and what keeps the others apart.
import unicode
import extra/term_ui as ui
import extra/tui { Run }
import /src/app { App }
import /src/catalog { Catalog, Kind }
import /src/market { Market }
import /src/obstacles
import /src/specification { specify }
import ./detail_panel
import ./sideways
import ./styles

// Wide enough for "PHL".
const cell_width = 3

pub fn show(edit app: App, rows: Size) {
  plan = app.plan
  if plan.markets.size < 2 {
    ui.text("There's nothing to compare until the plan has two markets.")
    return ui.spacer()
  }

  sideways.move_cursor(edit app.other_market, plan.markets.size)
  grid(edit app)
  ui.label(
    "✓ can share  P plug, H heater or L label forces another build  ? unknown",
    style: styles.muted,
  )
  details(plan.catalog, plan.markets[app.market], plan.markets[app.other_market], rows)
}

fn grid(edit app: App) {
  markets = app.plan.markets
  titles =
    List.filled_by(markets.size, index => "{index + 1}".pad_start(3) + " {markets[index].name}")
  title_width = sideways.widest("", titles)
  ui.with_size((screen_width, _) => {
    room = screen_width - title_width
    first = sideways.first_visible(List.filled(markets.size, cell_width), app.other_market, room)
    end = min(markets.size, first + room / (cell_width + 1) + 1)

    var numbers = " ".repeat(title_width)
    for column in first..end {
      numbers.add(" " + sideways.centered("{column + 1}", cell_width))
    }

    ui.label(numbers, style: styles.heading)

    app.market = ui.list("pairs", markets.size, app.market, row => {
      var runs: List<Run> = [
        Run {
          text: unicode.fit(titles[row], title_width),
          style: styles.of_row(row == app.market),
        },
      ]
      for column in first..end {
        cell = verdict(app.plan.catalog, markets[row], markets[column])
        has_cursor = row == app.market and column == app.other_market
        style = if has_cursor { styles.cursor } else { cell.style }
        runs.push(Run { text: " " })
        runs.push(Run { text: sideways.centered(cell.text, cell_width), style })
      }

      ui.styled_text(runs, wraps: false)
    })
  })
}

fn verdict(catalog: Catalog, first: Market, second: Market) -> Run {
  if first.name == second.name { return Run { text: "·", style: styles.muted } }

  conflicts = obstacles.conflicting_kinds(catalog, [first, second])
  if not conflicts.is_empty() {
    Run { text: conflicts.map(kind => kind.title.first_bytes(1)).join(""), style: styles.apart }
  } else if Kind.all.any(kind => first.is_blank(kind) or second.is_blank(kind)) {
    Run { text: "?", style: styles.unknown }
  } else {
    Run { text: "✓", style: styles.good }
  }
}

fn details(catalog: Catalog, first: Market, second: Market, rows: Size) {
  pair: List<Market> = if first.name == second.name { [first] } else { [first, second] }
  detail_panel.show(pair.map(market => market.name).join(" and "), rows, () => {
    if specify(catalog, pair) is some(kettle) {
      ui.text(kettle.describe())
    } else {
      ui.styled_text(obstacles.find(catalog, pair).map(obstacle => styles.sentence(obstacle)))
    }
  })
}
