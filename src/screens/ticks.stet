// Draws the grid that has a row for each market and a column for each part.
import unicode
import extra/term_ui as ui
import extra/tui { Run }
import /src/amounts { cost_text }
import /src/app { App }
import /src/catalog { Catalog, Kind }
import /src/market { Market }
import /src/obstacles
import /src/plan { Build }
import ./sideways
import ./styles

// A kind that has no parts yet gets one column with none, so that its blanks can be seen.
pub data Column { kind: Kind, part: Size?, title: Text, width: Size }

pub fn columns_of(catalog: Catalog) -> List<Column> {
  var columns = List<Column>()
  for kind in Kind.all {
    parts = catalog.parts.at(kind)
    if parts.is_empty() {
      columns.push(Column { kind, part: none, title: "", width: kind.title.size })
    }

    for index, part in parts {
      width = max(sideways.width_of(part.name), kind.title.size / parts.size)
      columns.push(Column { kind, part: index, title: part.name, width })
    }
  }

  columns
}

pub fn show(edit app: App, builds: [Build], columns: [Column]) {
  plan = app.plan
  order =
    List.filled_by(plan.markets.size, index => index).sorted_by(index => plan.markets[index].build)
  name_width = sideways.widest("Market", plan.markets.map(market => market.name))
  volume_width = sideways.widest("Volume", plan.markets.map(market => volume_cell(market).text)) + 1

  ui.with_size((screen_width, _) => {
    room = screen_width - name_width - volume_width
    first = sideways.first_visible(columns.map(column => column.width), app.column, room)
    shown = columns[first..]
    ui.label(" ".repeat(name_width + volume_width) + kind_titles(shown), style: styles.heading)
    corner = Run { text: "Market".pad_end(name_width) + "Volume".pad_start(volume_width) }
    draw_row([corner], shown, none, column => Run { text: column.title })

    selected = order.find(app.market) else panic("the selected market has a row")
    chosen = ui.list("markets", order.size, selected, row => {
      market = plan.markets[order[row]]
      build =
        builds.first_where(found => found.number == market.build) else panic("a market has a build")
      conflicts = obstacles.conflicting_kinds(plan.catalog, build.markets)
      if market.name == build.markets[0].name { build_heading(build, conflicts) }

      name = Run {
        text: unicode.fit(market.name, name_width),
        style: styles.of_row(row == selected),
      }

      volume = volume_cell(market)
      start = [name, Run { ..volume, text: volume.text.pad_start(volume_width) }]
      cursor: Int? = if row == selected { app.column - first } else { none }
      draw_row(start, shown, cursor, column => mark(market, build, conflicts, column))
    })

    app.market = order[chosen]
  })
}

// This also names the cursor's part, whose heading may be cut short.
pub fn legend(column: Column) {
  ui.row(gap: 1, () => {
    ui.label("{column.kind.title} {column.title}")
    ui.label(
      "● used  ○ ticked  ! conflict  ? unknown  - none",
      style: styles.muted,
      align: :right,
      width: :fill,
    )
  })
}

fn volume_cell(market: Market) -> Run {
  volume = market.volume else return Run { text: "?", style: styles.unknown }
  Run { text: volume.with_commas() }
}

fn kind_titles(columns: [Column]) -> Text {
  var titles = ""
  for group in columns.chunks_by(column => column.kind) {
    titles.add("│" + unicode.fit(group[0].kind.title, group.sum(column => column.width + 1) - 1))
  }

  titles
}

fn draw_row(start: [Run], columns: [Column], cursor: Int?, cell: fn(Column) -> Run) {
  var runs = copy start
  for index, column in columns {
    starts_kind = index == 0 or columns[index - 1].kind != column.kind
    runs.push(Run { text: if starts_kind { "│" } else { " " } })
    content = cell(column)
    style = if cursor == index { styles.cursor } else { content.style }
    runs.push(Run { text: sideways.centered(content.text, column.width), style })
  }

  ui.styled_text(runs, wraps: false)
}

fn build_heading(build: Build, conflicts: [Kind]) {
  var title = "Build {build.number}: {build.status.title}"
  if not conflicts.is_empty() {
    title.add(" ({conflicts.map(kind => kind.name).join(", ")})")
  }

  if build.kettle is some(kettle) { title.add(", {cost_text(kettle.total_cost())}") }
  ui.label("── {title}", style: styles.of_status(build.status))
}

fn mark(market: Market, build: Build, conflicts: [Kind], column: Column) -> Run {
  names = market.requirements.at(column.kind) else return Run { text: "?", style: styles.unknown }
  is_in_conflict = conflicts.has(column.kind)
  if names.is_empty() {
    return Run { text: "-", style: if is_in_conflict { styles.bad } else { styles.muted } }
  }

  if not names.has(column.title) { return Run { text: "·", style: styles.muted } }
  if is_in_conflict { return Run { text: "!", style: styles.bad } }

  is_chosen = build.kettle is some(kettle)
    and kettle.choices(column.kind).any(part => part.name == column.title)
  if is_chosen { Run { text: "●", style: styles.good } } else { Run { text: "○" } }
}
