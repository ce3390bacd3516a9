// The setup cost, and the parts with their prices.
import unicode
import extra/term_ui as ui
import /src/amounts { Price, price_text }
import /src/app { App }
import /src/catalog { Catalog, Kind }
import /src/plan { Plan }
import ./key_help
import ./styles

const indent = "  "
const usual_title_width = 30
const figure_width = 20

type Row = setup_cost | heading(Kind) | part(kind: Kind, index: Size)

fn rows_of(catalog: Catalog) -> List<Row> {
  var rows: List<Row> = [:setup_cost]
  for kind in Kind.all {
    rows.push(:heading(kind))
    for index in 0..catalog.parts.at(kind).size { rows.push(:part(kind, index)) }
  }

  rows
}

// Long names widen their column, as far as leaves room for the figures and a scrollbar.
fn title_width(catalog: Catalog, columns: Size) -> Size {
  var width: Size = usual_title_width
  for kind in Kind.all {
    for part in catalog.parts.at(kind) {
      width = max(width, unicode.display_width(indent + part.name))
    }
  }

  min(width, max(columns - figure_width - 1, 0))
}

pub fn show(edit app: App, columns: Size) {
  rows = rows_of(app.plan.catalog)
  width = title_width(app.plan.catalog, columns)
  app.price_row = ui.list("prices", rows.size, app.price_row, row => {
    ui.column(
      style: styles.of_row(row == app.price_row),
      () => draw(app.plan.catalog, rows[row], width),
    )
  })

  match rows[app.price_row] {
    :setup_cost => if key_help.is_pressed(:enter, help: "set cost") { app.ask(:setup_cost) }
    :heading(kind) => add_key(edit app, kind)
    :part(kind, index) => {
      if key_help.is_pressed(:enter, help: "set price") { app.ask(:price(kind, index)) }
      add_key(edit app, kind)
      if key_help.is_pressed(:char('r'), help: "rename") { app.ask(:part_name(kind, index)) }
      if key_help.is_pressed(:char('d'), help: "delete") { delete(edit app, kind, index) }
    }
  }
}

fn add_key(edit app: App, kind: Kind) {
  if key_help.is_pressed(:char('a'), help: "add {kind.name}") { app.ask(:new_part(kind)) }
}

fn delete(edit app: App, kind: Kind, index: Size) {
  name = app.plan.catalog.parts.at(kind)[index].name
  (ticks, blanks_before) = (app.plan.tick_count(kind, name), blank_count(app.plan, kind))
  app.change((edit plan) => plan.remove_part(kind, index)) catch refusal {
    app.notice = refusal.message()
    return
  }

  app.notice = deletion_notice(kind, name, ticks, blank_count(app.plan, kind) - blanks_before)
}

fn blank_count(plan: Plan, kind: Kind) -> Size {
  plan.markets.count(market => market.is_blank(kind))
}

// Markets are counted and not named, so that any number of them fits on the screen.
fn deletion_notice(kind: Kind, name: Str, ticks: Size, new_blanks: Size) -> Text {
  var notice = "Deleted {name}"
  if ticks > 0 {
    notice.add(", which {ticks.with_noun("market", "markets")} had ticked")
  }

  notice.add(". Press u to undo.")
  if new_blanks > 0 {
    markets = new_blanks.with_noun("market", "markets")
    notice.add("\nThe {kind.name} for {markets} is now unknown, which blocks approval.")
  }

  notice
}

fn draw(catalog: Catalog, row: Row, width: Size) {
  match row {
    :setup_cost => priced_line("Setup of each build", catalog.setup_cost, width)
    :heading(kind) => ui.label("{kind.title}s, per kettle", style: styles.heading)
    :part(kind, index) => {
      part = catalog.parts.at(kind)[index]
      priced_line(indent + part.name, part.price, width)
    }
  }
}

fn priced_line(title: Str, price: Price?, width: Size) {
  ui.row(() => {
    ui.label(title, width: :fixed(width))
    style = if price is none { styles.unknown } else { styles.plain }
    figure = price.map(known => price_text(known)) else "unknown"
    ui.label(figure, style: style, align: :right, width: :fixed(figure_width))
  })
}
