// The setup cost, and the parts with their prices.
import unicode
import extra/term_ui as ui
import /src/amounts { Price, price_text }
import /src/app { App }
import /src/catalog { Catalog, Kind }
import /src/market { BuildNumber }
import /src/obstacles
import /src/plan { Plan }
import ./key_help
import ./styles

const indent = "  "
const usual_title_width = 30
const figure_width = 20

// However a name this wide wraps, the rest of the message still fits at 80 by 24.
const max_deleted_name_width = 600

type Row = setup_cost | heading(Kind) | part(kind: Kind, index: Size)

fn rows_of(catalog: Catalog) -> List<Row> {
  var rows: List<Row> = [:setup_cost]
  for kind in Kind.all {
    rows.push(:heading(kind))
    for index in 0..catalog.parts.at(kind).size { rows.push(:part(kind, index)) }
  }

  rows
}

// Long names widen their column, as far as leaves room for the figures and a scrollbar.
fn title_width(catalog: Catalog, columns: Size) -> Size {
  var width: Size = usual_title_width
  for kind in Kind.all {
    for part in catalog.parts.at(kind) {
      width = max(width, unicode.display_width(indent + part.name))
    }
  }

  min(width, max(columns - figure_width - 1, 0))
}

pub fn show(edit app: App, columns: Size) {
  rows = rows_of(app.plan.catalog)
  width = title_width(app.plan.catalog, columns)
  app.price_row = ui.list("prices", rows.size, app.price_row, row => {
    ui.column(
      style: styles.of_row(row == app.price_row),
      () => draw(app.plan.catalog, rows[row], width),
    )
  })

  match rows[app.price_row] {
    :setup_cost => if key_help.is_pressed(:enter, help: "set cost") { app.ask(:setup_cost) }
    :heading(kind) => add_key(edit app, kind)
    :part(kind, index) => {
      if key_help.is_pressed(:enter, help: "set price") { app.ask(:price(kind, index)) }
      add_key(edit app, kind)
      if key_help.is_pressed(:char('r'), help: "rename") { app.ask(:part_name(kind, index)) }
      if key_help.is_pressed(:char('d'), help: "delete") { delete(edit app, kind, index) }
    }
  }
}

fn add_key(edit app: App, kind: Kind) {
  if key_help.is_pressed(:char('a'), help: "add {kind.name}") { app.ask(:new_part(kind)) }
}

fn delete(edit app: App, kind: Kind, index: Size) {
  before = copy app.plan
  app.change((edit plan) => plan.remove_part(kind, index)) catch refusal {
    app.notice = refusal.message()
    return
  }

  app.notice = deletion_notice(before, app.plan, kind, before.catalog.parts.at(kind)[index].name)
}

fn blank_count(plan: Plan, kind: Kind) -> Size {
  plan.markets.count(market => market.is_blank(kind))
}

fn builds_in_conflict(plan: Plan) -> Set<BuildNumber> {
  Set.of(plan.build_numbers().filter(number => {
    not obstacles.conflicting_kinds(plan.catalog, plan.markets_in([number])).is_empty()
  }))
}

// Markets and builds are counted and not named, so that any number of them fits on the screen.
fn deletion_notice(before: Plan, after: Plan, kind: Kind, name: Str) -> Text {
  var notice = "Deleted {unicode.truncate(name, max_deleted_name_width)}"
  ticks = before.tick_count(kind, name)
  if ticks > 0 {
    notice.add(", which {ticks.with_noun("market", "markets")} had ticked")
  }

  notice.add(". Press u to undo.")
  new_blanks = blank_count(after, kind) - blank_count(before, kind)
  if new_blanks > 0 {
    markets = new_blanks.with_noun("market", "markets")
    notice.add("\nThe {kind.name} for {markets} is now unknown, which blocks approval.")
  }

  // A new blank can end one build's conflict as another's begins, so totals wouldn't show it.
  new_conflicts = builds_in_conflict(after).difference(builds_in_conflict(before)).size
  if new_conflicts > 0 {
    builds = new_conflicts.with_noun("build now has", "builds now have")
    notice.add("\n{builds} a conflict, which blocks approval.")
  }

  notice
}

fn draw(catalog: Catalog, row: Row, width: Size) {
  match row {
    :setup_cost => priced_line("Setup of each build", catalog.setup_cost, width)
    :heading(kind) => ui.label("{kind.title}s, per kettle", style: styles.heading)
    :part(kind, index) => {
      part = catalog.parts.at(kind)[index]
      priced_line(indent + part.name, part.price, width)
    }
  }
}

fn priced_line(title: Str, price: Price?, width: Size) {
  ui.row(() => {
    ui.label(title, width: :fixed(width))
    style = if price is none { styles.unknown } else { styles.plain }
    figure = price.map(known => price_text(known)) else "unknown"
    ui.label(figure, style: style, align: :right, width: :fixed(figure_width))
  })
}
