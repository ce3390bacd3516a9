// The table of markets against parts, grouped by build, and the keys that edit it.
import extra/term_ui as ui
import /src/amounts { cost_text, price_text }
import /src/app { App }
import /src/catalog { Catalog }
import /src/obstacles
import /src/plan { Build, Plan }
import ./detail_panel
import ./key_help
import ./sideways
import ./styles
import ./ticks { Column }

pub fn show(edit app: App, builds: [Build], rows: Size) {
  if builds.is_empty() { return welcome(edit app) }

  columns = ticks.columns_of(app.plan.catalog)
  sideways.move_cursor(edit app.column, columns.size)
  ticks.show(edit app, builds, columns)
  ticks.legend(columns[app.column])

  // The title names the selected market, whose name may be cut short in the table.
  market = app.plan.markets[app.market]
  build = app.plan.build(market.build)
  title = "{market.name}, in build {build.number}"
  detail_panel.show(title, rows, () => details(app.plan.catalog, build))
  requirement_keys(edit app, columns[app.column])
  approval_key(edit app, build)
  market_keys(edit app)
}

fn welcome(edit app: App) {
  ui.column(height: :fill, gap: 1, padding: (2, 1), () => {
    ui.text("This plan has no markets yet.", style: styles.heading)
    ui.text("Press 2 to enter the setup cost and the parts, and a here to add each market.")
    if app.plan == Plan.new() {
      ui.text("Or press s to fill it with a sample.")
      if key_help.is_pressed(:char('s'), help: "sample") {
        app.change((edit plan) => plan = Plan.sample())
      }
    }
  })

  if key_help.is_pressed(:char('a'), help: "add market") { app.ask(:new_market) }
}

fn details(catalog: Catalog, build: Build) {
  if build.kettle is some(kettle) {
    ui.text(kettle.describe())
    parts = "{kettle.volume().with_commas()} × {price_text(kettle.unit_cost())}"
    ui.text("{parts} + {price_text(kettle.setup_cost)} setup = {cost_text(kettle.total_cost())}")
    return
  }

  ui.styled_text(obstacles.find(catalog, build.markets).map(obstacle => styles.sentence(obstacle)))
}

fn requirement_keys(edit app: App, column: Column) {
  market = app.market
  if column.part is some(part) and key_help.is_pressed(:char(' '), help: "tick") {
    app.change((edit plan) => plan.toggle(market, column.kind, part))
  }

  if key_help.is_pressed(:char('b'), help: "blank") {
    app.change((edit plan) => plan.set_blank(market, column.kind))
  }

  if key_help.is_pressed(:char('n'), help: "none") {
    app.change((edit plan) => plan.set_none(market, column.kind))
  }

  if key_help.is_pressed(:char('p'), help: "add part") { app.ask(:new_part(column.kind)) }
}

// Approval isn't on Enter, where one press too many after a prompt would approve a build.
fn approval_key(edit app: App, build: Build) {
  claim before Plan.approve(_, number) {
    number == build.number and last ui.is_pressed(:char('y')) returned true
  }

  if build.status is not :approved and key_help.is_pressed(:char('y'), help: "approve") {
    app.change((edit plan) => plan.approve(build.number)) catch refusal {
      app.notice = refusal.message()
    }
  }

  if app.plan.approvals.has(build.number) and key_help.is_pressed(:char('w'), help: "withdraw") {
    app.change((edit plan) => plan.withdraw_approval(build.number))
  }
}

fn market_keys(edit app: App) {
  market = app.market
  if app.plan.markets.size > 1 and key_help.is_pressed(:char('m'), help: "move to a build") {
    app.dialog = :move(0)
  }

  if key_help.is_pressed(:char('v'), help: "volume") { app.ask(:volume(market)) }
  if key_help.is_pressed(:char('a'), help: "add market") { app.ask(:new_market) }
  if key_help.is_pressed(:char('r'), help: "rename") { app.ask(:market_name(market)) }
  if key_help.is_pressed(:char('d'), help: "delete") {
    app.notice = "Deleted {app.plan.markets[market].name}. Press u to undo."
    app.change((edit plan) => plan.remove_market(market))
  }
}
