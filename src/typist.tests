// Runs the whole view with no terminal.
import extra/term_ui as ui
import ./app { App }
import ./catalog { Catalog, Kind }
import ./plan { Plan }
import ./proposals
import ./sample
import ./screens/styles
import ./view

pub const up = "\x1b[A"
pub const down = "\x1b[B"
pub const right = "\x1b[C"
pub const left = "\x1b[D"
const home = "\x1b[H"
pub const escape = "\x1b" + wait  // Without a pause, it would make the next key an Alt key.
pub const clear = "\x15"
pub const backspace = "\x7f"

pub fn alt(key: Str) -> Text { "\x1b{key}" }

// Each ASCII key, Enter, Esc and the Ctrl keys among them, and some that take several bytes.
pub fn every_key() -> List<Text> {
  longer: List<Text> = [up, down, right, left, home, "\x1b[F", "\x1b[3~", "\x1b[6~", "\x1bOP", "瑞"]
  List.filled_by(128, code => "{Char(u8(code))}") + longer
}

// The keys that open each dialog, from the sample's first screen.
pub table SampleDialog | keys: Str          | title: Str {
  new_market           | "a"                | "Name of the new market"
  market_name          | "r"                | "Rename the market"
  volume               | "v5"               | "Kettles for Germany"
  new_part             | "pJ"               | "Name of the new plug"
  part_name            | "2\x1b[B\x1b[Br"   | "Rename the plug"
  price                | "2\x1b[B\x1b[B\r5" | "Yuan per kettle for plug E/F"
  setup_cost           | "2\r5"             | "Yuan to set up one build"
  move                 | "m"                | "Move Germany to"
}

// This isn't a key. It lets a second pass, and the search for the best plan finish.
pub const wait = "⏳"

pub data Outcome { app: App, screen: Text }

pub fn type_into(plan: Plan, keys: Str, size: (Int, Int) = (80, 24)) -> Outcome {
  var app = App.new(plan), session = ui.Session.new(size, styles.theme)
  var screen = ""
  for index, run in keys.split_text(wait).list() {
    if index > 0 {
      session.advance(1s)
      finish_search(edit app)
      _ = render(edit session, edit app)
    }

    session.send_keys(run)
    screen = render(edit session, edit app)
  }

  Outcome { app, screen }
}

pub fn render(edit session: ui.Session, edit app: App) -> Text {
  session.render((edit provider) => with ui.View = edit provider { view.show(edit app) }).text()
}

pub fn finish_search(edit app: App) {
  app.record_search(:found(Frozen.of(proposals.find(app.plan))))
}

pub fn on_sample(keys: Str) -> Outcome { type_into(Plan.sample(), keys) }

// Goes to the part on the Prices screen, and presses d.
pub fn keys_to_delete(kind: Kind, name: Str, catalog: Catalog = sample.prices) -> Text {
  index = catalog.parts.at(kind).find_where(part => part.name == name) else panic("it isn't listed")
  earlier_kinds = Kind.all[..Int(kind)].sum(other => 1 + catalog.parts.at(other).size)
  "2{home}{down.repeat(earlier_kinds + index + 2)}d"  // past the setup cost and the kind's heading
}
