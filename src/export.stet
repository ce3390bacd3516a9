// The specifications, with a printed page for each build. They're all in one document, so that an
// export leaves no old sheet behind for a build that has since been merged away.
import markup
import time
import ./amounts { cost_text, price_text }
import ./catalog { Kind }
import ./market { names_of }
import ./obstacles
import ./plan { Build, Plan, Status }
import ./specification { Specification }

const style: Html = embed "export_style.html"

table stamp(status: Status) -> Str {
  :approved                => "APPROVED"
  :ready                   => "DRAFT: not approved. Not for production."
  :changed                 => "DRAFT: changed since it was approved. Not for production."
  :incomplete or :conflict => "BLOCKED: can't be approved. Not for production."
}

claim every status: Status { stamp(status).contains("APPROVED") == (status is :approved) }

pub fn document(plan: Plan, now: Moment) -> Html {
  sheets = plan.builds().map(build => sheet(plan, build, now))
  """
    <!doctype html>
    <html lang="en">
    <head><meta charset="utf-8"><title>Kettle build specifications</title>{style}</head>
    <body>{sheets}</body>
    </html>
    """
}

fn sheet(plan: Plan, build: Build, now: Moment) -> Html {
  markets = names_of(build.markets)
  body = if build.kettle is some(kettle) { contents(kettle) } else { obstacle_list(plan, build) }
  clock = time.time_of_day(now)
  exported = "{time.date(now)} {clock.hour.zero_pad(2)}:{clock.minute.zero_pad(2)} UTC"
  """
    <section>
    <header><h1>Kettle build {build.number}</h1><p>For {markets}</p><p>Exported {exported}</p></header>
    <p class="stamp {build.status.name}">{stamp(build.status)}</p>
    {body}
    </section>
    """
}

fn contents(kettle: Specification) -> Html {
  var parts = List<Html>()
  for kind in Kind.all {
    for part in kettle.choices(kind) {
      parts.push(line("{kind.title}: {part.name}", price_text(part.price)))
    }
  }

  parts.push(line("Parts for one kettle", price_text(kettle.unit_cost())))

  var orders = kettle.orders.map(order => line(order.market, order.volume.with_commas()))
  orders.push(line("Kettles in all", kettle.volume().with_commas()))

  costs: List<Html> = [
    line("Parts", cost_text(kettle.parts_cost())),
    line("Setup", price_text(kettle.setup_cost)),
    line("Total", cost_text(kettle.total_cost())),
  ]
  """
    <table><caption>Parts and manual</caption>{parts}</table>
    <table><caption>Volumes</caption>{orders}</table>
    <table><caption>Cost</caption>{costs}</table>
    """
}

fn line(title: Str, figure: Str) -> Html { "<tr><td>{title}</td><td>{figure}</td></tr>" }

fn obstacle_list(plan: Plan, build: Build) -> Html {
  var items = List<Html>()
  for obstacle in obstacles.find(plan.catalog, build.markets) {
    items.push("<li>{obstacle.describe()}</li>")
  }

  "<ul>{items}</ul>"
}

// What was found in the export's file.
pub type LastExport = absent | unreadable | undated(Frozen<Text>)

// Zeroes the digits of each sheet's time. No name can pass for a time, since its < is escaped.
pub fn undated(html: Str) -> Text {
  heading = "<p>Exported "
  pieces = html.split_text(heading).list()
  var text: Text = pieces[0]
  for piece in pieces[1..] {
    exported = piece.first_bytes("1970-01-01 00:00".size)
    text.add(heading)
    for char in exported.chars {
      text.push_char(if char.is_digit() { '0' } else { char })
    }

    text.add(piece.trim_prefix(exported))
  }

  text
}

pub fn LastExport.is_stale(self, plan: Plan) -> Bool {
  match self {
    :absent => false
    :unreadable => true
    :undated(found) => found.value != undated(document(plan, Moment.epoch()).text())
  }
}
