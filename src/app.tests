// Takes the same steps in the program and in a plain model, and compares all that staff can see.
import json
import ./amounts { Price, Volume, Yuan }
import ./catalog { Kind }
import ./export
import ./model { Model, ModelMarket, Sheet }
import ./specification { Specification }
import ./typist

// Steps keep to a few markets, parts, names and figures, so that they often meet. The sample's
// first four markets can share a build.
type Pick = Int where 0 <= it <= 3
type NamePick = Int where 0 <= it <= 5

const names: [Str; 6] = ["Germany", "FRANCE", "de", "G", "Ｇ", "d\u{200b}e"]

type Edit =
  | add_market(name: NamePick)
  | rename_market(market: Pick, name: NamePick)
  | remove_market(Pick)
  | set_volume(market: Pick, volume: Pick?)
  | toggle(market: Pick, kind: Kind, part: Pick)
  | set_blank(market: Pick, kind: Kind)
  | set_none(market: Pick, kind: Kind)
  | add_part(kind: Kind, name: NamePick)
  | rename_part(kind: Kind, part: Pick, name: NamePick)
  | remove_part(kind: Kind, part: Pick)
  | set_price(kind: Kind, part: Pick, price: Pick?)
  | set_setup_cost(Pick?)
  | join(market: Pick, other: Pick)
  | split_off(Pick)
  | withdraw(Pick)

type Step = approve(Pick) | make(Edit) | merge(Pick) | take_proposal(Pick) | undo

fn price_from(pick: Pick?) -> Price? { Price.of(Yuan.units((try pick) * 800)) }

fn as_seen(name: Str) -> Text { name.replace("Ｇ", "G").replace("\u{200b}", "") }

fn is_free(taken: [Text], name: NamePick) -> Bool {
  taken.all(other => not as_seen(other).equals_no_case_ascii(as_seen(names[name])))
}

// Returns false if the edit names a market or a part that isn't there.
fn is_possible(model: Model, change: Edit) -> Bool {
  model.markets.size > 3 and match change {
    :toggle(_, kind, part)
      | :rename_part(kind, part, _)
      | :remove_part(kind, part)
      | :set_price(kind, part, _) => part < model.parts_of(kind).size
    else => true
  }
}

fn edit_plan(edit plan: Plan, change: Edit) {
  match change {
    :add_market(name) => plan.add_market(names[name])
    :rename_market(market, name) => plan.rename_market(market, names[name])
    :remove_market(market) => plan.remove_market(market)
    :set_volume(market, volume) => plan.set_volume(market, volume)
    :toggle(market, kind, part) => plan.toggle(market, kind, part)
    :set_blank(market, kind) => plan.set_blank(market, kind)
    :set_none(market, kind) => plan.set_none(market, kind)
    :add_part(kind, name) => plan.add_part(kind, names[name])
    :rename_part(kind, part, name) => plan.rename_part(kind, part, names[name])
    :remove_part(kind, part) => plan.remove_part(kind, part)
    :set_price(kind, part, price) => plan.set_price(kind, part, price_from(price))
    :set_setup_cost(cost) => plan.set_setup_cost(price_from(cost))
    :join(market, other) => plan.assign(market, plan.markets[other].build)
    :split_off(market) => plan.split_off(market)
    :withdraw(market) => plan.withdraw_approval(plan.markets[market].build)
  }
}

// Returns false if the edit has to be refused.
fn edit_model(edit model: Model, change: Edit) -> Bool {
  match change {
    :add_market(name) => {
      if not is_free(model.markets.map(market => market.name), name) { return false }
      build = model.new_build()
      model.markets.push(ModelMarket { name: names[name], build })
    }
    :rename_market(market, name) => {
      others = model.markets.filter(other => other != model.markets[market])
      if not is_free(others.map(other => other.name), name) { return false }
      model.markets[market].name = names[name]
    }
    :remove_market(market) => model.markets.remove(market)
    :set_volume(market, volume) => model.markets[market].volume = volume
    :toggle(market, kind, part) => model.toggle(market, model.parts_of(kind)[part])
    :set_blank(market, kind) => model.clear(market, kind, is_answer: false)
    :set_none(market, kind) => model.clear(market, kind, is_answer: true)
    :add_part(kind, name) => {
      if not is_free(model.parts_of(kind).map(part => part.name), name) { return false }
      model.add_part(kind, names[name], none)
    }
    :rename_part(kind, part, name) => {
      id = model.parts_of(kind)[part].id
      others = model.parts_of(kind).filter(other => other.id != id)
      if not is_free(others.map(other => other.name), name) { return false }
      for edit other in model.parts {
        if other.id == id { other.name = names[name] }
      }
    }
    :remove_part(kind, part) => return model.remove_part(model.parts_of(kind)[part])
    :set_price(kind, part, price) => {
      id = model.parts_of(kind)[part].id
      for edit other in model.parts {
        if other.id == id { other.price = price_from(price) }
      }
    }
    :set_setup_cost(cost) => model.setup_cost = price_from(cost)
    :join(market, other) => model.markets[market].build = model.markets[other].build
    :split_off(market) => {
      build = model.new_build()
      model.markets[market].build = build
    }
    :withdraw(market) => _ = model.approved.swap_remove(model.markets[market].build)
  }

  true
}

fn is_accepted(edit app: App, apply: fn(edit Plan) fails Refusal) -> Bool {
  app.change(apply) catch _ { return false }
  true
}

// `history` has the model as it was before each change.
fn take_step(edit app: App, edit model: Model, edit history: List<Model>, step: Step) {
  before = copy model
  match step {
    :approve(market) => {
      number = (model.markets.get(market) else return).build
      expect is_accepted(edit app, (edit plan) => plan.approve(number))
        == (model.sheet(number) is not none)
      if model.sheet(number) is some(sheet) { model.approved[number] = sheet }
    }
    :make(change) => if is_possible(model, change) {
      expect is_accepted(edit app, (edit plan) => edit_plan(edit plan, change))
        == edit_model(edit model, change)
    }
    :merge(row) => {
      suggested = app.suggestions()
      merger = suggested.value.get(row) else return
      app.merge(merger)
      for edit market in model.markets {
        if merger.builds.has(market.build) { market.build = merger.builds.sorted()[0] }
      }
    }
    :take_proposal(row) => {
      typist.finish_search(edit app)
      :found(answer) = copy app.search else panic("the search has ended")
      rows = answer.rows
      expect rows.map(found => (Int(found.build_count), found.total)) == model.best_rows()
      proposal = rows.get(row) else return
      app.take_proposal(row)
      model.regroup(proposal.numbers)
      expect model.total() == before.total() - proposal.saving
      expect before.numbers()
        .all(number => model.is_approved(number) or not before.is_approved(number))
    }
    :undo => {
      app.undo()
      model = history.pop() else return
      return
    }
  }

  if model != before { history.push(before) }
}

fn sheet_of(kettle: Specification) -> Sheet {
  Sheet {
    orders: kettle.orders.map(order => (order.market, order.volume)),
    parts: Kind.all.flat_map(
      kind => kettle.choices(kind).map(part => (kind, part.name, part.price))
    ),
    setup_cost: kettle.setup_cost,
  }
}

fn expect_same_plan(plan: Plan, model: Model) {
  expect plan.catalog == model.catalog() and plan.markets == model.plan_markets()
  for build in plan.builds() {
    expect build.kettle.map(kettle => sheet_of(kettle)) == model.sheet(build.number)
    expect (build.status is :approved) == model.is_approved(build.number)
  }
}

fn expect_same_output(plan: Plan, model: Model) {
  expect plan.find_damage() is none and json.decode_saved<Plan>(storage.to_json(plan)) == plan

  screen = typist.type_into(plan, "", (120, 80)).screen
  pages = export.document(plan, Moment.epoch())
    .text()
    .split_text("<section>")
    .list()[1..]
    .map(page => "{page}")
  numbers = Set.of(model.markets.map(market => market.build)).keys().sorted()
  expect pages.size == numbers.size
  for index, number in numbers {
    page = pages[index]
    expect page.contains("Kettle build {number}<")
    expect page.contains("APPROVED") == model.is_approved(number)
    expect screen.contains("Build {number}: approved") == model.is_approved(number)
    expect page.contains("BLOCKED") == (model.sheet(number) is none)
    sheet = model.sheet(number) else continue
    for kind in Kind.all {
      expect page.count("{kind.title}: ") == sheet.parts.count(((of, _, _)) => of == kind)
    }

    for (kind, name, price) in sheet.parts {
      expect page.contains("{kind.title}: {name}</td><td>{amounts.price_text(price)}<")
    }

    for (name, volume) in sheet.orders {
      expect page.contains("{name}</td><td>{volume.with_commas()}<")
    }
  }
}

test "edits, approvals, mergers and undo agree with a plain model" (steps: [Step; 24]) {
  var app = App.new(Plan.sample()), model = Model.sample(), history = List<Model>()
  opening: List<Step> = [:approve(0), :approve(2)]
  for step in opening + steps[..] {
    take_step(edit app, edit model, edit history, step)
    expect_same_plan(app.plan, model)
  }

  expect_same_output(app.plan, model)
}
