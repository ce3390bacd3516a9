import sim
import tasks
import ./amounts { cost_text }
import ./fixtures
import ./model { Model }

fn summary(plan: Plan) -> List<Text> {
  find(plan).rows.map(row => "{row.build_count} at {cost_text(row.total)}")
}

fn savings(plan: Plan) -> List<Text> {
  find(plan).rows.map(row => "{row.build_count} save {cost_text(row.saving)}")
}

test "no row splits a build whose market would be blocked alone" {
  var plan = Plan.sample()
  plan.assign(8, 7)
  plan.set_price(:plug, 3, none)
  expect summary(plan) == ["6 at ¥17,333,300.00", "5 at ¥17,345,050.00"]
}

test "a tie with today's total isn't a row, but the smallest saving is" {
  var plan = Plan.sample()
  plan.set_setup_cost(810)
  expect summary(plan).is_empty()
  plan.set_setup_cost(810.0001)
  expect summary(plan) == ["8 at ¥16,704,970.0007"] and savings(plan) == ["8 save ¥0.0001"]
}

test "a build that has changed since its approval is free again" {
  var plan = Plan.sample()
  plan.approve(5)
  expect savings(plan) == ["8 save ¥18,000.00", "7 save ¥6,250.00"]
  plan.set_volume(5, 20_000)
  expect savings(plan) == ["7 save ¥77,100.00", "6 save ¥65,350.00"]
}

test "an old approval counts again if a proposal puts its build back exactly" {
  var plan = Plan.sample()
  plan.assign(5, 4)
  plan.approve(4)
  plan.split_off(5)
  after = plan.regrouped(find(plan).rows[0].numbers)
  expect plan.build(4).status is :changed and after.build(4).status is :approved
  expect after.approvals == plan.approvals
}

test "fourteen markets get the exact answer, which the top mergers miss" {
  plan = fixtures.graded_markets(14)
  expect cost_text(known_cost(plan.builds())) == "¥8,820,000.00" and find(plan).is_exact
  expect summary(plan)
    == ["5 at ¥8,450,000.00", "4 at ¥8,460,000.00", "3 at ¥8,517,000.00", "2 at ¥8,697,000.00"]
}

test "forty markets do at least as well as the top mergers" {
  plan = fixtures.graded_markets(40)
  answer = find(plan)
  expect cost_text(known_cost(plan.builds())) == "¥64,720,000.00" and not answer.is_exact
  expect answer.rows[0].total <= 64_263_000 * 10_000
}

// M1 to M3 can share only a dearer plug, which loses ¥600 for two of them and ¥400 for all three.
// M4 and M5 are a family of their own, and splitting their build saves ¥500.
test "the rows go on past a number of builds that saves nothing" {
  var plan = fixtures.graded_markets(5)
  plan.set_setup_cost(1000)
  for market in 0..3 {
    plan.add_part(:plug, "own {market}")
    plan.set_price(:plug, market + 1, 2.2)
    plan.toggle(market, :plug, market + 1)
    plan.set_none(market, :language)
    plan.set_volume(market, 1000)
  }

  plan.add_part(:heater, "other")
  plan.set_price(:heater, 1, 11)
  for market in 3..5 {
    plan.set_volume(market, 3750)
    for heater in 0..2 { plan.toggle(market, :heater, heater) }
  }

  plan.assign(4, 4)
  expect savings(plan) == ["5 save ¥500.00", "3 save ¥100.00"]
}

test "a regrouping that touches an approved or a blocked build, or blocks one, is never offered" {
  var plan = Plan.sample()
  plan.approve(2)
  numbers: List<BuildNumber> = each(
    [1, 1, 2, 2, 4, 4, 6, 7, 8, 9],
    [1, 1, 3, 3, 4, 4, 6, 7, 8, 9],
    [1, 1, 2, 3, 4, 4, 6, 7, 8, 10],
    [1, 1, 2, 3, 4, 4, 4, 7, 8, 9],
  )
  sim.allow_panics(1)
  expect tasks.isolated(() => appraise(plan, numbers)) fails tasks.StopReport { reason: :panic, .. }
}

test "the rows and their builds are those of a model that tries every grouping" (
  seed: u32,
  approves: Bool,
) {
  var plan = fixtures.random_plan(seed, 7), model = Model.of(plan.catalog, plan.markets)
  if approves and model.sheet(1) is some(sheet) {
    plan.approve(1)
    model.approved[1] = sheet
  }

  model.last_build = 7
  answer = find(plan)
  expect answer.is_exact
    and answer.rows.map(row => (Int(row.build_count), row.total)) == model.best_rows()
  for row in answer.rows {
    var after = copy model
    after.regroup(row.numbers)
    expect plan.regrouped(row.numbers).markets == after.plan_markets()
    expect after.total() == row.total and model.total() - row.saving == row.total
    expect row.changed.map(build => build.number)
      == after.numbers().filter(number => after.sheet(number) != model.sheet(number)).sorted()
  }
}
