import /src/typist { down, escape, on_sample, type_into }

test "each destination says what the move would do" {
  words = on_sample("{down}{down}m").screen.words().list().join(" ")
  expect words.contains("Build 1: Germany, Austria saves ¥1,500.00")
  expect words.contains("Build 4: Britain conflict: plug")
  expect words.contains("Build 7: USA conflict: plug, heater, label")
  expect not words.contains("A new build")
  expect on_sample(down.repeat(9) + "m").screen.contains("cost change unknown")
}

test "a market can leave a shared build, for the cost of another setup" {
  expect on_sample("m").screen.contains("adds ¥60,000.00")
  after = on_sample("m\r")
  expect after.app.plan.markets[0].build == 10 and after.screen.contains("Germany")
}

test "a move that conflicts is allowed, and exposed" {
  after = on_sample("m{down}{down}{down}\r")
  expect after.screen.contains("No common plug: Germany takes E/F; Britain takes G.")
}

test "Esc moves nothing, and an only market has nowhere to go" {
  expect on_sample("m{down}{escape}\r").app.plan == Plan.sample()
  expect type_into(Plan.new(), "aChile\r\rm\r").app.plan.build_numbers() == [1]
}
