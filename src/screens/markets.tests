import /src/typist { clear, down, on_sample, right, type_into, up }

test "a plan can be entered and approved from an empty table" {
  parts = "pA\r2\r {right}p100V\r10\r {right}pPSE\r0.5\r {right}"
  entered = "2\r1000\r1a日本\r200\r{parts}"
  blocked = type_into(Plan.new(), "{entered}y").screen
  expect blocked.contains("The language for 日本 is unknown.")
    and blocked.contains("can't be approved")
  expect type_into(Plan.new(), "{entered}pja\r0.25\r y").screen.contains("1: approved, ¥3,550.00")
  expect type_into(Plan.new(), "{entered}ny").screen.contains("1: approved, ¥3,500.00")
}

test "the sample is offered only while it would replace nothing" {
  expect type_into(Plan.new(), "s").app.plan == Plan.sample()
  expect type_into(Plan.new(), "2\r5\r1s").app.plan.markets.is_empty()
}

test "a row marks what's chosen, what's only accepted, what conflicts and what's blank" {
  expect row_of("Germany", "") == "Germany180,000│●····│●·│●○···│·●···"
  expect row_of("Germany", " {right} ") == "Germany180,000│·!···│○·│○○···│·○···"
  expect row_of("Germany", "b") == "Germany180,000│?????│○·│○○···│·○···"
}

fn row_of(market: Str, keys: Str) -> Text {
  lines = on_sample(keys).screen.lines().map(line => line.replace(" ", "").replace("┃", ""))
  lines.first_where(line => line.starts_with(market)) else panic("it isn't on the screen")
}

test "a conflict is explained as soon as it's made" {
  screen = on_sample(" {right} ").screen
  expect screen.contains("Build 1: blocked by a conflict (plug)")
  expect screen.contains("No common plug: Germany takes G; Austria takes E/F.")
}

test "an approval ends when it's withdrawn, or when the build changes" {
  expect on_sample("yw").screen.contains("Build 1: not approved")
  expect on_sample("y{down}v0\r").screen.contains("Build 1: changed since approval")
}

test "y and w act on the selected market's build alone" {
  expect on_sample("{down}y").app.plan.approvals.keys() == [1]
  expect on_sample("y{down}{down}y{down}y{up}w").app.plan.approvals.keys().sorted() == [1, 3]

  // France has the third row, until it's moved to the sixth build.
  moved = on_sample("{down}{down}m{down.repeat(4)}\r{up.repeat(4)}y")
  expect moved.app.plan.markets[2].build == 6 and moved.app.plan.approvals.keys() == [1]
}

test "a y that's typed in a prompt, or on another screen, approves nothing" {
  expect on_sample(each("ry\r", "aItaly\r", "my", "2y", "3y", "4y")).app.plan.approvals.is_empty()
}

test "markets can be renamed, and deleted down to none" {
  expect on_sample("{down}r{clear}Österreich\r").app.plan.markets[1].name == "Österreich"
  expect on_sample(down.repeat(9) + "d".repeat(10)).screen.contains("no markets yet")
}

test "a narrow screen scrolls to the cursor" {
  screen = type_into(Plan.sample(), right.repeat(30) + down.repeat(30), (50, 20)).screen
  expect screen.contains("Mexico") and screen.contains("es") and not screen.contains("E/F")
}
