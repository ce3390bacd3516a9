// Returns the words on a build's sheet, with a bar wherever there were tags between them.
fn words_on(plan: Plan, number: Int) -> Text {
  html = sheet(plan, plan.build(number), Moment.epoch() + 9h + 5m).text()
  pieces = html.split('<').map(piece => (piece.cut('>').1 else "").trim())
  pieces.filter(piece => not piece.is_empty()).join("|")
}

test "an approved build's sheet has its parts, languages, volumes and costs" {
  var plan = Plan.sample()
  plan.merge([7, 8])
  plan.approve(7)
  expect words_on(plan, 7)
    == [
      "Kettle build 7|For USA, Canada|Exported 1970-01-01 09:05 UTC|APPROVED",
      "Parts and manual|Plug: B|¥2.90|Heater: 120V|¥12.20|Label: cULus|¥0.35",
      "Language: en|¥0.15|Language: fr|¥0.18|Parts for one kettle|¥15.78",
      "Volumes|USA|400,000|Canada|45,000|Kettles in all|445,000",
      "Cost|Parts|¥7,022,100.00|Setup|¥60,000.00|Total|¥7,082,100.00",
    ].join("|")
}

test "every build has a sheet, and only those that are still approved say so" {
  var plan = Plan.sample()
  plan.approve(1)
  plan.approve(2)
  plan.set_volume(0, 5)
  html = document(plan, Moment.epoch()).text()
  expect html.count("<section>") == 9 and html.count("APPROVED") == 1
  expect words_on(plan, 1).contains("DRAFT: changed") and words_on(plan, 3).contains("DRAFT: not")
}

test "a blocked build's sheet gives the reasons, and no parts" {
  words = words_on(Plan.sample(), 9)
  expect words.contains("|BLOCKED")
    and words.ends_with("production.|The label for Mexico is unknown.")
}

test "a name can't add markup" {
  var plan = Plan.sample()
  plan.rename_market(each(0, 9), "<script>")
  expect not document(plan, Moment.epoch()).text().contains("<script>")
}

fn is_stale(html: Str, plan: Plan) -> Bool {
  LastExport.undated(Frozen.of(undated(html))).is_stale(plan)
}

test "an export is current whenever it was made" (seconds: u32) {
  html = document(Plan.sample(), Moment.epoch() + 1s * Int(seconds)).text()
  expect not is_stale(html, Plan.sample())
}

test "only the time is left out of the comparison" {
  var plan = Plan.sample()
  plan.rename_market(0, "<p>Exported 2027-01-08 09:05 UTC</p>")
  html = document(plan, Moment.epoch()).text()
  expect not is_stale(html, plan)
  expect is_stale(html.replace("00:00 UTC", each("00:00 UTC, APPROVED", "00:00 CST", "批准")), plan)
  plan.rename_market(0, "<p>Exported 2027-01-09 09:05 UTC</p>")
  expect is_stale(html, plan)
}
