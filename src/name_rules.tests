import ./catalog { Kind }
import ./plan { Plan }

const germany = 0
const france = 2
const usa = 7
const canada = 8

test "a name can't be blank or used twice" {
  var plan = Plan.sample()
  expect plan.add_market(each(" ", "a\x1b[2J", "a\nb")) fails Refusal.invalid_name
  expect plan.add_market("GERMANY") fails Refusal.name_taken("Germany")
  expect plan.rename_market(france, "germany") fails Refusal.name_taken("Germany")
  expect plan.add_part(:plug, "g") fails Refusal.name_taken("G")
  expect plan.rename_part(:plug, 0, "g") fails Refusal.name_taken("G")
  expect plan == Plan.sample()

  plan.rename_market(germany, "GERMANY")
  plan.add_part(:label, "G")
}

test "a name that only looks different is taken" {
  var plan = Plan.sample()
  expect plan.add_market("ｕｓａ") fails Refusal.name_taken("USA")
  expect plan.add_market("Germany\u{200b}") fails Refusal.name_taken("Germany")
  expect plan.add_part(:plug, "Ｅ\u{ff0f}Ｆ") fails Refusal.name_taken("E/F")
  expect plan.rename_market(canada, "ＵＳＡ") fails Refusal.name_taken("USA")
  expect plan.add_market("\u{200b}") fails Refusal.invalid_name
  expect plan == Plan.sample()

  plan.rename_market(usa, "ＵＳＡ")
  plan.add_market("美国")
  expect plan.markets[usa].name == "ＵＳＡ" and plan.markets.last()?.name == "美国"
}

const invisible = "\u{ad}\u{200b}\u{200c}\u{200d}\u{200e}\u{200f}\u{2060}\u{feff}"

type Ascii = u8 where 0x20 <= it <= 0x7e
type InvisibleIndex = Int where 0 <= it <= 7

// One character of a name, and how it's disguised.
data Disguise { plain: Ascii, is_lower: Bool, is_wide: Bool, then: InvisibleIndex? }

fn Disguise.typed(self) -> Text {
  code = u32(if @is_lower { @plain.lower_ascii() } else { @plain })
  wide: u32 = if code == 0x20 { 0x3000 } else { code + 0xfee0 }
  char = Char.of(if @is_wide { wide } else { code }) else panic("it's a character")
  if @then is some(index) { "{char}{invisible.char_list()[index]}" } else { "{char}" }
}

type Naming = add_market | rename_market | add_part(Kind) | rename_part(Kind)

fn give_name(edit plan: Plan, naming: Naming, index: Size, name: Str) {
  match naming {
    :add_market => plan.add_market(name)
    :rename_market => plan.rename_market(index, name)
    :add_part(kind) => plan.add_part(kind, name)
    :rename_part(kind) => plan.rename_part(kind, index, name)
  }
}

test "no disguise gets a name in twice" (naming: Naming, disguises: List<Disguise>) {
  var plan = Plan.sample()
  name = "#" + disguises.map(disguise => "{Char(disguise.plain)}").join("")
  give_name(edit plan, naming, 0, name)
  disguised = "#" + disguises.map(disguise => disguise.typed()).join("")
  expect give_name(edit plan, naming, 1, disguised) fails Refusal.name_taken(_)
}

test "a name with nothing to see is blank" (naming: Naming) {
  var plan = Plan.sample()
  for char in invisible.chars {
    expect give_name(edit plan, naming, 0, "{char} \u{3000}{char}") fails Refusal.invalid_name
  }
}

test "other likenesses count as different" {
  (first, second) = each(
    ("USA", "US\u{410}"),
    ("USA", "U SA"),
    ("USA", "USA\u{2061}"),
    ("A B", "A\u{a0}B"),
    ("Zone 2", "Zone ②"),
    ("カナダ", "ｶﾅﾀﾞ"),
    ("¥", "￥"),
    ("Peru", "Perú"),
  )
  var plan = Plan.new()
  plan.add_market(first)
  plan.add_market(second)
  expect plan.markets.map(market => market.name) == [first, second]
}
