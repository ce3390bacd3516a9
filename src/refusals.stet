// Why a change to the plan was refused.
import ./market { BuildNumber }

pub type Refusal =
  | invalid_name
  | name_taken(Text)
  | required_language(name: Text, markets: Size)
  | blocked(BuildNumber)

pub fn Refusal.message(self) -> Text {
  match self {
    :invalid_name => "A name can't be blank, or have control characters."
    :name_taken(name) => "The name {name} is already used."
    :required_language(name, markets) => {
      "Can't delete {name}: it's a required language in {markets.with_noun("market", "markets")}."
    }
    :blocked(build) => "Build {build} can't be approved while it has a blank or a conflict."
  }
}
