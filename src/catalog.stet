// What the factory can put in a kettle's box, and what it costs.
import ./amounts { Price }

// A build has one part of each kind, except that its manual can have any number of languages.
pub table Kind | title: Str {
  plug         | "Plug"
  heater       | "Heater"
  label        | "Label"
  language     | "Language"
}

pub const hardware: [Kind; 3] = [:plug, :heater, :label]

pub data ByKind<T> { plug: T, heater: T, label: T, language: T }

pub fn ByKind.at<T>(self, kind: Kind) -> edit T {
  match kind {
    :plug => @plug
    :heater => @heater
    :label => @label
    :language => @language
  }
}

// The price is for one kettle, and is none while it's unknown.
pub data Part { name: Text, price: Price? = none }

pub data Catalog {
  // What each build costs before its first kettle is made.
  setup_cost: Price? = none,
  parts: ByKind<List<Part>> = ByKind { plug: [], heater: [], label: [], language: [] },
}

// Claims find a kind's parts through `at`, as the code does, so they'd miss a mix-up in it.
pub proof fn kinds_are_kept_apart(parts: ByKind<List<Part>>) {
  claim parts.at(:plug) == parts.plug and parts.at(:heater) == parts.heater
  claim parts.at(:label) == parts.label and parts.at(:language) == parts.language
}

pub fn Catalog.price_of(self, kind: Kind, name: Str) -> Price? {
  claim if result is some(price) {
    any part in @parts.at(kind) { part.name == name and part.price == price }
  }

  claim if result is none {
    (every part in @parts.at(kind) { part.name != name })
      or any part in @parts.at(kind) { part.name == name and part.price is none }
  }

  (try @parts.at(kind).first_where(part => part.name == name)).price
}
