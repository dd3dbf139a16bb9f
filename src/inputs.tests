// Writes the JSON files that tests give to the command.
//
// They spell each field out, and don't encode the program's own types. So a test can make a mistake
// on purpose, and would notice if a field were renamed. `terms` is any other fields, as JSON.
import json
import ./amounts { UnitMoney }

pub fn file(parts: [Text], suppliers: [Text], terms: Str = "") -> Text {
  object([field("parts", list(parts)), field("suppliers", list(suppliers))], terms)
}

pub fn part(name: Str, need: Int = 100, terms: Str = "") -> Text {
  object([field("name", json.quote(name)), field("need", need)], terms)
}

pub fn supplier(name: Str, quotes: [Text], terms: Str = "") -> Text {
  object([field("name", json.quote(name)), field("quotes", object(quotes))], terms)
}

pub fn quote(part_name: Str, price: UnitMoney, capacity: Int = 100, terms: Str = "") -> Text {
  field(part_name, object([field("price", price), field("capacity", capacity)], terms))
}

// The value goes in as it is, so it needn't be valid.
pub fn field<T: Shown>(name: Str, value: T) -> Text { "{json.quote(name)}: {value}" }

fn list(items: [Text]) -> Text { "[{items.join(", ")}]" }

fn object(fields: [Text], terms: Str = "") -> Text {
  "\{" + fields.join(", ") + (if terms.is_empty() { "" } else { ", " }) + terms + "}"
}

// It costs least to use all three suppliers, and only Cole could deliver everything.
pub fn three_bids_for_gears(terms: Str = "", gear_terms: Str = "") -> Text {
  suppliers: List<Text> = [
    supplier("Acme", [quote("Gear", 10, capacity: 60)]),
    supplier("Bell", [quote("Gear", 11, capacity: 30)]),
    supplier("Cole", [quote("Gear", 12)]),
  ]

  file([part("Gear", terms: gear_terms)], suppliers, terms)
}

// With the default cap, Acme may supply six of the motors, unless Cole's quotes change their value.
pub fn motors_and_frames(
  coles_quotes: [Text] = [],
  other_parts: [Text] = [],
  acmes_cap: Int = 30,
  terms: Str = "",
) -> Text {
  suppliers: List<Text> = [
    supplier("Acme", [quote("Motor", 100, capacity: 10)], field("share_cap", acmes_cap)),
    supplier("Bell", [quote("Motor", 110, capacity: 10), quote("Frame", 100, capacity: 10)]),
    supplier("Cole", coles_quotes),
  ]

  file([part("Motor", need: 10), part("Frame", need: 10)] + other_parts, suppliers, terms)
}
