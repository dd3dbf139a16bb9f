// A tender is the whole problem: the year's needs, the suppliers' bids and the buyer's policies.
part policies, tender_files

import json { Json }
import unicode
import ./amounts { Percent, SupplierLimit, Units }
import ./bids { Quote, Supplier }
import ./values { Supply, can_be_bought, is_value }

pub data Part {
  name: Text,
  need: Units,
  is_critical: Bool = false,             // A critical part should have a second source.
  share_cap: Percent? = none,            // The most of the need that any one supplier may get.
  max_suppliers: SupplierLimit? = none,  // This replaces the tender's limit per part.
}

Part is Json { is_critical as "critical" }

// How finely an award may be split.
pub data Limits {
  max_suppliers: SupplierLimit? = none,  // At most this many suppliers get any order.
  max_suppliers_per_part: SupplierLimit? = none,  // For a critical part, 1 means 2.
  smallest_share: Percent = 0,  // Each line that's ordered is at least this much of its need.
}

// Elsewhere, a part or a supplier is named by its position in these lists.
pub type Tender {
  pub readonly parts: List<Part>,
  pub readonly suppliers: List<Supplier>,
  pub readonly source_share: Percent,  // How much of a need makes a supplier count as a source.
  pub readonly limits: Limits,

  // How many suppliers each part may have. It's settled when the tender is made, since lifting a
  // second source mustn't tighten it, and lifting a part's own limit mustn't bring in the general
  // one.
  pub readonly part_limits: List<SupplierLimit?>,
}
  claim @part_limits.size == @parts.size
  claim every p, part in @parts {
    if part.max_suppliers is not none { @part_limits[p] == part.max_suppliers }
  }

  // A part that's listed twice could use a quote's capacity twice, and a supplier its cap.
  claim every a, part in @parts {
    every b in 0..a { @parts[b].name != part.name }
  }
  claim every a, supplier in @suppliers {
    every b in 0..a { @suppliers[b].name != supplier.name }
  }

const default_source_share: Percent = 10

// In hundredths of a cent, this much still fits in an Int nine times over.
const max_worth = 100_000_000_000_000

pub type TenderError =
  | bad_name
  | repeated_name(Text)
  | unknown_part(supplier: Text, part: Text)
  | bad_quote(part: Text, json.Error)
  | critical_with_one_supplier(part: Text)
  | too_large

TenderError is Shown {
  fn text(self) -> Text {
    match self {
      :bad_name => "a name is blank, or has a control character in it"
      :repeated_name(name) => "\"{name}\" is listed twice"
      :unknown_part(supplier, part) => "{supplier} quotes for \"{part}\", which isn't in the parts"
      :bad_quote(part, error) => "in the quote for \"{part}\": {error}"
      :critical_with_one_supplier(part) => "\"{part}\" is critical, so its max_suppliers can't be 1"
      :too_large => "the needs and capacities together are worth over {max_worth.with_commas()}"
    }
  }
}

pub fn Tender.new(
  take parts: List<Part>,
  take suppliers: List<Supplier>,
  source_share: Percent = default_source_share,
  limits: Limits = Limits {},
) -> Tender {
  claim if succeeds {
    identical(result.parts, old parts)
      and identical(result.suppliers, old suppliers)
      and result.source_share == source_share
      and result.limits == limits
  }

  // A part's own limit replaces the general one, and no limit per part rules out a second source.
  claim if succeeds {
    every p, part in result.parts {
      result.part_limits[p]
        == if part.max_suppliers is not none {
          part.max_suppliers
        } else if part.is_critical and limits.max_suppliers_per_part == 1 {
          2
        } else {
          limits.max_suppliers_per_part
        }
    }
  }

  claim if succeeds {
    every p, part in result.parts { not (part.is_critical and result.part_limits[p] == 1) }
  }

  check_names(parts.map(part => part.name))
  check_names(suppliers.map(supplier => supplier.name))

  part_names = Set.of(parts.map(part => part.name))
  for supplier in suppliers {
    for name, _ in supplier.quotes {
      if not part_names.has(name) { fail TenderError.unknown_part(supplier.name, name) }
    }
  }

  for part in parts {
    if part.is_critical and part.max_suppliers == 1 {
      fail TenderError.critical_with_one_supplier(part.name)
    }
  }

  part_limits = parts.map(part => limit_for(part, limits))
  tender = Tender { parts, suppliers, source_share, limits, part_limits }
  if tender.worth() > i128(max_worth) * 10_000 { fail TenderError.too_large }
  tender
}

fn limit_for(part: Part, limits: Limits) -> SupplierLimit? {
  if part.max_suppliers is some(own) { return own }
  general = try limits.max_suppliers_per_part
  if part.is_critical { max(2, general) } else { general }
}

// Names that differ only in case count as the same, so that nobody is her own second source.
fn check_names(names: [Text]) {
  claim if succeeds {
    every a, name in names {
      every b in 0..a { names[b] != name }
    }
  }

  var seen = Set<Text>()
  for name in names {
    key = unicode.name_key(name)

    // A line break in a name could pass for a line of the report.
    if key.is_empty() or name.char_list().any(c => c.is_unsafe_to_print()) {
      fail TenderError.bad_name
    }

    if not seen.add(key) { fail TenderError.repeated_name(name) }
  }
}

// No cost or value in any award is above this, in hundredths of a cent.
fn Tender.worth(self) -> i128 {
  var worth: i128 = 0
  for part in @parts { worth += i128(part.need) * @unit_value(part) }
  for supplier in @suppliers {
    worth += i128(supplier.freight.units) * 100
    for _, quote in supplier.quotes {
      worth += i128(quote.capacity) * quote.price.units
      worth += i128(quote.capacity / quote.pack_size) * quote.freight_per_pack.units * 100
    }
  }

  worth
}

// What one unit counts for in a supplier's share of all the needs, in hundredths of a cent. It's 0
// if no quote for the part can be bought from.
pub fn Tender.unit_value(self, part: Part) -> Int {
  claim never panics
  claim is_value(result, part.need, @supplies(part))

  values.unit_value(part.need, @supplies(part))
}

fn Tender.supplies(self, part: Part) -> List<Supply> {
  @suppliers.map(supplier => values.supply(supplier, part.name))
}

spec fn usable_quote(supplier: Supplier, part: Part) -> Quote? {
  quote = try supplier.quotes.get(part.name)
  if can_be_bought(quote) { quote } else { none }
}

// No quote that can't be bought from changes a value, whether it's added, dropped or repriced.
pub proof fn unusable_quotes_change_no_value(a: Tender, b: Tender, part: Part) {
  require a.suppliers.size == b.suppliers.size
  require every s, supplier in a.suppliers {
    usable_quote(supplier, part) == usable_quote(b.suppliers[s], part)
  }

  claim a.unit_value(part) == b.unit_value(part)
}

// What `units[p]` of each part count for together.
pub spec fn value_of_units(tender: Tender, units: [Int]) -> Int {
  range_list(0, tender.parts.size)
    .sum(p => (units.get(p) else 0) * tender.unit_value(tender.parts[p]))
}

pub spec fn needs_of(tender: Tender) -> [Int] { tender.parts.map(part => Int(part.need)) }

pub fn Tender.value_of_needs(self) -> Int {
  claim result == value_of_units(self, needs_of(self))

  @parts.sum(part => part.need * @unit_value(part))
}

pub fn Tender.has_limits(self) -> Bool {
  @limits != Limits {} or @parts.any(part => part.max_suppliers is not none)
}
