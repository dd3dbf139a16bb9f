// Made-up tenders for the tests of other modules, and a slow way to find their best award.
import random { Rng }
import ./amounts { Money, Percent, Points, UnitMoney }
import ./awards { Quantities, Rank }
import ./bids { Discount, PriceBreak, Quote, Supplier }
import ./tenders { Limits, Part, Tender }

// A supplier that quotes only for the part named "seal".
pub fn bidder(name: Str, quote: Quote) -> Supplier {
  Supplier { name, quotes: Map.of_pairs([("seal", quote)]) }
}

fn percent(edit rng: Rng, low: Int, high: Int) -> Percent { Points(rng.between(low, high)) }

fn sometimes(edit rng: Rng, value: Int) -> Int {
  if rng.chance(0.35) { value } else { 0 }
}

fn small_quote(edit rng: Rng) -> Quote {
  price = rng.between(80_000, 120_000)
  pack_size = rng.between(1, 6)
  var quote = Quote {
    price: UnitMoney.units(price),
    capacity: rng.between(pack_size, 5 * pack_size),
    pack_size,
    minimum_units: sometimes(edit rng, rng.between(1, 8)),
    freight_per_pack: Money(sometimes(edit rng, 2)),
  }

  if rng.chance(0.4) {
    lower = UnitMoney.units(price * rng.between(70, 95) / 100)
    quote.breaks.push(PriceBreak { from: rng.between(2, 12), price: lower })
  }

  if rng.chance(0.1) { quote.promised_share = percent(edit rng, 10, 60) }
  quote
}

// A tender with at most five packs in each quote, so that every award can be tried. All the rules
// are in play, and they often conflict.
pub fn small_tender(seed: u64, part_count: Size, supplier_count: Size) -> Tender {
  var rng = random.new(seed), parts = List<Part>(), suppliers = List<Supplier>()
  for p in 0..part_count {
    var part = Part { name: "part {p}", need: rng.between(0, 16), is_critical: rng.chance(0.3) }
    if rng.chance(0.25) { part.share_cap = percent(edit rng, 40, 90) }
    parts.push(part)
  }

  for s in 0..supplier_count {
    var supplier = Supplier {
      name: "supplier {s}",
      quotes: Map(),
      freight: Money(sometimes(edit rng, rng.between(1, 30))),
      minimum_order: Money(sometimes(edit rng, rng.between(10, 70 * part_count))),
    }

    for part in parts {
      if rng.chance(0.9) { supplier.quotes[part.name] = small_quote(edit rng) }
    }

    if rng.chance(0.5) {
      from = Money(rng.between(10, 90 * part_count))
      supplier.discounts.push(Discount { from, percent: percent(edit rng, 2, 25) })
    }

    if rng.chance(0.3) { supplier.share_cap = percent(edit rng, 20, 70) }
    suppliers.push(supplier)
  }

  Tender.new(parts, suppliers, percent(edit rng, 0, 30))
}

// The same as `small_tender`, and often with limits on how finely its award is split.
pub fn limited_tender(seed: u64, part_count: Size, supplier_count: Size) -> Tender {
  tender = small_tender(seed, part_count, supplier_count)
  var rng = random.new(~seed), limits = Limits {}
  if rng.chance(0.5) { limits.smallest_share = percent(edit rng, 5, 70) }
  if rng.chance(0.5) { limits.max_suppliers_per_part = rng.between(1, 2) }
  if rng.chance(0.6) { limits.max_suppliers = rng.between(1, supplier_count) }
  var parts = tender.parts
  for edit part in parts {
    if rng.chance(0.25) {
      part.max_suppliers = rng.between(1 + Int(part.is_critical), 3)
    }
  }

  Tender.new(parts, tender.suppliers, tender.source_share, limits)
}

// Tries every number of packs in every quote.
pub fn best_rank(tender: Tender) -> Rank {
  var units = List.filled(tender.suppliers.size, List.filled(tender.parts.size, 0))
  var best = awards.check(tender, units).rank()
  while advance(tender, edit units) {
    award = awards.check(tender, units) catch _ { continue }
    if award.rank() < best { best = award.rank() }
  }

  best
}

// Counts up like an odometer, and returns false when it has rolled over.
fn advance(tender: Tender, edit units: Quantities) -> Bool {
  for s, supplier in tender.suppliers {
    for p, part in tender.parts {
      quote = supplier.quotes.get(part.name) else continue
      units[s][p] += quote.pack_size
      if units[s][p] <= quote.capacity { return true }
      units[s][p] = 0
    }
  }

  false
}
