import random
import ./amounts { Points, UnitMoney }
import ./bids { Quote, Supplier }
import ./samples { best_rank, bidder, limited_tender, small_tender }
import ./tenders { Limits, Part }

test "each policy is priced with the others still in force" {
  tender = Tender.new(
    [Part { name: "seal", need: 100, is_critical: true, share_cap: 60 }],
    [
      bidder("Acme", Quote { price: 1, capacity: 100 }),
      bidder("Bell", Quote { price: 2, capacity: 100 }),
      bidder("Cole", Quote { price: 5, capacity: 100, promised_share: 20 }),
    ],
  )

  plan = make(tender, 10_000)
  expect plan.award.quantities() == [[60], [20], [20]]
  expect plan.comparisons.map(comparison => comparison.lifted)
    == [[:contract(2, 0)], [:part_cap(0)], [:second_source(0)], tender.policies()]
  expect plan.comparisons.map(comparison => comparison.added_cost) == [60, 20, 0, 100]
}

test "a cap that leaves a need uncovered is charged with that, and not just credited the money" {
  tender = Tender.new(
    [Part { name: "seal", need: 100, share_cap: 60 }],
    [bidder("Acme", Quote { price: 1, capacity: 100 })],
  )

  [cap] = make(tender, 1000).comparisons else panic("there's one policy")
  expect cap.added_cost == -40 and cap.added_gaps == Gaps { uncovered: 40 }
}

// Each second source takes 10 of the 100 units, at 1.00 more for each.
test "every policy is priced when there are many of them" {
  parts = List.filled_by(100, p => Part { name: "part {p}", need: 100, is_critical: true })
  suppliers = List.filled_by(2, s => Supplier {
    name: "supplier {s}",
    quotes: Map.of(parts, part => (part.name, Quote { price: UnitMoney(1 + s), capacity: 100 })),
  })

  plan = make(Tender.new(parts, suppliers), 100_000)
  expect plan.award.cost() == 11_000
  expect plan.comparisons[..100].count(comparison => comparison.added_cost == 10) == 100
}

// The second sources come from supplier 2 at 5.00, and without its contract they could be had at
// 2.00.
test "a contract is charged with the supplier that it keeps out, however many policies there are" {
  parts = List.filled_by(60, p => Part { name: "{p}", need: 100, is_critical: true })
  var suppliers = List.filled_by(3, s => Supplier {
    name: "supplier {s}",
    quotes: Map.of(
      parts,
      part => (part.name, Quote { price: UnitMoney(1 + s * s), capacity: 100 }),
    ),
  })

  suppliers[2].quotes["0"] = Quote { price: 5, capacity: 100, promised_share: 10 }
  plan = make(Tender.new(parts, suppliers, limits: Limits { max_suppliers: 2 }), 200_000)
  expect plan.award.cost() == 8400
  expect plan.comparisons[0].lifted == [:contract(2, 0)] and plan.comparisons[0].added_cost == 1800
}

test "on a small tender, the award and each alternative are the best there are" {
  seed = u64(each(100..120))
  tender = each(small_tender(seed, 2, 3), limited_tender(seed, 2, 3))
  plan = make(tender, 60_000)
  expect plan.award.rank() == best_rank(tender)
  for comparison in plan.comparisons {
    expect comparison.alternative.rank() == best_rank(tender.without(comparison.lifted))
  }
}

test "however small the budget, it's kept and the comparisons make sense" (seed: u64, steps: u8) {
  tender = each(small_tender(seed, 3, 3), limited_tender(seed, 3, 3))
  plan = make(tender, Int(steps) * 4, seed)
  expect plan.steps_used <= Int(steps) * 4

  for comparison in plan.comparisons {
    // A policy never seems to make things better.
    expect comparison.added_gaps >= Gaps {}
    if comparison.added_gaps == Gaps {} { expect comparison.added_cost >= 0 }

    // Nor is it blamed for a saving that it would have allowed.
    with_policy = awards.check(tender, comparison.alternative.quantities()) catch _ { continue }
    expect plan.award.rank() <= with_policy.rank()
  }
}

test "a contract for a part that nobody can deliver is still said to be short" {
  quote = Quote { price: 1, capacity: 0, promised_share: 20 }
  tender = Tender.new([Part { name: "seal", need: 100 }], [bidder("Acme", quote)])
  expect make(tender, 1000).award.gaps() == Gaps { owed: 20, uncovered: 100 }
}

// The split by caps is lawful unless a need, a pack size or a minimum order gets in its way.
test "caps that add up to 100% never give a worse award than the split by caps" (
  seed: u64,
  steps: u8,
) {
  var rng = random.new(seed), parts = List<Part>(), suppliers = List<Supplier>()
  for p in 0..rng.between(1, 3) {
    need = 200 * rng.between(0, 5) + Int(rng.chance(0.1))
    parts.push(Part { name: "{p}", need, is_critical: rng.chance(0.3) })
  }

  // These count in half percents. A supplier whose share is nothing may have no cap.
  cuts = (List.filled_by(4, _ => rng.between(0, 25) * 7) + [0, 200]).sorted()
  shares = List.filled_by(5, s => cuts[s + 1] - cuts[s])
  for s, share in shares {
    var supplier = Supplier { name: "{s}", quotes: Map(), freight: Money(rng.below(50)) }
    if share > 0 or rng.chance(0.5) { supplier.share_cap = Points.units(50 * share) }
    if rng.chance(0.1) { supplier.minimum_order = 1000 }
    for part in parts {
      supplier.quotes[part.name] = Quote {
        price: UnitMoney.units(rng.between(10_000, 500_000)),
        capacity: 1000,
        pack_size: 1 + Int(rng.chance(0.05)),
        promised_share: if rng.chance(0.05) { 20 } else { 0 },
      }
    }

    suppliers.push(supplier)
  }

  tender = Tender.new(parts, suppliers)
  plan = make(tender, Int(steps) * 20, seed)
  if parts.any(part => part.need % 200 != 0) { return }

  units = shares.map(share => parts.map(part => part.need / 200 * share))
  split = awards.check(tender, units) catch _ { return }
  expect plan.award.rank() <= split.rank()

  // The same goes for the award that a policy's cost is measured against.
  for comparison in plan.comparisons {
    relaxed = tender.without(comparison.lifted)
    expect comparison.alternative.rank() <= awards.check(relaxed, units).rank()
  }
}

// The supplier at `chosen` has room for every need, so often it could be given them all.
test "no award is worse than ordering every need from one supplier" (seed: u64, steps: u8) {
  sample = each(small_tender(seed, 3, 3), limited_tender(seed, 3, 3))
  chosen = Int(seed % 3)
  var suppliers = sample.suppliers, units = List.filled(3, List.filled(3, 0))
  for p, part in sample.parts {
    edit quote = suppliers[chosen].quotes.get(part.name) else continue
    quote.capacity = 30
    while part.need > 0 and units[chosen][p] < max(part.need, quote.minimum_units) {
      units[chosen][p] += quote.pack_size
    }
  }

  tender = Tender.new(sample.parts, suppliers, sample.source_share, sample.limits)
  if sample.parts.any(part => part.need > 0 and not suppliers[chosen].quotes.has(part.name)) {
    return
  }

  floor = awards.check(tender, units) catch _ { return }
  expect make(tender, steps, seed).award.rank() <= floor.rank()
}

test "a split by caps that breaks a limit isn't awarded, but counts toward that limit's cost" {
  limits = each(
    Limits { max_suppliers: 1 },
    Limits { max_suppliers_per_part: 1 },
    Limits { smallest_share: 41 },
  )
  quote = Quote { price: 1, capacity: 100 }
  suppliers = [("Acme", 60), ("Bell", 40)].map(((name, cap)) => Supplier {
    ..bidder(name, quote),
    share_cap: Points(cap),
  })

  tender = Tender.new([Part { name: "seal", need: 100 }], suppliers, limits: limits)
  expect make(tender, 5000).award.quantities() == [[60], [0]]
  expect make(tender, 0).comparisons[2].alternative.quantities() == [[60], [40]]
}

test "limits on a tender with no parts, or no suppliers, leave its award empty" {
  limits = Limits { max_suppliers: 1, max_suppliers_per_part: 1, smallest_share: 100 }
  idle = Supplier { name: "Acme", quotes: Map() }
  expect make(Tender.new([], [], limits: limits)).award.is_complete()
  expect make(Tender.new([], [idle], limits: limits)).award.is_complete()
  unwanted = Tender.new([Part { name: "seal", need: 5 }], [], limits: limits)
  expect make(unwanted).award.gaps() == Gaps { uncovered: 5 }
}

// No unit is cheap enough to fill the last of a cap, so only an even split covers both needs.
test "a panel whose caps add up to 100% leaves no need uncovered" {
  parts: List<Part> = [Part { name: "gear", need: 1000 }, Part { name: "pump", need: 1000 }]
  suppliers = List.filled_by(6, s => Supplier {
    name: "{s}",
    share_cap: 25,
    quotes: Map.of_pairs([
      ("gear", Quote { price: UnitMoney.units(71_313 + 5000 * s), capacity: 1000 }),
      ("pump", Quote { price: UnitMoney.units(424_007 - 1000 * s), capacity: 1000 }),
    ]),
  })

  award = make(Tender.new(parts, suppliers, limits: Limits { max_suppliers: 4 }), 100_000).award
  expect award.is_complete() and award.cost() <= 50_132.04
}

// A hidden set of suppliers shares out every need, and the others bid low for most of them. The
// budget is what the default comes to for each of 500,000 parts.
test "every need is covered if some allowed set of up to ten suppliers can" (seed: u64) {
  var rng = random.new(seed), parts = List<Part>()
  var suppliers = List.filled_by(rng.between(2, 10), s => Supplier {
    name: "{s}",
    quotes: Map(),
    freight: Money(rng.below(100)),
  })

  limit = rng.between(1, suppliers.size - 1)
  for p in 0..30 {
    part = Part { name: "{p}", need: rng.between(0, 100) }
    var left = Int(part.need)
    while left > 0 {
      edit quote = suppliers[rng.below(limit)].quotes.get_or_insert(part.name, Quote {
        price: 10,
        capacity: 0,
        pack_size: rng.between(1, 9),
      })

      units = rng.between(1, left).round_up(quote.pack_size)
      quote.capacity += units
      quote.minimum_units = rng.between(0, quote.capacity)
      left -= units
    }

    for edit other in suppliers[limit..] {
      if rng.chance(0.6) {
        other.quotes[part.name] = Quote { price: 9, capacity: rng.below(150) }
      }
    }

    parts.push(part)
  }

  rng.shuffle(edit suppliers)
  tender = Tender.new(parts, suppliers, limits: Limits { max_suppliers: limit })
  expect make(tender, 40 * parts.size, seed).award.is_complete()
}

test "a tender with no parts, or no suppliers, gets an empty award" {
  expect make(Tender.new([], [])).award.is_complete()
  unwanted = Tender.new([Part { name: "seal", need: 5, is_critical: true }], [])
  expect make(unwanted).award.gaps() == Gaps { uncovered: 5, missing_sources: 2 }
}
