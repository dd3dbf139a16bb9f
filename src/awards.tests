import ./bids { Quote, Supplier }
import ./tenders { Limits }

// The needs are worth 2,000: half of that in bolts, and half in gears.
fn capped(bolt_cap: Percent? = none, bell_cap: Percent? = none) -> Tender {
  quotes: List<(Text, Quote)> = [
    ("bolt", Quote { price: 1, capacity: 5000 }),
    ("gear", Quote { price: 10, capacity: 500 }),
  ]
  dearer = quotes.map(((name, quote)) => (name, Quote { ..quote, price: quote.price * 2 }))
  Tender.new(
    [Part { name: "bolt", need: 1000, share_cap: bolt_cap }, Part { name: "gear", need: 100 }],
    [
      Supplier { name: "Acme", quotes: Map.of_pairs(quotes), freight: 7 },
      Supplier { name: "Bell", quotes: Map.of_pairs(dearer), share_cap: bell_cap },
    ],
  )
}

test "an award costs the sum of its orders" {
  award = check(capped(), [[1000, 40], [0, 60]])
  expect award.cost() == 2607
  expect award.quantities() == [[1000, 40], [0, 60]]
}

test "a supplier's refusal says whose it is" {
  expect check(capped(), [[0, 0], [0, 501]]) fails :refused("Bell", :over_capacity("gear"))
}

test "a part's cap may be reached but not passed" {
  expect check(capped(bolt_cap: 60.05), [[600, 100], [400, 0]]).cost() == 2407
  expect check(capped(bolt_cap: 60.05), [[601, 100], [399, 0]]) fails :over_part_cap("Acme", "bolt")
}

test "a supplier's cap adds up its parts, each at the part's value" {
  expect check(capped(bell_cap: 25), [[700, 80], [300, 20]]).cost() == 2507
  expect check(capped(bell_cap: 25), [[699, 80], [301, 20]]) fails :over_supplier_cap("Bell")
}

test "buying surplus from someone else doesn't loosen a cap" {
  expect check(capped(bell_cap: 25), [[5000, 500], [301, 20]]) fails :over_supplier_cap("Bell")
}

fn limited(tender: Tender, limits: Limits) -> Tender {
  Tender.new(tender.parts, tender.suppliers, tender.source_share, limits)
}

test "a line has to reach the smallest share, rounded up to a unit, unless it's empty" {
  tender = limited(capped(), Limits { smallest_share: 10.01 })
  expect check(tender, [[899, 100], [101, 0]]).is_complete()
  expect check(tender, [[900, 100], [100, 0]]) fails :below_smallest_share("Bell", "bolt")
  expect check(tender, [[1000, 10], [0, 90]]) fails :below_smallest_share("Acme", "gear")
}

test "even one unit counts toward a part's limit, and the refusal says which limit that is" {
  general = limited(capped(), Limits { max_suppliers_per_part: 1 })
  expect check(general, [[1000, 0], [0, 100]]).is_complete()
  expect check(general, [[1000, 1], [0, 99]]) fails :over_limit_per_part("gear")

  parts = general.parts.map(part => Part { ..part, max_suppliers: 1 })
  expect check(Tender.new(parts, general.suppliers), [[1, 0], [999, 100]]) fails :over_own_limit(
    "bolt"
  )
}

test "even one unit counts toward the limit in all, and an empty order doesn't" {
  tender = limited(capped(), Limits { max_suppliers: 1 })
  expect check(tender, [[0, 0], [1000, 100]]).is_complete()
  expect check(tender, [[1, 0], [0, 100]]) fails :over_limit_in_all
  expect check(limited(capped(), Limits { max_suppliers: 3 }), [[1000, 0], [0, 100]]).is_complete()
}

// Acme has a contract for a quarter of the seals, which comes to 26 of them.
fn seals(need: Int = 101, source_share: Percent = 10) -> Tender {
  quote = Quote { price: 1, capacity: 500 }
  promised = Quote { ..quote, promised_share: 25 }
  Tender.new(
    [Part { name: "seal", need, is_critical: true }],
    [
      Supplier { name: "Acme", quotes: Map.of_pairs([("seal", promised)]) },
      Supplier { name: "Bell", quotes: Map.of_pairs([("seal", quote)]) },
    ],
    source_share,
  )
}

test "each gap is stated, down to the last unit" {
  expect check(seals(), [[26], [75]]).is_complete()
  expect check(seals(), [[25], [76]]).gaps() == Gaps { owed: 1 }
  expect check(seals(), [[26], [74]]).gaps() == Gaps { uncovered: 1 }
  expect check(seals(), [[0], [0]]).gaps() == Gaps { owed: 26, uncovered: 101, missing_sources: 2 }
}

test "a token order isn't a second source, and no order never is" {
  expect check(seals(), [[90], [11]]).is_complete()
  expect check(seals(), [[91], [10]]).gaps() == Gaps { missing_sources: 1 }
  expect check(seals(source_share: 0), [[101], [0]]).gaps() == Gaps { missing_sources: 1 }
}

test "a part that isn't needed lacks nothing" {
  expect check(seals(need: 0), [[0], [0]]).is_complete()
}

test "contracts rank above the need, the need above a second source, and that above cost" {
  best_first: List<Quantities> = [
    [[26], [75]],
    [[400], [400]],
    [[101], [0]],
    [[50], [50]],
    [[25], [76]],
  ]

  expect best_first.map(units => check(seals(), units).rank()).is_sorted()
}
