import ./amounts { Charge, Percent, Points, SupplierLimit, Units }
import ./bids { Discount, Quote, Supplier }
import ./samples
import ./tenders { Limits, Part }

fn report_of(tender_json: Str) -> Text {
  tender = tenders.from_json(tender_json)
  text(tender, plans.make(tender, 10_000))
}

// By hand: Bell gets the least that counts as a source. Acme's 900 would cost 1,800 at list price,
// but 1,000 reach the break and the discount, and cost less even with the freight.
test "a whole report" {
  report = report_of(`
    {"parts": [{"name": "seal", "need": 1000, "critical": true}],
     "suppliers": [
      {"name": "Acme", "freight": 25, "discounts": [{"from": 1750, "percent": 2.5}],
       "quotes": {"seal": {"price": 2, "capacity": 5000, "pack_size": 100, "freight_per_pack": 1,
                           "breaks": [{"from": 1000, "price": 1.75}]}}},
      {"name": "Bell", "share_cap": 50, "quotes": {"seal": {"price": 3, "capacity": 5000}}},
      {"name": "Cole", "quotes": {"seal": {"price": 4, "capacity": 5000}}}
    ]}
    `)
  expect report == """
    Order from Acme
      Part                   Packs  Units   Price     Goods  Freight
      seal                10 x 100  1,000  1.7500  1,750.00    10.00
      Fixed freight                                            25.00
      Subtotal                                     1,750.00    35.00
      Discount of 2.5%                               -43.75
      Total with freight                           1,741.25

    Order from Bell
      Part                  Packs  Units   Price   Goods  Freight
      seal                100 x 1    100  3.0000  300.00     0.00
      Subtotal                                    300.00     0.00
      Total with freight                          300.00

    Totals
      Supplier      Cost  Share of needs  Cap
      Acme      1,741.25         100.00%
      Bell        300.00          10.00%  50%
      Cole          0.00           0.00%
      Total     2,041.25

    Needs
      Part   Need  Bought  Surplus  Uncovered
      seal  1,000   1,100      100          0

    Every need is covered, every contract is honored, and every critical part has a second source.

    What each policy adds to the cost
      Policy                  Adds about
      Share cap on Bell             0.00
      Second source for seal      300.00
      All of these together       300.00

    This is the best found in 10,000 steps. A better award may exist.
    A policy shown at 0.00 may still have a cost: no saving was found without it.

    """
}

test "everything that the award lacks is stated" {
  report = report_of(`
    {"parts": [{"name": "seal", "need": 100, "critical": true, "share_cap": 60},
               {"name": "gear", "need": 1}],
     "suppliers": [
      {"name": "Acme", "quotes": {"seal": {"price": 1, "capacity": 500, "promised_share": 75}}}
    ]}
    `)
  expect report.contains("""
    What this award lacks
      seal: the need is uncovered by 40 units
      seal: the contract with Acme is short by 15 units
      seal: there's no second source
      gear: the need is uncovered by 1 unit

    """)
  expect report.contains("-40.00  uncovered units +40, units short of contracts +15\n")
  expect not report.contains("Every need is covered")
}

// By hand: Acme's own cap is worth 1,000. With the gears' cap, that's 50 gears and 500 bolts.
// Without it, the contract comes first and takes it all, in 100 gears.
test "a policy that widens one gap and narrows another shows both" {
  report = report_of(`
    {"parts": [{"name": "gear", "need": 100, "share_cap": 50}, {"name": "bolt", "need": 1000}],
     "suppliers": [
      {"name": "Acme", "share_cap": 50,
       "quotes": {"gear": {"price": 10, "capacity": 500, "promised_share": 100},
                  "bolt": {"price": 1, "capacity": 5000}}}
    ]}
    `)
  expect report.contains(
    "0.00  uncovered units -450, units short of contracts +50, without it, a wider gap on bolt\n"
  )
}

// Only one of them may be used. Without its contract, Bell's cheaper part would replace all of
// Acme's.
test "a note names the first part with a wider gap, and counts the others" {
  (count, note) = each((1, "on 1\n"), (2, "on 1 and 1 more\n"), (3, "on 1 and 2 more\n"))
  parts =
    List.filled_by(count + 1, p => Part { name: "{p}", need: if p == 0 { 10 * count } else { 10 } })
  promised = Quote { price: 5, capacity: 10, promised_share: 10 }
  var acme = Supplier {
    name: "Acme",
    quotes: Map.of(parts[1..], part => (part.name, Quote { price: 5, capacity: 10 })),
  }

  acme.quotes["{count}"] = promised
  bell = Supplier { name: "Bell", quotes: Map.of_pairs([("0", Quote { price: 1, capacity: 30 })]) }
  tender = Tender.new(parts, [acme, bell], limits: Limits { max_suppliers: 1 })
  plan = plans.make(tender, 10_000)
  expect plan.comparisons[0].wider_gaps == List.filled_by(count, p => p + 1)
  expect text(tender, plan).contains(" {40 * count}.00  without it, a wider gap {note}")
}

// In the last case the seals are free, so the cap costs nothing and leaves some uncovered.
test "the report warns of a 0.00 just when its row has no note on gaps" {
  (cap, discount, row, warns) = each(
    (100, 0, " 0.00\n", true),
    (90, 0, " -10.00  uncovered units +10\n", false),
    (90, 100, " 0.00  uncovered units +10\n", false),
  )
  acme = Supplier {
    name: "Acme",
    quotes: Map.of_pairs([("seal", Quote { price: 1, capacity: 100 })]),
    discounts: [Discount { from: 0, percent: Points(discount) }],
  }

  tender = Tender.new([Part { name: "seal", need: 100, share_cap: Points(cap) }], [acme])
  warning = "A policy shown at 0.00 may still have a cost: no saving was found without it.\n"
  expect text(tender, plans.make(tender, 1000)).ends_with(
    "{row}\nThis is the best found in 1,000 steps. A better award may exist.\n"
      + if warns { warning } else { "" }
  )
}

test "a tender that needs nothing has a report too" {
  report = report_of(`{"parts": [], "suppliers": [{"name": "Acme", "quotes": {}}]}`)
  expect report.contains("Total     0.00\n")
}

// Generated numbers lean toward the ends of their ranges, where a sum would overflow.
test "any tender that's accepted gets a report" (
  needs: [(Units, Bool, Percent?); 2],
  terms: [(Quote, Quote, Charge, Charge, Discount, Percent?); 2],
  source_share: Percent,
  limits: Limits,
) {
  var parts = List<Part>(), suppliers = List<Supplier>()
  for p, (need, is_critical, share_cap) in needs {
    parts.push(Part { name: "{p}", need, is_critical, share_cap })
  }

  for s, (first, second, freight, minimum_order, discount, share_cap) in terms {
    quotes = Map<Text, Quote>.of_pairs([("0", first), ("1", second)])
    suppliers.push(Supplier {
      name: "{s}",
      quotes,
      freight,
      minimum_order,
      discounts: [discount],
      share_cap,
    })
  }

  tender = Tender.new(parts, suppliers, source_share, each(Limits {}, limits)) catch :too_large {
    return
  }

  expect text(tender, plans.make(tender, 2000)).contains("Totals")
}

test "any limits get a report, with their rows last and in order" (
  seed: u64,
  own: SupplierLimit,
  in_all: SupplierLimit,
  per_part: SupplierLimit,
  smallest_share: Percent,
) {
  sample = samples.small_tender(seed, 2, 3)
  parts: List<Part> = [
    Part { name: "seal", need: 9, is_critical: true, share_cap: 90, max_suppliers: max(2, own) },
    Part { name: "gear", need: 9, max_suppliers: own },
  ]

  quotes = Map.of(parts, part => (part.name, Quote { price: 10, capacity: 9 }))
  suppliers = sample.suppliers.map(supplier => Supplier { ..supplier, quotes, share_cap: none })
  limits = Limits { max_suppliers: in_all, max_suppliers_per_part: per_part, smallest_share }
  tender = Tender.new(parts, suppliers, limits: limits)
  table_text = try text(tender, plans.make(tender, 2000)).cut_text("Adds about\n").1
  names = table_text.cut_text("\n\n").0.lines().map(line => copy line.trim().cut_text("  ").0)
  expected: List<Text> = [
    "Share cap for seal",
    "Second source for seal",
    "Limit on suppliers for seal",
    "Limit on suppliers for gear",
    "Limit on suppliers in all",
    "Limit on suppliers per part",
    "Smallest share",
    "All of these together",
  ]

  expect names == expected.filter(name => name != "Smallest share" or smallest_share > 0)
}
