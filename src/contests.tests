import random
import ./amounts { UnitMoney }
import ./bids { Quote, Supplier }
import ./samples { best_rank, limited_tender }
import ./tenders { Limits, Part }

test "finds the best award of a small tender with limits" {
  (parts, suppliers) = each((1, 5), (2, 3), (3, 2))
  tender = limited_tender(u64(each(40..80)), parts, suppliers)
  expect find(tender, :sketch(none), 20_000, 1).award.rank() == best_rank(tender)
}

test "any budget is kept, and no ground is lost from a start" (seed: u64, steps: u8) {
  tender = limited_tender(seed, 3, 5)
  start = find(tender, :sketch(none), 2000, 1).award
  too_much = List.filled(5, List.filled(3, 100))
  found = find(tender, :awards([too_much, start.quantities()]), Int(steps) * 8, seed)
  expect found.steps_used <= Int(steps) * 8 and found.award.rank() <= start.rank()
}

// Any supplier can deliver everything, so a panel's best award gives each part to its cheapest.
test "chooses the best three of twelve suppliers, for more parts than one move can shift" {
  var rng = random.new(u64(each(0..3)))
  prices = List.filled_by(12, _ => List.filled_by(20, _ => rng.between(80, 120)))
  parts = List.filled_by(20, p => Part { name: "{p}", need: 10 })
  var suppliers = List<Supplier>()
  for s, row in prices {
    quotes = List.filled_by(20, p => ("{p}", Quote { price: UnitMoney(row[p]), capacity: 10 }))
    suppliers.push(Supplier { name: "{s}", quotes: Map.of_pairs(quotes) })
  }

  var lowest = Int.max_value()
  for a in prices {
    for b in prices {
      for c in prices {
        lowest = min(lowest, List.filled_by(20, p => 10 * min(a[p], min(b[p], c[p]))).sum())
      }
    }
  }

  award = find(
    Tender.new(parts, suppliers, limits: Limits { max_suppliers: 3 }),
    :sketch(none),
    400_000,
    0,
  ).award
  expect award.is_complete() and award.cost().units == 100 * lowest
}
