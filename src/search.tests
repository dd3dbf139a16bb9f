import ./samples { small_tender }

// Tries every number of packs in every quote.
fn best_rank(tender: Tender) -> Rank {
  var units = List.filled(tender.suppliers.size, List.filled(tender.parts.size, 0))
  var best = awards.check(tender, units).rank()
  while advance(tender, edit units) {
    award = awards.check(tender, units) catch _ { continue }
    if award.rank() < best { best = award.rank() }
  }

  best
}

// Counts up like an odometer, and returns false when it has rolled over.
fn advance(tender: Tender, edit units: Quantities) -> Bool {
  for s, supplier in tender.suppliers {
    for p, part in tender.parts {
      quote = supplier.quotes.get(part.name) else continue
      units[s][p] += quote.pack_size
      if units[s][p] <= quote.capacity { return true }
      units[s][p] = 0
    }
  }

  false
}

test "finds the best award of a small tender" {
  (parts, suppliers) = each((1, 4), (2, 3), (3, 2))
  tender = small_tender(u64(each(0..40)), parts, suppliers)
  expect find(tender, [], 10_000, 1).award.rank() == best_rank(tender)
}

// In these, a supplier that could never reach its minimum once spoiled every move, or one could
// reach it only by surplus.
test "finds the best award where minimum orders are hard to reach" {
  (seed, parts, suppliers) = each((2, 2, 3), (85, 2, 3), (942, 3, 2), (1374, 3, 2))
  tender = small_tender(u64(seed), parts, suppliers)
  expect find(tender, [], 10_000, 1).award.rank() == best_rank(tender)
}

test "any budget is kept, and gives the same award each time" (seed: u64, steps: u8) {
  tender = small_tender(seed, 4, 4)
  found = find(tender, [], steps, seed)
  expect found.steps_used <= steps
  expect find(tender, [], steps, seed).award.quantities() == found.award.quantities()
}

test "a search never loses ground from its start" (seed: u64, steps: u8) {
  tender = small_tender(seed, 4, 4)
  start = find(tender, [], 300, 1).award
  too_much = List.filled(4, List.filled(4, 100))
  expect find(tender, [too_much, start.quantities()], steps, 2).award.rank() <= start.rank()
}
