import random
import ./amounts { UnitMoney }
import ./bids { PriceBreak, Quote, Supplier }
import ./samples { best_rank, bidder, limited_tender, small_tender }
import ./tenders { Part }

test "finds the best award of a small tender" {
  (parts, suppliers) = each((1, 4), (2, 3), (3, 2))
  tender = small_tender(u64(each(0..40)), parts, suppliers)
  expect find(tender, [], 10_000, 1).award.rank() == best_rank(tender)
}

test "finds the best award of a small tender with limits" {
  (parts, suppliers) = each((1, 4), (2, 3), (3, 2))
  tender = limited_tender(u64(each(0..40)), parts, suppliers)
  expect find(tender, [], 10_000, 1).award.rank() == best_rank(tender)
}

// In these, a supplier that could never reach its minimum once spoiled every move, or one could
// reach it only by surplus.
test "finds the best award where minimum orders are hard to reach" {
  (seed, parts, suppliers) = each((2, 2, 3), (85, 2, 3), (942, 3, 2), (1374, 3, 2))
  tender = small_tender(u64(seed), parts, suppliers)
  expect find(tender, [], 10_000, 1).award.rank() == best_rank(tender)
}

test "any budget is kept, and gives the same award each time" (seed: u64, steps: u8) {
  tender = small_tender(seed, 4, 4)
  found = find(tender, [], steps, seed)
  expect found.steps_used <= steps
  expect find(tender, [], steps, seed).award.quantities() == found.award.quantities()
}

test "a search never loses ground from its start" (seed: u64, steps: u8) {
  tender = small_tender(seed, 4, 4)
  start = find(tender, [], 300, 1).award
  too_much = List.filled(4, List.filled(4, 100))
  expect find(tender, [too_much, start.quantities()], steps, 2).award.rank() <= start.rank()
}

test "the best of a list is the best lawful one, once its lines are cut down to fit" {
  cheap = Supplier { ..bidder("Acme", Quote { price: 1, capacity: 10 }), minimum_order: 11 }
  tender = Tender.new(
    [Part { name: "seal", need: 10 }],
    [cheap, bidder("Bell", Quote { price: 2, capacity: 10 })],
  )

  expect best_of(tender, [[[10], [0]], [[0], [9]]]).quantities() == [[0], [9]]
  expect best_of(tender, [[[0], [12]], [[0], [9]]]).quantities() == [[0], [10]]
  expect best_of(tender, []).quantities() == [[0], [0]]
}

// Bell's contract has been lifted. The 5 spare seals are what gets Acme's line to its break.
test "a line is handed to a cheaper supplier without spoiling another line's price break" {
  breaks: List<PriceBreak> = [PriceBreak { from: 50, price: 1 }]
  tender = Tender.new(
    [Part { name: "seal", need: 95 }],
    [
      bidder("Acme", Quote { price: 2, capacity: 50, breaks }),
      bidder("Bell", Quote { price: 1.5, capacity: 50, pack_size: 50 }),
      bidder("Cole", Quote { price: 1.4, capacity: 50, pack_size: 50 }),
    ],
  )

  start: Quantities = [[50], [50], [0]]
  found = adjust(tender, [:contract(1, 0)], start, start, 2000, 0)
  expect found.award.quantities() == [[50], [0], [50]]
}

// Each line of the start just reaches its price break, and together they have some surplus.
test "a last search saves at least as much as handing any one line to an idle supplier" (
  seed: u64,
) {
  var rng = random.new(seed), suppliers = List<Supplier>(), start: Quantities = []
  for s in 0..4 {
    from = rng.between(20, 30)
    tier = PriceBreak { from, price: UnitMoney.units(rng.between(10_000, 15_000)) }
    suppliers.push(bidder("{s}", Quote { price: 2, capacity: 40, breaks: [tier] }))
    start.push([if s == 0 { 0 } else { from }])
  }

  need = start.sum(row => row[0]) - rng.between(0, 9)
  tender = Tender.new([Part { name: "seal", need }], suppliers)
  found = adjust(tender, [:second_source(0)], start, start, 5000, seed).award
  for giver in 1..4 {
    for units in 0..=40 {
      var moved = copy start
      (moved[giver][0], moved[0][0]) = (0, units)
      expect found.rank() <= awards.check(tender, moved).rank()
    }
  }
}
