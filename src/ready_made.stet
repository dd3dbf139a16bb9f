// Awards that need no search: the split by caps, and ordering every need from one supplier.
import ./amounts { whole }
import ./awards { Award, Quantities, better_of, is_lawful, may_award, states_every_gap }
import ./bids { Supplier }
import ./panels { Panel }
import ./tenders { Part, Tender }

// Returns the best of `award`, the spare awards that a search has left over, and the two floors:
// the split by caps, and each supplier's award for every need. Of those that tie, it's the first.
pub fn best(tender: Tender, take award: Award, spares: [Quantities]) -> Award {
  claim if is_lawful(tender, old award) and states_every_gap(tender, old award) {
    is_lawful(tender, result) and states_every_gap(tender, result)
  }

  claim result.rank() <= (old award).rank()
  claim every units: Quantities {
    if is_split_by_caps(tender, units) and may_award(tender, units) {
      result.rank() <= awards.check(tender, units).rank()
    }
  }

  claim every s in 0..tender.suppliers.size {
    every units: Quantities {
      if is_all_from(tender, s, units) and may_award(tender, units) {
        result.rank() <= awards.check(tender, units).rank()
      }
    }
  }

  var leader = award
  for units in spares { leader = better_of(tender, leader, units) }
  if split_by_caps(tender) is some(units) { leader = better_of(tender, leader, units) }

  // Each of these is as large as a whole award, so they're made one at a time.
  for s in 0..tender.suppliers.size {
    if all_from(tender, s) is some(units) { leader = better_of(tender, leader, units) }
  }

  leader
}

// Says that the caps add up to 100%, and that each supplier gets exactly its cap's share of every
// need. One that has no cap gets nothing.
pub spec fn is_split_by_caps(tender: Tender, units: Quantities) -> Bool {
  tender.suppliers.sum(supplier => supplier.share_cap?.units else 0) == 10_000
    and units.size == tender.suppliers.size
    and every s, supplier in tender.suppliers {
      units[s].size == tender.parts.size and every p, part in tender.parts {
        units[s][p] * 10_000 == part.need * (supplier.share_cap?.units else 0)
      }
    }
}

// Such caps leave no slack, so the search seldom finds a way to cover every need within them.
pub fn split_by_caps(tender: Tender) -> Quantities? {
  claim every units: Quantities {
    if is_split_by_caps(tender, units) { result == units }
  }

  split_by(tender, tender.suppliers.map(supplier => supplier.share_cap?.units else 0))
}

// The same, as if only these suppliers had bid.
pub fn split_among(tender: Tender, panel: Panel) -> Quantities? {
  split_by(tender, List.filled_by(tender.suppliers.size, s => {
    if panel.has(s) { tender.suppliers[s].share_cap?.units else 0 } else { 0 }
  }))
}

fn split_by(tender: Tender, caps: [Int]) -> Quantities? {
  if caps.sum() != whole { return none }
  if caps.any(cap => tender.parts.any(part => part.need * cap % whole != 0)) { return none }
  caps.map(cap => tender.parts.map(part => part.need * cap / whole))
}

// Says that this is the need, in the fewest whole packs that also reach the quote's minimum units.
spec fn is_whole_need(supplier: Supplier, part: Part, units: Int) -> Bool {
  if part.need == 0 { return units == 0 }
  quote = supplier.quotes.get(part.name) else return false
  units % quote.pack_size == 0
    and units - quote.pack_size < max(part.need, quote.minimum_units) <= units
}

// Says that supplier s gets every need, and that nothing else is ordered.
pub spec fn is_all_from(tender: Tender, s: Int, units: Quantities) -> Bool {
  0 <= s < tender.suppliers.size
    and units.size == tender.suppliers.size
    and every other, row in units {
      row.size == tender.parts.size and every p, part in tender.parts {
        if other == s { is_whole_need(tender.suppliers[s], part, row[p]) } else { row[p] == 0 }
      }
    }
}

// Orders every need from supplier s. It's none if s doesn't quote for them all.
fn all_from(tender: Tender, s: Size) -> Quantities? {
  require s < tender.suppliers.size
  claim every units: Quantities {
    if is_all_from(tender, s, units) { result == units }
  }

  var row = List<Int>()
  for part in tender.parts { row.push(try whole_need(tender.suppliers[s], part)) }
  var units = List.filled(tender.suppliers.size, List.filled(tender.parts.size, 0))
  units[s] = row
  units
}

fn whole_need(supplier: Supplier, part: Part) -> Int? {
  claim every units: Int {
    if is_whole_need(supplier, part, units) { result == units }
  }

  if part.need == 0 { return 0 }
  quote = try supplier.quotes.get(part.name)
  Int(max(part.need, quote.minimum_units)).round_up(quote.pack_size)
}
