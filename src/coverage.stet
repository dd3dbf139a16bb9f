// How well a set of orders serves each part: its need, its contracts and its second source.
import ./amounts { share_rounded_up }
import ./bids { Supplier }
import ./orders { Order }
import ./tenders { Part, Tender }

pub data Coverage {
  bought: Int,
  uncovered: Int,
  owed: List<Int>,  // For each supplier, the units that a contract promises and it wasn't given.
  missing_sources: Int,  // How far a critical part is from having two sources.
}

// No gap is negative, so in a total, one can't hide another.
pub spec fn has_no_negative_gap(coverage: Coverage) -> Bool {
  coverage.uncovered >= 0
    and coverage.missing_sources >= 0
    and every units in coverage.owed { units >= 0 }
}

pub spec fn has_no_gap(coverage: Coverage) -> Bool {
  coverage.uncovered == 0
    and coverage.missing_sources == 0
    and every units in coverage.owed { units == 0 }
}

// The fewest units that honor the supplier's contract for this part. It's 0 if there's none.
pub fn promised_units(supplier: Supplier, part: Part) -> Int {
  claim match supplier.quotes.get(part.name) {
    some(quote) => (result - 1) * 10_000 < part.need * quote.promised_share.units <= result * 10_000
    none => result == 0
  }

  quote = supplier.quotes.get(part.name) else return 0
  share_rounded_up(part.need, quote.promised_share)
}

// The fewest units that make a supplier count as a source of this part.
pub fn source_units(tender: Tender, part: Part) -> Int {
  claim every units: Int { (units >= result) == is_source(tender, part, units) }

  max(1, share_rounded_up(part.need, tender.source_share))
}

spec fn is_source(tender: Tender, part: Part, units: Int) -> Bool {
  units > 0 and units * 10_000 >= part.need * tender.source_share.units
}

pub fn sources_wanted(part: Part) -> Int {
  if part.is_critical and part.need > 0 { 2 } else { 0 }
}

// Says that nothing which part p lacks is left out or overstated.
pub spec fn tells_all(coverage: Coverage, tender: Tender, placed: [Order], p: Int) -> Bool {
  if not 0 <= p < tender.parts.size or placed.size != tender.suppliers.size { return false }
  part = tender.parts[p]
  sources = placed.count(order => is_source(tender, part, units_of(order, p)))
  coverage.bought == placed.sum(order => units_of(order, p))
    and coverage.uncovered == max(0, part.need - coverage.bought)
    and coverage.missing_sources
      == (if part.is_critical and part.need > 0 { max(0, 2 - sources) } else { 0 })
    and coverage.owed.size == placed.size
    and every s, owed in coverage.owed {
      owed == max(0, promised_units(tender.suppliers[s], part) - units_of(placed[s], p))
    }
}

// Says that the buyer gets all that she asked for of part p. It reads the orders, and no Coverage.
pub spec fn is_served(tender: Tender, placed: [Order], p: Int) -> Bool {
  if not 0 <= p < tender.parts.size or placed.size != tender.suppliers.size { return false }
  part = tender.parts[p]
  sources = placed.count(order => is_source(tender, part, units_of(order, p)))
  placed.sum(order => units_of(order, p)) >= part.need
    and (not part.is_critical or part.need == 0 or sources >= 2)
    and every s, supplier in tender.suppliers {
      promised_share = supplier.quotes.get(part.name)?.promised_share.units else 0
      units_of(placed[s], p) * 10_000 >= part.need * promised_share
    }
}

// Says that `other` gives the buyer all that `mine` does of part p, as far as the tender asks for
// it.
pub spec fn serves_as_well(tender: Tender, other: [Order], mine: [Order], p: Int) -> Bool {
  if not 0 <= p < tender.parts.size { return false }
  if other.size != tender.suppliers.size or mine.size != other.size { return false }
  part = tender.parts[p]
  other.sum(order => units_of(order, p)) >= min(part.need, mine.sum(order => units_of(order, p)))
    and other.count(order => is_source(tender, part, units_of(order, p)))
      >= min(sources_wanted(part), mine.count(order => is_source(tender, part, units_of(order, p))))
    and every s, supplier in tender.suppliers {
      units_of(other[s], p) >= min(promised_units(supplier, part), units_of(mine[s], p))
    }
}

pub spec fn units_of(order: Order, p: Int) -> Int { order.lines.get(p)?.units else 0 }

pub fn of_part(tender: Tender, placed: [Order], p: Size) -> Coverage {
  require placed.size == tender.suppliers.size, placed.all(order => p < order.lines.size)
  claim tells_all(result, tender, placed, p) and has_no_negative_gap(result)
  claim has_no_gap(result) == is_served(tender, placed, p)

  part = tender.parts[p]
  bought = placed.sum(order => order.lines[p].units)
  enough = source_units(tender, part)
  sources = placed.count(order => order.lines[p].units >= enough)

  var owed = List<Int>()
  for s, supplier in tender.suppliers {
    owed.push(max(0, promised_units(supplier, part) - placed[s].lines[p].units))
  }

  Coverage {
    bought,
    uncovered: max(0, part.need - bought),
    owed,
    missing_sources: max(0, sources_wanted(part) - sources),
  }
}

// True if this lacks more than `own` of the need, of any one contract, or of the sources.
fn Coverage.is_wider_than(self, own: Coverage) -> Bool {
  require @owed.size == own.owed.size

  for s, owed in @owed {
    if owed > own.owed[s] { return true }
  }

  @uncovered > own.uncovered or @missing_sources > own.missing_sources
}

// The parts on which `other` has a wider gap than `own`, in order.
pub fn wider_gaps(other: [Coverage], own: [Coverage]) -> List<Size> {
  require other.size == own.size, every p, part in own { other[p].owed.size == part.owed.size }
  claim every p, part in own { result.has(p) == other[p].is_wider_than(part) }

  List.filled_by(own.size, p => Size(p)).filter(p => other[p].is_wider_than(own[p]))
}

// `other` and `own` tell of the orders `others` and `owns`. Those in `mine` are for the same units
// as `owns`, and may have been checked under other policies.
pub proof fn wider_means_worse(
  tender: Tender,
  p: Int,
  other: Coverage,
  others: [Order],
  own: Coverage,
  owns: [Order],
  mine: [Order],
) {
  require tells_all(other, tender, others, p), tells_all(own, tender, owns, p)
  require mine.size == owns.size,
    every s, order in owns { units_of(order, p) == units_of(mine[s], p) }
  claim other.is_wider_than(own) != serves_as_well(tender, others, mine, p)
}
