// The judge of every award. Whatever proposes the quantities, only `check` can make an Award.
import ./amounts { Money, Percent, SupplierLimit, share_rounded_down, share_rounded_up }
import ./coverage { Coverage, has_no_gap, has_no_negative_gap, is_served, tells_all, units_of }
import ./orders { Order, Refusal, bill, follows_bid, units_in, would_take }
import ./tenders { Part, Tender, needs_of, value_of_units }

// `units[s][p]` is how many units of part p are ordered from supplier s.
pub type Quantities = List<List<Int>>

pub type Award {
  pub readonly orders: List<Order>,       // There's one for each supplier, even if it gets nothing.
  pub readonly coverage: List<Coverage>,  // There's one for each part.
}
  claim every part in @coverage { has_no_negative_gap(part) }

// Of two awards, the one with the lower rank is better. The fields are compared in this order.
pub data Rank { gaps: Gaps, cost: Money }
pub data Gaps { owed: Int = 0, uncovered: Int = 0, missing_sources: Int = 0 }

pub Rank is Ordered
pub Gaps is Ordered

// Any of the differences may be negative.
pub fn Gaps.less(self, other: Gaps) -> Gaps {
  Gaps {
    owed: @owed - other.owed,
    uncovered: @uncovered - other.uncovered,
    missing_sources: @missing_sources - other.missing_sources,
  }
}

pub fn Award.rank(self) -> Rank { Rank { gaps: @gaps(), cost: @cost() } }

pub fn Award.gaps(self) -> Gaps {
  claim result.owed == @coverage.sum(part => part.owed.sum())
  claim result.uncovered == @coverage.sum(part => part.uncovered)
  claim result.missing_sources == @coverage.sum(part => part.missing_sources)

  Gaps {
    owed: @coverage.sum(part => part.owed.sum()),
    uncovered: @coverage.sum(part => part.uncovered),
    missing_sources: @coverage.sum(part => part.missing_sources),
  }
}

// True if every contract is honored, every need covered and every critical part has two sources.
pub fn Award.is_complete(self) -> Bool {
  claim result == every part in @coverage { has_no_gap(part) }

  @gaps() == Gaps {}
}

// What the buyer pays for all the orders, in cents.
pub spec fn total_bill(award: Award) -> Int { award.orders.sum(order => bill(order)) }

pub fn Award.cost(self) -> Money {
  claim result.units == total_bill(self)

  @orders.sum(order => order.total())
}

pub fn Award.quantities(self) -> Quantities {
  claim result.size == @orders.size and every s, order in @orders { result[s] == units_in(order) }

  @orders.map(order => order.lines.map(line => line.units))
}

// A rule that no award may break.
pub type Breach =
  | refused(supplier: Text, Refusal)
  | over_part_cap(supplier: Text, part: Text)
  | over_supplier_cap(supplier: Text)
  | below_smallest_share(supplier: Text, part: Text)
  | over_own_limit(part: Text)
  | over_limit_per_part(part: Text)
  | over_limit_in_all

pub spec fn is_within(cap: Percent?, amount: Int, of: Int) -> Bool {
  percent = cap else return true
  amount * 10_000 <= of * percent.units
}

// Says that supplier s may be given `units[p]` of each part.
pub spec fn keeps_caps(tender: Tender, s: Int, units: [Int]) -> Bool {
  0 <= s < tender.suppliers.size
    and units.size == tender.parts.size
    and (every p, part in tender.parts { is_within(part.share_cap, units[p], part.need) })
    and is_within(
      tender.suppliers[s].share_cap,
      value_of_units(tender, units),
      value_of_units(tender, needs_of(tender)),
    )
}

// How much of all the needs this order supplies, to compare with `Tender.value_of_needs`.
pub fn value_of(tender: Tender, order: Order) -> Int {
  require order.lines.size == tender.parts.size
  claim result == value_of_units(tender, units_in(order))

  // Most lines are empty, and valuing a part means sorting its quotes.
  values = List.filled_by(order.lines.size, p => {
    units = order.lines[p].units
    if units == 0 { 0 } else { units * tender.unit_value(tender.parts[p]) }
  })

  values.sum()
}

fn exceeds(cap: Percent?, amount: Int, of: Int) -> Bool {
  claim result == not is_within(cap, amount, of)

  cap is some(percent) and amount > share_rounded_down(of, percent)
}

// Says that none of these lines is for less than the smallest share of its part's need.
pub spec fn has_no_small_line(tender: Tender, units: [Int]) -> Bool {
  units.size == tender.parts.size and every p, part in tender.parts {
    units[p] == 0 or units[p] * 10_000 >= part.need * tender.limits.smallest_share.units
  }
}

// The fewest units of this part that reach the smallest share.
pub fn smallest_line(tender: Tender, part: Part) -> Int {
  share_rounded_up(part.need, tender.limits.smallest_share)
}

pub spec fn may_order(tender: Tender, s: Int, units: [Int]) -> Bool {
  keeps_caps(tender, s, units)
    and has_no_small_line(tender, units)
    and would_take(tender.suppliers[s], tender.parts, units)
}

fn check_order(tender: Tender, s: Size, units: [Int], all_needs: Int) -> Order {
  proved require all_needs == value_of_units(tender, needs_of(tender))
  claim succeeds == may_order(tender, s, units)
  claim if succeeds { follows_bid(result, tender.suppliers[s], tender.parts) }
  claim if succeeds { keeps_caps(tender, s, units_in(result)) }
  claim if succeeds { has_no_small_line(tender, units_in(result)) }
  claim if succeeds {
    every p, line in result.lines { line.units == units[p] }
  }

  supplier = tender.suppliers[s]
  order = orders.price(supplier, tender.parts, units) catch refusal {
    fail Breach.refused(supplier.name, refusal)
  }

  for p, part in tender.parts {
    if exceeds(part.share_cap, units[p], part.need) {
      fail Breach.over_part_cap(supplier.name, part.name)
    }

    if 0 < units[p] < smallest_line(tender, part) {
      fail Breach.below_smallest_share(supplier.name, part.name)
    }
  }

  if exceeds(supplier.share_cap, value_of(tender, order), all_needs) {
    fail Breach.over_supplier_cap(supplier.name)
  }

  order
}

spec fn allows(limit: SupplierLimit?, suppliers: Int) -> Bool {
  most = limit else return true
  suppliers <= most
}

// Says that no more suppliers get something than the limits allow.
pub spec fn keeps_supplier_limits(tender: Tender, units: Quantities) -> Bool {
  allows(tender.limits.max_suppliers, units.count(row => row.any(it => it > 0)))
    and every p, limit in tender.part_limits {
      allows(limit, units.count(row => (row.get(p) else 0) > 0))
    }
}

fn check_supplier_limits(tender: Tender, units: Quantities) {
  proved require every row in units { row.size == tender.parts.size }
  claim succeeds == keeps_supplier_limits(tender, units)

  if tender.limits.max_suppliers is some(most)
      and units.count(row => row.any(it => it > 0)) > most {
    fail Breach.over_limit_in_all
  }

  for p, part in tender.parts {
    limit = tender.part_limits[p] else continue
    if units.count(row => row[p] > 0) <= limit { continue }
    if part.max_suppliers is none { fail Breach.over_limit_per_part(part.name) }
    fail Breach.over_own_limit(part.name)
  }
}

// Says that the buyer could place these quantities.
pub spec fn may_award(tender: Tender, units: Quantities) -> Bool {
  (every s, row in units { may_order(tender, s, row) }) and keeps_supplier_limits(tender, units)
}

pub spec fn is_lawful(tender: Tender, award: Award) -> Bool {
  award.orders.size == tender.suppliers.size
    and (every s, order in award.orders {
      follows_bid(order, tender.suppliers[s], tender.parts)
        and keeps_caps(tender, s, units_in(order))
        and has_no_small_line(tender, units_in(order))
    })
    and allows(
      tender.limits.max_suppliers,
      award.orders.count(order => order.lines.any(line => line.units > 0)),
    )
    and every p, limit in tender.part_limits {
      allows(limit, award.orders.count(order => units_of(order, p) > 0))
    }
}

pub spec fn states_every_gap(tender: Tender, award: Award) -> Bool {
  award.coverage.size == tender.parts.size
    and (every p, part in award.coverage { tells_all(part, tender, award.orders, p) })
    and (every p, part in award.coverage { has_no_gap(part) == is_served(tender, award.orders, p) })
}

pub spec fn serves_every_part(tender: Tender, award: Award) -> Bool {
  every p in 0..tender.parts.size { is_served(tender, award.orders, p) }
}

// Prices these quantities, or fails with the first rule that they break.
pub fn check(tender: Tender, units: Quantities) -> Award {
  require units.size == tender.suppliers.size

  // It refuses nothing that the rules allow.
  claim succeeds == may_award(tender, units)
  claim if succeeds {
    is_lawful(tender, result) and states_every_gap(tender, result)
  }

  claim if succeeds {
    every s, order in result.orders {
      every p, line in order.lines { line.units == units[s][p] }
    }
  }

  all_needs = tender.value_of_needs()
  var checked = List<Order>()
  for s in 0..tender.suppliers.size { checked.push(check_order(tender, s, units[s], all_needs)) }
  check_supplier_limits(tender, units)
  var parts = List<Coverage>()
  for p in 0..tender.parts.size { parts.push(coverage.of_part(tender, checked, p)) }
  Award { orders: checked, coverage: parts }
}

// Returns the award for these quantities, if they're lawful and better than `award`.
pub fn improvement(tender: Tender, award: Award, units: Quantities) -> Award? {
  claim if result is some(other) {
    is_lawful(tender, other) and states_every_gap(tender, other) and other.rank() < award.rank()
  }

  claim if may_award(tender, units) { (result else award).rank() <= check(tender, units).rank() }

  other = check(tender, units) catch _ { return none }
  if other.rank() < award.rank() { other } else { none }
}

pub fn better_of(tender: Tender, take award: Award, units: Quantities) -> Award {
  claim if is_lawful(tender, old award) and states_every_gap(tender, old award) {
    is_lawful(tender, result) and states_every_gap(tender, result)
  }

  claim result.rank() <= (old award).rank()
  claim if may_award(tender, units) { result.rank() <= check(tender, units).rank() }

  improvement(tender, award, units) else award
}
