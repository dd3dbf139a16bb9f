// One supplier's order: whether the supplier would take it, and what it would cost.
import ./amounts { Money }
import ./bids { Supplier }
import ./tenders { Part }

pub data Line { units: Int, goods: Money, freight: Money }

pub data Order {
  lines: List<Line>,  // There's one for each part, even if none of it is ordered.
  goods: Money,
  discount: Money,
  freight: Money,
}

pub spec fn units_in(order: Order) -> [Int] { order.lines.map(line => line.units) }

pub fn Order.is_placed(self) -> Bool {
  claim result == any line in @lines { line.units > 0 }

  @lines.any(line => line.units > 0)
}

// What the buyer pays for an order, in cents.
pub spec fn bill(order: Order) -> Int {
  order.goods.units - order.discount.units + order.freight.units
}

pub fn Order.total(self) -> Money {
  claim result.units == bill(self)

  @goods - @discount + @freight
}

// A way in which an order goes against the supplier's bid.
pub type Refusal =
  | not_quoted(part: Text)
  | not_whole_packs(part: Text)
  | over_capacity(part: Text)
  | below_minimum_units(part: Text)
  | below_minimum_order

pub spec fn can_deliver(supplier: Supplier, part: Part, units: Int) -> Bool {
  if units == 0 { return true }
  quote = supplier.quotes.get(part.name) else return false
  units % quote.pack_size == 0 and quote.minimum_units <= units <= quote.capacity
}

// What these units of a part cost before any discount or freight, in cents.
spec fn goods_of(supplier: Supplier, part: Part, units: Int) -> Int {
  if not 0 < units <= 1_000_000_000_000 { return 0 }
  quote = supplier.quotes.get(part.name) else return 0
  (units * quote.unit_price(units).units + 50) / 100
}

// Says that the supplier would take an order for `units[p]` of each part.
pub spec fn would_take(supplier: Supplier, parts: [Part], units: [Int]) -> Bool {
  if units.size != parts.size { return false }
  goods = range_list(0, parts.size).sum(p => goods_of(supplier, parts[p], units[p]))
  (every p, part in parts { can_deliver(supplier, part, units[p]) })
    and (units.all(it => it == 0) or goods >= supplier.minimum_order.units)
}

pub spec fn is_priced(line: Line, supplier: Supplier, part: Part) -> Bool {
  if line.units <= 0 { return line.goods == 0 and line.freight == 0 }
  quote = supplier.quotes.get(part.name) else return false
  -50 < line.goods.units * 100 - line.units * quote.unit_price(line.units).units <= 50
    and line.freight.units == line.units / quote.pack_size * quote.freight_per_pack.units
}

// Says that the supplier would take this order, and would bill exactly what it says.
pub spec fn follows_bid(order: Order, supplier: Supplier, parts: [Part]) -> Bool {
  is_placed = order.lines.any(line => line.units > 0)
  order.lines.size == parts.size
    and (every p, line in order.lines { can_deliver(supplier, parts[p], line.units) })
    and (every p, line in order.lines { is_priced(line, supplier, parts[p]) })
    and order.goods == order.lines.sum(line => line.goods)
    and (not is_placed or order.goods >= supplier.minimum_order)
    and order.discount.units
      == order.goods.units * supplier.discount_rate(order.goods).units / 10_000
    and order.freight.units
      == order.lines.sum(line => line.freight.units)
        + (if is_placed { supplier.freight.units } else { 0 })
}

fn price_line(supplier: Supplier, part: Part, units: Int) -> Line {
  claim succeeds == can_deliver(supplier, part, units)
  claim if succeeds { result.units == units and is_priced(result, supplier, part) }
  claim if succeeds { result.goods.units == goods_of(supplier, part, units) }

  if units == 0 { return Line { units, goods: 0, freight: 0 } }
  quote = supplier.quotes.get(part.name) else fail Refusal.not_quoted(part.name)
  if units % quote.pack_size != 0 { fail Refusal.not_whole_packs(part.name) }
  if units > quote.capacity { fail Refusal.over_capacity(part.name) }
  if units < quote.minimum_units { fail Refusal.below_minimum_units(part.name) }

  packs = units / quote.pack_size
  Line { units, goods: quote.goods(units), freight: quote.freight_per_pack * packs }
}

// Prices an order for `units[p]` of each part.
pub fn price(supplier: Supplier, parts: [Part], units: [Int]) -> Order {
  require units.size == parts.size
  claim succeeds == would_take(supplier, parts, units)
  claim if succeeds { follows_bid(result, supplier, parts) }
  claim if succeeds {
    every p, line in result.lines { line.units == units[p] }
  }

  // The buyer is never paid to take an order, or charged by a supplier that gets none.
  claim if succeeds { bill(result) >= 0 }
  claim if succeeds and units.all(it => it == 0) { bill(result) == 0 }

  var lines = List<Line>()
  for p, part in parts { lines.push(price_line(supplier, part, units[p])) }

  goods = lines.sum(line => line.goods)
  prove every p, line in lines { line.goods.units == goods_of(supplier, parts[p], units[p]) }
  prove goods.units == range_list(0, parts.size).sum(p => goods_of(supplier, parts[p], units[p]))
  var freight = lines.sum(line => line.freight)
  if lines.any(line => line.units > 0) {
    if goods < supplier.minimum_order { fail Refusal.below_minimum_order }
    freight += supplier.freight
  }

  Order { lines, goods, discount: supplier.discount(goods), freight }
}
