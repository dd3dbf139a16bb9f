// What a supplier offers, and what it charges for a given amount.
import json { Json }
import ./amounts { Charge, Money, PackSize, Percent, Price, Units, share_rounded_down }

// An order of at least `from` units pays this price for all of them.
pub data PriceBreak { from: Units, price: Price }

// A supplier's offer for one part. Prices are for one unit, and quantities are in units.
pub data Quote {
  price: Price,
  capacity: Units,
  pack_size: PackSize = 1,
  minimum_units: Units = 0,
  breaks: List<PriceBreak> = [],
  freight_per_pack: Charge = 0,
  promised_share: Percent = 0,  // An existing contract promises this much of the part's need.
} where prices_only_fall(price, breaks), "a larger quantity can't have a higher price"

// Once the goods that a supplier is awarded cost at least `from`, it takes this much off them all.
pub data Discount { from: Charge, percent: Percent }

pub data Supplier {
  name: Text,
  quotes: Map<Text, Quote>,  // The keys are the names of parts.
  freight: Charge = 0,       // This is charged once, if the supplier is awarded anything.
  minimum_order: Charge = 0,
  discounts: List<Discount> = [],
  share_cap: Percent? = none,  // The most that it may supply of all the needs together.
} where discounts_only_grow(discounts), "a larger total can't have a smaller discount"

Quote is Json
Supplier is Json

// Pricing takes the best tier that's reached, in whatever order they're listed. So it would
// silently ignore a tier that made things worse, and these two refuse one.
fn prices_only_fall(list_price: Price, breaks: [PriceBreak]) -> Bool {
  breaks.all(a => a.price <= list_price and breaks.all(b => b.from < a.from or b.price <= a.price))
}

fn discounts_only_grow(discounts: [Discount]) -> Bool {
  discounts.all(a => discounts.all(b => b.from < a.from or b.percent >= a.percent))
}

pub fn Quote.unit_price(self, units: Int) -> Price {
  // A break counts only if it's reached, and no better one that's reached is missed.
  claim result == @price or any tier in @breaks { tier.from <= units and tier.price == result }
  claim result <= @price and every tier in @breaks {
    if tier.from <= units { result <= tier.price }
  }

  var lowest: Price = @price
  for tier in @breaks {
    if tier.from <= units and tier.price < lowest { lowest = tier.price }
  }

  lowest
}

// The cost of these units before any discount or freight, to the nearest cent.
pub fn Quote.goods(self, units: Int) -> Money {
  require units >= 0
  claim -50 < result.units * 100 - units * @unit_price(units).units <= 50

  Money.units((units * @unit_price(units).units + 50) / 100)
}

pub fn Supplier.discount_rate(self, goods: Money) -> Percent {
  // A discount counts only if it's reached, and no better one that's reached is missed.
  claim result == 0 or any tier in @discounts { tier.from <= goods and tier.percent == result }
  claim every tier in @discounts {
    if tier.from <= goods { result >= tier.percent }
  }

  var best: Percent = 0
  for tier in @discounts {
    if tier.from <= goods and tier.percent > best { best = tier.percent }
  }

  best
}

// What the supplier takes off these goods, rounded down to a cent.
pub fn Supplier.discount(self, goods: Money) -> Money {
  require goods >= 0
  claim result.units == goods.units * @discount_rate(goods).units / 10_000

  // The buyer never counts on money that she hasn't earned, or on being paid to take the goods.
  claim if @discounts.all(tier => goods < tier.from) { result == 0 }
  claim 0 <= result <= goods

  Money.units(share_rounded_down(goods.units, @discount_rate(goods)))
}
