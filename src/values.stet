// What one unit of a part counts for in a supplier's share of all the needs.
import ./amounts { Units }
import ./bids { Quote, Supplier }

// What one supplier offers of a part, at its list price in hundredths of a cent.
pub data Supply { price: Int = 0, units: Units = 0 }

pub spec fn can_be_bought(quote: Quote) -> Bool {
  quote.capacity / quote.pack_size * quote.pack_size >= max(1, quote.minimum_units)
}

// A quote that can't be bought from is the same as no quote, whatever its price.
pub fn supply(supplier: Supplier, part: Str) -> Supply {
  claim never panics
  claim match supplier.quotes.get(part) {
    some(quote) if can_be_bought(quote) => result.price == quote.price.units
      and result.units % quote.pack_size == 0
      and result.units <= quote.capacity < result.units + quote.pack_size
    else => result == Supply {}
  }

  quote = supplier.quotes.get(part) else return Supply {}
  units = quote.capacity - quote.capacity % quote.pack_size
  if units == 0 or units < quote.minimum_units { return Supply {} }
  Supply { price: quote.price.units, units }
}

spec fn offered_below(supplies: [Supply], price: Int) -> Int {
  supplies.sum(it => if it.price < price { Int(it.units) } else { 0 })
}

// Says that `value` is the lowest price at which half of the need is offered, or half of all that's
// offered if that's less.
pub spec fn is_value(value: Int, need: Int, supplies: [Supply]) -> Bool {
  if supplies.all(it => it.units == 0) { return value == 0 }
  wanted = min(need, supplies.sum(it => Int(it.units)))
  cheaper = offered_below(supplies, value)
  supplies.any(it => it.units > 0 and it.price == value)
    and 2 * offered_below(supplies, value + 1) >= wanted
    and (cheaper == 0 or 2 * cheaper < wanted)
}

pub fn unit_value(need: Units, supplies: [Supply]) -> Int {
  claim never panics
  claim is_value(result, need, supplies)

  cheapest_first = supplies.sorted_by(it => it.price)
  wanted = min(i128(need), supplies.sum(it => i128(it.units)))
  var offered: i128 = 0
  for at, next in cheapest_first {
    invariant offered == cheapest_first[..at].sum(it => Int(it.units))
    invariant offered == 0 or 2 * offered < wanted

    offered += next.units
    if offered > 0 and 2 * offered >= wanted { return next.price }
  }

  0
}
