// The search's working copy of an award. It keeps running totals, so that changing one quantity or
// undoing a change takes the same short time however large the tender is.
//
// Nothing here is trusted: `awards.check` judges what the search ends up with.
import ./amounts { Money, price_units_per_cent, share_rounded_down }
import ./awards { Gaps, Quantities, Rank, smallest_line }
import ./bids { Quote, Supplier }
import ./coverage { promised_units, source_units, sources_wanted }
import ./panels { Panel }
import ./tenders { Tender }
import ./values

// A quote that can be used, with how much of it the draft orders.
pub data Offer {
  supplier: Size,
  part: Size,
  quote: Quote,
  least: Int,  // An order is either 0, or whole packs from `least` to `most` units.
  most: Int,
  promised: Int,
  units: Int = 0,
  goods: Money = 0,
  freight: Money = 0,
}

// The smallest order of at least this many units, or else the largest that's allowed.
pub fn Offer.at_least(self, units: Int) -> Int {
  if units <= 0 { 0 } else { units.round_up(@quote.pack_size).clamp(@least, @most) }
}

// The largest order of at most this many units.
pub fn Offer.at_most(self, units: Int) -> Int {
  if units < @least { 0 } else { min(units - units % @quote.pack_size, @most) }
}

// The smallest order that would add about this much to the supplier's goods, or take it off.
pub fn Offer.units_to_add_goods(self, goods: Money) -> Int {
  price = @quote.unit_price(@units)
  @at_least(@units + (goods.units * price_units_per_cent).ceil_div(price.units))
}

// The totals for one part.
pub data Need {
  units: Int,
  unit_value: Int,
  lowest_price: Int = Int.max_value(),  // It's of the quotes that can be bought from.
  source_units: Int,
  sources_wanted: Int,
  max_lines: Int,
  offers: List<Size> = [],
  lines: Int = 0,
  bought: Int = 0,
  sources: Int = 0,
}

// It's negative if there's a surplus.
pub fn Need.shortage(self) -> Int { @units - @bought }

// The totals for one supplier.
pub data Account {
  supplier: Supplier,
  max_value: Int,
  offers: List<Size> = [],
  lines: Int = 0,
  goods: Money = 0,
  line_freight: Money = 0,
  value: Int = 0,
  bill: Money = 0,
}

pub fn Account.is_over_cap(self) -> Bool { @value > @max_value }

// How much it uses of the last twentieth of its cap. Room below that isn't scarce.
pub fn Account.scarce_value(self) -> Int { max(0, @value - (@max_value - @max_value / 20)) }

pub fn Account.is_below_minimum(self) -> Bool { @lines > 0 and @goods < @supplier.minimum_order }

// The highest discount threshold that the goods reach, or 0.
pub fn Account.threshold_reached(self) -> Money {
  var reached: Money = 0
  for tier in @supplier.discounts {
    if reached < tier.from <= @goods { reached = tier.from }
  }

  reached
}

pub type Draft {
  pub readonly offers: List<Offer>,
  pub readonly needs: List<Need>,
  pub readonly accounts: List<Account>,
  pub readonly gaps: Gaps,
  spare_accounts: Int,          // How many more suppliers the limit in all has room for.
  excess_lines: Int = 0,        // How far the parts are over their limits on suppliers.
  undo_log: List<(Size, Int)>,  // Each offer that has changed, with the units that it had.
}

// Returns a draft that orders nothing. Given a panel, it has offers from those suppliers alone.
pub fn Draft.new(tender: Tender, panel: Panel? = none) -> Draft {
  all_needs = tender.value_of_needs()
  var accounts = tender.suppliers.map(supplier => Account {
    supplier,
    max_value: if supplier.share_cap is some(cap) {
      share_rounded_down(all_needs, cap)
    } else {
      Int.max_value()
    },
  })

  var offers = List<Offer>(), needs = List<Need>(), gaps = Gaps {}
  for p, part in tender.parts {
    var need = Need {
      units: part.need,
      unit_value: tender.unit_value(part),
      source_units: source_units(tender, part),
      sources_wanted: sources_wanted(part),
      max_lines: tender.part_limits[p] else Int.max_value(),
    }

    smallest = max(1, smallest_line(tender, part))
    gaps.uncovered += need.units
    gaps.missing_sources += need.sources_wanted
    for s, supplier in tender.suppliers {
      quote = supplier.quotes.get(part.name) else continue
      promised = promised_units(supplier, part)
      gaps.owed += promised
      if values.supply(supplier, part.name).units == 0 { continue }

      need.lowest_price = min(need.lowest_price, quote.price.units)
      var most: Int = min(quote.capacity, accounts[s].max_value / need.unit_value)
      if part.share_cap is some(cap) { most = min(most, share_rounded_down(part.need, cap)) }
      most -= most % quote.pack_size
      least = max(smallest, Int(quote.minimum_units)).round_up(quote.pack_size)
      if least > most or (panel is some(chosen) and not chosen.has(s)) { continue }

      need.offers.push(offers.size)
      accounts[s].offers.push(offers.size)
      offers.push(Offer { supplier: s, part: p, quote, least, most, promised })
    }

    needs.push(need)
  }

  spare_accounts = tender.limits.max_suppliers else Int.max_value()
  Draft { offers, needs, accounts, gaps, spare_accounts, undo_log: [] }
}

// Orders this many units from an offer. They have to come from its `at_least` or `at_most`.
pub fn Draft.set(edit self, at: Size, units: Int) {
  if @offers[at].units == units { return }
  @undo_log.push((at, @offers[at].units))
  @update_totals(at, units)
}

// Accepts the changes so far, so that `undo` won't go back past them.
pub fn Draft.keep(edit self) { @undo_log.clear() }

pub fn Draft.undo(edit self) {
  while @undo_log.pop() is some((at, units)) { @update_totals(at, units) }
}

fn Draft.update_totals(edit self, at: Size, units: Int) {
  edit offer = @offers[at]
  edit need = @needs[offer.part]
  edit account = @accounts[offer.supplier]

  bought = need.bought + units - offer.units
  sources = need.sources + Int(units >= need.source_units) - Int(offer.units >= need.source_units)
  @gaps.owed += max(0, offer.promised - units) - max(0, offer.promised - offer.units)
  @gaps.uncovered += max(0, need.units - bought) - max(0, need.units - need.bought)
  @gaps.missing_sources += max(0, need.sources_wanted - sources)
    - max(0, need.sources_wanted - need.sources)
  need.bought = bought
  need.sources = sources

  new_lines = Int(units > 0) - Int(offer.units > 0)
  if new_lines != 0 {
    @excess_lines += max(need.lines + new_lines, need.max_lines) - max(need.lines, need.max_lines)
    @spare_accounts -= Int(account.lines + new_lines > 0) - Int(account.lines > 0)
    need.lines += new_lines
    account.lines += new_lines
  }

  goods = offer.quote.goods(units)
  freight = offer.quote.freight_per_pack * (units / offer.quote.pack_size)
  account.goods += goods - offer.goods
  account.line_freight += freight - offer.freight
  account.value += (units - offer.units) * need.unit_value
  account.bill = account.goods - account.supplier.discount(account.goods) + account.line_freight
  if account.lines > 0 { account.bill += account.supplier.freight }

  offer.units = units
  offer.goods = goods
  offer.freight = freight
}

// Takes as much of the part's surplus off this offer as its contract and a second source allow.
pub fn Draft.trim(edit self, at: Size, spares_breaks: Bool) {
  offer = @offers[at]
  need = @needs[offer.part]
  if offer.units == 0 or need.shortage() >= 0 { return }

  var kept = max(offer.promised, offer.units + need.shortage())
  if offer.units >= need.source_units and need.sources <= need.sources_wanted {
    kept = max(kept, need.source_units)
  }

  units = min(offer.units, offer.at_least(kept))
  if spares_breaks and offer.quote.goods(units) > offer.goods { return }
  @set(at, units)
}

// The largest order that the supplier's cap has room for.
pub fn Draft.units_within_cap(self, offer: Offer) -> Int {
  account = @accounts[offer.supplier]
  room = (account.max_value - account.value).floor_div(@needs[offer.part].unit_value)
  offer.at_most(offer.units + min(room, offer.most))
}

// False if the offer's supplier has no order, and the limit in all leaves no room for it.
pub fn Draft.has_room_for(self, at: Size) -> Bool {
  @spare_accounts > 0 or @accounts[@offers[at].supplier].lines > 0
}

// An offer always stays within its own bounds, but the totals can be out of theirs for a while.
pub fn Draft.is_lawful(self) -> Bool {
  @keeps_caps_and_limits() and not @accounts.any(account => account.is_below_minimum())
}

// True if it's lawful, apart from any minimum orders.
pub fn Draft.keeps_caps_and_limits(self) -> Bool {
  @spare_accounts >= 0
    and @excess_lines == 0
    and not @accounts.any(account => account.is_over_cap())
}

// The most units that each bit of extra room in a supplier's cap could cover. It's 0 if no cap is
// in the way of a need.
pub fn Draft.cover_rate(self) -> F64 {
  var best = 0.0
  for offer in @offers {
    need = @needs[offer.part]
    account = @accounts[offer.supplier]
    if offer.units == 0 and need.lines >= need.max_lines { continue }
    added = offer.at_least(offer.units + 1) - offer.units
    if added > 0 and added * need.unit_value > account.max_value - account.value {
      best = max(best, F64(min(added, need.shortage())) / F64(added * need.unit_value))
    }
  }

  best
}

pub fn Draft.rank(self) -> Rank {
  Rank { gaps: @gaps, cost: @accounts.sum(account => account.bill) }
}

// It leaves out contracts that have no offer, since nothing can narrow those.
pub fn Draft.gaps_of(self, part: Size) -> Gaps {
  need = @needs[part]
  Gaps {
    owed: need.offers.sum(at => max(0, @offers[at].promised - @offers[at].units)),
    uncovered: max(0, need.shortage()),
    missing_sources: max(0, need.sources_wanted - need.sources),
  }
}

pub fn Draft.quantities(self) -> Quantities {
  var units = List.filled(@accounts.size, List.filled(@needs.size, 0))
  for offer in @offers { units[offer.supplier][offer.part] = offer.units }
  units
}

// Orders what these quantities do of one part, as nearly as each offer's bounds allow.
pub fn Draft.copy_part(edit self, part: Size, units: Quantities) {
  for k in 0..@needs[part].offers.size {
    at = @needs[part].offers[k]
    @set(at, @offers[at].at_most(units[@offers[at].supplier][part]))
  }
}

pub fn Draft.copy_all(edit self, units: Quantities) {
  for part in 0..@needs.size { @copy_part(part, units) }
}

pub fn Draft.clear_account(edit self, supplier: Size) {
  for k in 0..@accounts[supplier].offers.size { @set(@accounts[supplier].offers[k], 0) }
}
