// Proposes changes to a draft. A good award has most of its quantities at a threshold of some kind,
// so a move goes straight to one, and then repairs what that upsets elsewhere.
import random { Rng }
import ./amounts { Money }
import ./awards { Quantities }
import ./drafts { Draft, Offer }

pub type Mover {
  pub rng: Rng,
  pub readonly steps_left: Size,  // A step tries one new split of one part among its suppliers.
  pub spares_breaks: Bool = false,  // If true, surplus stays where trimming it would cost more.
  goals: List<Money> = [],  // For each supplier, the discount threshold that this move defends.
  others: List<Size> = [],  // Scratch space for `split_again`.
}

// How a move treats a supplier whose goods have fallen short.
type Remedy =
  | shift_orders  // Give it what other suppliers had.
  | buy_surplus   // Give it more, and leave the others alone.
  | walk_away     // If it's below its minimum, give it nothing.

pub fn Mover.new(seed: u64, steps: Size) -> Mover {
  Mover { rng: random.new(seed), steps_left: steps }
}

// Returns false if the budget is used up.
pub fn Mover.take_step(edit self) -> Bool {
  claim result == (old @steps_left > 0) and @steps_left == old @steps_left - Int(result)

  if @steps_left == 0 { return false }
  @steps_left -= 1
  true
}

// How many new splits a call has tried so far. It counts the work, and not what a Mover records.
pub spec fn splits_tried() -> Int {
  Mover.split_again.calls.size
    + buy_surplus.calls.size
    + borrow_split.calls.size
    + honor_contracts.calls.size
    + split_cheaply.calls.size
}

pub fn Mover.one_in(edit self, n: Int) -> Bool { @rng.below(n) == 0 }

// Changes this offer, and perhaps others. The result may be worse or unlawful, so the caller has to
// keep it or undo it.
pub fn Mover.propose(edit self, edit draft: Draft, at: Size) {
  claim splits_tried() <= old @steps_left - @steps_left
  claim @steps_left < old @steps_left or @steps_left == 0

  if not @take_step() { return }
  units = @choose_units(draft, at)
  if units == draft.offers[at].units { return }

  defends_discounts = @one_in(2)
  @goals.clear()
  for account in draft.accounts {
    @goals.push(if defends_discounts { account.threshold_reached() } else { 0 })
  }

  @split_again(edit draft, at, units)
  if @one_in(2) { trim(edit draft, at, @spares_breaks) }
  @repair(edit draft)
}

// Splits one part as another award does. The caller has to keep that or undo it.
pub fn borrow_split(edit draft: Draft, part: Size, other: Quantities) {
  draft.copy_part(part, other)
}

// Orders what's promised of a part to these suppliers, as far as the caps and its limit allow.
pub fn honor_contracts(edit draft: Draft, part: Size, is_member: [Bool]) {
  for at in draft.needs[part].offers.sorted_by(at => -draft.offers[at].promised) {
    offer = draft.offers[at]
    if is_member[offer.supplier] { draft.set(at, lawful_rise(draft, offer, offer.promised)) }
  }
}

// Adds to a part's orders from these suppliers, the cheapest first, until it's covered and has its
// sources. It keeps the caps and the part's limit, and ignores minimum orders and discounts.
pub fn split_cheaply(edit draft: Draft, part: Size, is_member: [Bool], except: Size? = none) {
  members =
    draft.needs[part].offers.filter(at => is_member[draft.offers[at].supplier] and at != except)
  for _ in 0..members.size {
    need = draft.needs[part]
    if need.shortage() <= 0 { break }

    // Under a limit, a smaller line would leave too much for the others.
    enough = need.shortage().ceil_div(max(1, need.max_lines - need.lines))
    (at, units) = cheapest_rise(
      draft,
      members,
      offer => (offer.units + enough, offer.units + need.shortage()),
    ) else break
    draft.set(at, units)
  }

  source_units = draft.needs[part].source_units
  for _ in draft.needs[part].sources..draft.needs[part].sources_wanted {
    (at, units) = cheapest_rise(draft, members, _ => (source_units, source_units)) else break
    if units >= source_units { draft.set(at, units) }
  }

  for at in members { trim(edit draft, at, true) }
}

// Sets one offer, and has the cheapest of these suppliers make up the difference. That's one split.
pub fn split_around(edit draft: Draft, at: Size, units: Int, is_member: [Bool]) {
  draft.set(at, units)
  part = draft.offers[at].part
  for k in 0..draft.needs[part].offers.size {
    other = draft.needs[part].offers[k]
    is_in_the_way = draft.needs[part].lines > draft.needs[part].max_lines
    if is_in_the_way and other != at and draft.offers[other].promised == 0 { draft.set(other, 0) }
  }

  split_cheaply(edit draft, part, is_member, at)
}

// `goals` gives the units that would do for an offer, and the most that are of any use. Returns the
// offer that comes nearest to the first, and then costs least for each useful unit, with its units.
fn cheapest_rise(draft: Draft, offers: [Size], goals: fn(Offer) -> (Int, Int)) -> (Size, Int)? {
  var best: (Size, Int)? = none, best_key = (Int.max_value(), 0.0)
  for at in offers {
    offer = draft.offers[at]
    (enough, wanted) = goals(offer)
    units = lawful_rise(draft, offer, wanted)
    useful = min(units, wanted) - offer.units
    if useful <= 0 { continue }
    added = offer.quote.goods(units)
      - offer.goods
      + offer.quote.freight_per_pack * ((units - offer.units) / offer.quote.pack_size)
    key = (max(0, enough - units), F64(added.units) / F64(useful))
    if key < best_key { (best, best_key) = ((at, units), key) }
  }

  best
}

// How far toward `wanted` an offer can rise, within its supplier's cap and its part's limit.
fn lawful_rise(draft: Draft, offer: Offer, wanted: Int) -> Int {
  need = draft.needs[offer.part]
  if offer.units == 0 and need.lines >= need.max_lines { return 0 }
  max(offer.units, min(offer.at_least(wanted), units_within_cap(draft, offer)))
}

fn Mover.choose_units(edit self, draft: Draft, at: Size) -> Int {
  offer = draft.offers[at]
  need = draft.needs[offer.part]
  account = draft.accounts[offer.supplier]
  match @rng.below(12) {
    0 => 0
    1 => offer.at_least(offer.promised)
    2 => offer.at_least(if need.sources_wanted > 0 { need.source_units } else { 1 })
    3 => offer.at_least(need.units)
    4 => min(offer.at_least(need.units), units_within_cap(draft, offer))
    5 => offer.at_least(offer.units + @few() * offer.quote.pack_size)
    6 => offer.at_most(offer.units - @few() * offer.quote.pack_size)
    7 => offer.at_least(@rng.between(0, min(need.units, offer.most)))
    8 => {
      tier = @rng.choice(offer.quote.breaks) else return offer.at_most(need.units)
      offer.at_least(tier.from)
    }
    9 => {
      threshold = @rng.choice(account.supplier.discounts)?.from else account.supplier.minimum_order
      units_to_add_goods(offer, threshold - account.goods)
    }
    else => {
      // Take over another supplier's order, along with any shortage or less any surplus.
      other = draft.offers[need.offers[@rng.below(need.offers.size)]]
      offer.at_least(offer.units + other.units + need.shortage())
    }
  }
}

// From 1 to 8, and more often small.
fn Mover.few(edit self) -> Int { @rng.between(1, @rng.between(1, 8)) }

// The smallest order that would add about this much to the supplier's goods, or take it off.
pub fn units_to_add_goods(offer: Offer, goods: Money) -> Int {
  price = offer.quote.unit_price(offer.units)
  offer.at_least(offer.units + (goods.units * 100).ceil_div(price.units))
}

// The largest order that the supplier's cap has room for.
pub fn units_within_cap(draft: Draft, offer: Offer) -> Int {
  account = draft.accounts[offer.supplier]
  room = (account.max_value - account.value).floor_div(draft.needs[offer.part].unit_value)
  offer.at_most(offer.units + min(room, offer.most))
}

// Sets one offer, and has the part's other offers make up the difference, in a random order.
fn Mover.split_again(edit self, edit draft: Draft, at: Size, units: Int) {
  draft.set(at, units)
  part = draft.offers[at].part
  @others.clear()
  for other in draft.needs[part].offers {
    if other != at and draft.has_room_for(other) { @others.push(other) }
  }

  @rng.shuffle(edit @others)
  if @one_in(2) { @others.sort_by(other => draft.offers[other].units == 0) }

  // Those that the part's limit on suppliers has no room for get nothing.
  room = draft.needs[part].max_lines - Int(units > 0)
  while @others.size > room and @others.pop() is some(other) { draft.set(other, 0) }

  // Passing a cap or opening an account below its minimum can pay, but only if it's then repaired.
  is_careful = @one_in(2)
  for other in @others {
    shortage = draft.needs[part].shortage()
    if shortage <= 0 { break }
    wanted = draft.offers[other].at_least(draft.offers[other].units + shortage)
    draft.set(other, if is_careful { units_without_repair(draft, other, wanted) } else { wanted })
  }

  for other in reverse @others { trim(edit draft, other, @spares_breaks) }
}

// How far toward `wanted` an offer can rise with its supplier's totals in bounds.
fn units_without_repair(draft: Draft, at: Size, wanted: Int) -> Int {
  offer = draft.offers[at]
  account = draft.accounts[offer.supplier]
  units = min(wanted, max(offer.units, units_within_cap(draft, offer)))
  if account.lines == 0 and offer.quote.goods(units) < account.supplier.minimum_order { return 0 }
  units
}

// Takes as much of the part's surplus off this offer as its contract and a second source allow.
fn trim(edit draft: Draft, at: Size, spares_breaks: Bool) {
  offer = draft.offers[at]
  need = draft.needs[offer.part]
  if offer.units == 0 or need.shortage() >= 0 { return }

  var kept = max(offer.promised, offer.units + need.shortage())
  if offer.units >= need.source_units and need.sources <= need.sources_wanted {
    kept = max(kept, need.source_units)
  }

  units = min(offer.units, offer.at_least(kept))
  if spares_breaks and offer.quote.goods(units) > offer.goods { return }
  draft.set(at, units)
}

fn Mover.repair(edit self, edit draft: Draft) {
  claim splits_tried() <= old @steps_left - @steps_left

  remedy: Remedy = match @rng.below(6) {
    0 => :buy_surplus
    1 | 2 => :walk_away
    else => :shift_orders
  }

  // Opening or closing an account can take a step for each part, but is seldom what's needed.
  tries = if @one_in(16) { 3 + 2 * draft.needs.size } else { 3 }
  for _ in 0..tries {
    (at, units) = @choose_repair(draft, remedy) else return
    if not @take_step() { return }
    if remedy == :buy_surplus and units > draft.offers[at].units {
      buy_surplus(edit draft, at, units)
    } else {
      @split_again(edit draft, at, units)
    }
  }
}

pub fn buy_surplus(edit draft: Draft, at: Size, units: Int) { draft.set(at, units) }

// Finds a supplier whose totals are wrong, and returns an offer with the units that would help.
fn Mover.choose_repair(edit self, draft: Draft, remedy: Remedy) -> (Size, Int)? {
  for s, account in draft.accounts {
    if account.is_over_cap() {
      at = try @find_offer(draft, s, offer => offer.units > 0)
      return (at, units_within_cap(draft, draft.offers[at]))
    }

    if account.is_below_minimum() and remedy == :walk_away {
      return (try @find_offer(draft, s, offer => offer.units > 0), 0)
    }

    goal = max(@goals[s], if account.lines > 0 { account.supplier.minimum_order } else { 0 })
    if account.goods < goal {
      at = try @find_offer(draft, s, offer => offer.units < offer.most)
      offer = draft.offers[at]
      units = units_to_add_goods(offer, goal - account.goods)
      whole_need = offer.at_least(draft.needs[offer.part].units)
      stops_at_need = remedy != :buy_surplus and offer.units < whole_need
      return (at, if stops_at_need { min(units, whole_need) } else { units })
    }
  }

  none
}

fn Mover.find_offer(edit self, draft: Draft, supplier: Size, fits: fn(Offer) -> Bool) -> Size? {
  offers = draft.accounts[supplier].offers
  start = @rng.below(offers.size)
  for k in 0..offers.size {
    at = offers[(start + k) % offers.size]
    if fits(draft.offers[at]) { return at }
  }

  none
}
