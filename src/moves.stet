// Proposes random changes to a draft, and counts them against a budget of steps.
//
// A good award has most of its quantities at a threshold of some kind, so a move goes straight to
// one, and then repairs what that upsets elsewhere.
import random { Rng }
import ./amounts { Money }
import ./awards { Quantities }
import ./drafts { Draft, Offer }
import ./greedy

pub type Mover {
  pub rng: Rng,
  pub readonly steps_left: Size,  // A step tries one new split of one part among its suppliers.
  pub spares_breaks: Bool = false,  // If true, surplus stays where trimming it would cost more.
  goals: List<Money> = [],  // For each supplier, the discount threshold that this move defends.
  others: List<Size> = [],  // Scratch space for `split_again`.
}

// How a move treats a supplier whose goods have fallen short.
type Remedy =
  | shift_orders  // Give it what other suppliers had.
  | buy_surplus   // Give it more, and leave the others alone.
  | walk_away     // If it's below its minimum, give it nothing.

pub fn Mover.new(seed: u64, steps: Size) -> Mover {
  Mover { rng: random.new(seed), steps_left: steps }
}

// Returns false if the budget is used up.
pub fn Mover.take_step(edit self) -> Bool {
  claim result == (old @steps_left > 0) and @steps_left == old @steps_left - Int(result)

  if @steps_left == 0 { return false }
  @steps_left -= 1
  true
}

// How many new splits a call has tried so far. It counts the work, and not what a Mover records.
pub spec fn splits_tried() -> Int {
  Mover.split_again.calls.size
    + buy_surplus.calls.size
    + borrow_split.calls.size
    + greedy.honor_contracts.calls.size
    + greedy.split_cheaply.calls.size
}

pub fn Mover.one_in(edit self, n: Int) -> Bool { @rng.below(n) == 0 }

// Changes this offer, and perhaps others. The result may be worse or unlawful, so the caller has to
// keep it or undo it.
pub fn Mover.propose(edit self, edit draft: Draft, at: Size) {
  claim splits_tried() <= old @steps_left - @steps_left
  claim @steps_left < old @steps_left or @steps_left == 0

  if not @take_step() { return }
  units = @choose_units(draft, at)
  if units == draft.offers[at].units { return }

  defends_discounts = @one_in(2)
  @goals.clear()
  for account in draft.accounts {
    @goals.push(if defends_discounts { account.threshold_reached() } else { 0 })
  }

  @split_again(edit draft, at, units)
  if @one_in(2) { draft.trim(at, @spares_breaks) }
  @repair(edit draft)
}

// Splits one part as another award does. The caller has to keep that or undo it.
pub fn borrow_split(edit draft: Draft, part: Size, other: Quantities) {
  draft.copy_part(part, other)
}

fn Mover.choose_units(edit self, draft: Draft, at: Size) -> Int {
  offer = draft.offers[at]
  need = draft.needs[offer.part]
  account = draft.accounts[offer.supplier]
  match @rng.below(12) {
    0 => 0
    1 => offer.at_least(offer.promised)
    2 => offer.at_least(if need.sources_wanted > 0 { need.source_units } else { 1 })
    3 => offer.at_least(need.units)
    4 => min(offer.at_least(need.units), draft.units_within_cap(offer))
    5 => offer.at_least(offer.units + @few() * offer.quote.pack_size)
    6 => offer.at_most(offer.units - @few() * offer.quote.pack_size)
    7 => offer.at_least(@rng.between(0, min(need.units, offer.most)))
    8 => {
      tier = @rng.choice(offer.quote.breaks) else return offer.at_most(need.units)
      offer.at_least(tier.from)
    }
    9 => {
      threshold = @rng.choice(account.supplier.discounts)?.from else account.supplier.minimum_order
      offer.units_to_add_goods(threshold - account.goods)
    }
    else => {
      // Take over another supplier's order, along with any shortage or less any surplus.
      other = draft.offers[need.offers[@rng.below(need.offers.size)]]
      offer.at_least(offer.units + other.units + need.shortage())
    }
  }
}

// From 1 to 8, and more often small.
fn Mover.few(edit self) -> Int { @rng.between(1, @rng.between(1, 8)) }

// Sets one offer, and has the part's other offers make up the difference, in a random order.
fn Mover.split_again(edit self, edit draft: Draft, at: Size, units: Int) {
  draft.set(at, units)
  part = draft.offers[at].part
  @others.clear()
  for other in draft.needs[part].offers {
    if other != at and draft.has_room_for(other) { @others.push(other) }
  }

  @rng.shuffle(edit @others)
  if @one_in(2) { @others.sort_by(other => draft.offers[other].units == 0) }

  // Those that the part's limit on suppliers has no room for get nothing.
  room = draft.needs[part].max_lines - Int(units > 0)
  while @others.size > room and @others.pop() is some(other) { draft.set(other, 0) }

  // Passing a cap or opening an account below its minimum can pay, but only if it's then repaired.
  is_careful = @one_in(2)
  for other in @others {
    shortage = draft.needs[part].shortage()
    if shortage <= 0 { break }
    wanted = draft.offers[other].at_least(draft.offers[other].units + shortage)
    draft.set(other, if is_careful { units_without_repair(draft, other, wanted) } else { wanted })
  }

  for other in reverse @others { draft.trim(other, @spares_breaks) }
}

// How far toward `wanted` an offer can rise with its supplier's totals in bounds.
fn units_without_repair(draft: Draft, at: Size, wanted: Int) -> Int {
  offer = draft.offers[at]
  account = draft.accounts[offer.supplier]
  units = min(wanted, max(offer.units, draft.units_within_cap(offer)))
  if account.lines == 0 and offer.quote.goods(units) < account.supplier.minimum_order { return 0 }
  units
}

fn Mover.repair(edit self, edit draft: Draft) {
  claim splits_tried() <= old @steps_left - @steps_left

  remedy: Remedy = match @rng.below(6) {
    0 => :buy_surplus
    1 | 2 => :walk_away
    else => :shift_orders
  }

  // Opening or closing an account can take a step for each part, but is seldom what's needed.
  tries = if @one_in(16) { 3 + 2 * draft.needs.size } else { 3 }
  for _ in 0..tries {
    (at, units) = @choose_repair(draft, remedy) else return
    if not @take_step() { return }
    if remedy == :buy_surplus and units > draft.offers[at].units {
      buy_surplus(edit draft, at, units)
    } else {
      @split_again(edit draft, at, units)
    }
  }
}

pub fn buy_surplus(edit draft: Draft, at: Size, units: Int) { draft.set(at, units) }

// Finds a supplier whose totals are wrong, and returns an offer with the units that would help.
fn Mover.choose_repair(edit self, draft: Draft, remedy: Remedy) -> (Size, Int)? {
  for s, account in draft.accounts {
    if account.is_over_cap() {
      at = try @find_offer(draft, s, offer => offer.units > 0)
      return (at, draft.units_within_cap(draft.offers[at]))
    }

    if account.is_below_minimum() and remedy == :walk_away {
      return (try @find_offer(draft, s, offer => offer.units > 0), 0)
    }

    goal = max(@goals[s], if account.lines > 0 { account.supplier.minimum_order } else { 0 })
    if account.goods < goal {
      at = try @find_offer(draft, s, offer => offer.units < offer.most)
      offer = draft.offers[at]
      units = offer.units_to_add_goods(goal - account.goods)
      whole_need = offer.at_least(draft.needs[offer.part].units)
      stops_at_need = remedy != :buy_surplus and offer.units < whole_need
      return (at, if stops_at_need { min(units, whole_need) } else { units })
    }
  }

  none
}

fn Mover.find_offer(edit self, draft: Draft, supplier: Size, fits: fn(Offer) -> Bool) -> Size? {
  offers = draft.accounts[supplier].offers
  start = @rng.below(offers.size)
  for k in 0..offers.size {
    at = offers[(start + k) % offers.size]
    if fits(draft.offers[at]) { return at }
  }

  none
}
