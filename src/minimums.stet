// Lifts the suppliers in a draft to their minimum orders, however many parts that takes.
//
// Each supplier that's short gets a reward for every cent of its goods, which grows until it's no
// longer short. So the cheapest ways to add goods are taken first, and suppliers that compete for
// the same parts end up with those that do each of them the most good.
import random { Rng }
import ./amounts { Price, price_units_per_cent }
import ./awards { Gaps }
import ./drafts { Account, Draft, Offer }
import ./greedy { split_around }
import ./moves { Mover, buy_surplus, splits_tried }
import ./panels { Panel }

const last_reward = 10.0  // At 1, even surplus pays for itself.

// A move may widen a gap only in the last third of the steps. In the last twentieth it may do so
// for any gain, since a supplier that's still short at the end spoils the whole sketch.
const time_for_gaps = 1.0 / 3.0
const time_for_any_gap = 0.05

// Between those times, the gain that's asked for a unit falls tenfold for each thirtieth of the
// steps. That's over eight powers of ten, since one unit can be a tiny part of a minimum order.
const tenfold_falls = 30.0

// Contracts come before cover and sources, so a unit that one is short counts as this many others.
const owed_unit_weight = 1000.0

// Orders from the panel alone, and keeps the caps and the limits. It may leave a supplier short.
pub fn reach(
  edit draft: Draft,
  edit mover: Mover,
  panel: Panel,
  steps_per_offer: Size,
  most_steps: Size,
) {
  claim splits_tried() <= old mover.steps_left - mover.steps_left

  bound = draft.accounts.filter(account => account.lines > 0 and account.supplier.minimum_order > 0)
  if bound.any(account => cannot_reach_minimum(draft, account)) { return }

  steps = min(most_steps, steps_per_offer * bound.sum(account => account.offers.size))
  end = max(0, mover.steps_left - steps)
  var rewards = List.filled(draft.accounts.size, 0.0), s = 0
  while mover.steps_left > end {
    s = next_short(draft, s) else return
    (steps_before, gaps, cost) = (mover.steps_left, draft.gaps, net_cost(draft, rewards))
    take_turn(edit draft, edit mover, s, panel)

    gain = cost - net_cost(draft, rewards)
    time_left = F64(mover.steps_left - end) / F64(steps)
    stake = rewards[s] * F64(draft.accounts[s].supplier.minimum_order.units)
    if draft.keeps_caps_and_limits()
        and gain > 0.0
        and is_worth(draft.gaps.less(gaps), gain / stake, time_left) {
      draft.keep()
    } else {
      draft.undo()
    }

    rewards[s] += last_reward * F64(bound.size * (steps_before - mover.steps_left)) / F64(steps)
  }
}

// Says whether a move may be kept, given the gaps that it adds and its gain, which is a fraction of
// the whole minimum. `time_left` falls from 1 to 0 as the steps are used.
//
// Some units may have to go unbought, as when the last of them would reach a price break. That's a
// last resort, and the moves that gain the most for each unit should come first. So the gain that's
// asked for a unit starts at the whole minimum, and falls until any will do.
fn is_worth(added: Gaps, gain: F64, time_left: F64) -> Bool {
  if added <= Gaps {} { return true }
  if time_left > time_for_gaps { return false }
  if time_left < time_for_any_gap { return true }

  units = owed_unit_weight * F64(added.owed)
    + F64(max(0, added.uncovered) + max(0, added.missing_sources))
  gain > units * F64(10.0).pow(tenfold_falls * (time_left - time_for_gaps))
}

// True if even its whole capacity, or its whole cap, falls short of its minimum at list prices.
fn cannot_reach_minimum(draft: Draft, account: Account) -> Bool {
  var goods = 0.0, best_rate = 0.0
  for at in account.offers {
    offer = draft.offers[at]
    goods += F64(offer.most) * F64(offer.quote.price.units)
    best_rate = max(best_rate, per_value(draft, offer, offer.quote.price))
  }

  // These are all in a price's units. Rounding adds less than a cent to each line's goods.
  cent = F64(price_units_per_cent)
  rounding = cent * F64(account.offers.size)
  min(goods, best_rate * F64(account.max_value)) + rounding
    < cent * F64(account.supplier.minimum_order.units)
}

// Those that are short take turns.
fn next_short(draft: Draft, last: Int) -> Size? {
  for k in 1..=draft.accounts.size {
    s = (last + k) % draft.accounts.size
    if draft.accounts[s].is_below_minimum() { return s }
  }

  none
}

fn net_cost(draft: Draft, rewards: [F64]) -> F64 {
  var cost = 0.0
  for s, account in draft.accounts {
    cost += F64(account.bill.units) - rewards[s] * F64(account.goods.units)
  }

  cost
}

// Adds to supplier s's goods. If that leaves a capped supplier short, it gets to use the room that
// it has gained, since otherwise two such suppliers could never trade parts.
fn take_turn(edit draft: Draft, edit mover: Mover, s: Size, panel: Panel) {
  claim splits_tried() <= old mover.steps_left - mover.steps_left
  claim mover.steps_left < old mover.steps_left or mover.steps_left == 0

  values = draft.accounts.map(account => account.value)
  add_goods(edit draft, edit mover, s, panel)
  for other, value in values {
    account = draft.accounts[other]
    has_gained_room = account.supplier.share_cap is not none and account.value < value
    if other != s and has_gained_room and account.is_below_minimum() {
      add_goods(edit draft, edit mover, other, panel)
    }
  }
}

// Changes one of supplier s's lines, and cuts a few others if its cap has no room for that.
fn add_goods(edit draft: Draft, edit mover: Mover, s: Size, panel: Panel) {
  claim splits_tried() <= old mover.steps_left - mover.steps_left
  claim mover.steps_left < old mover.steps_left or mover.steps_left == 0

  if not mover.take_step() { return }
  at = offer_to_raise(draft, edit mover.rng, s)
  units = choose_units(draft, edit mover.rng, at)
  if mover.one_in(4) {
    buy_surplus(edit draft, at, units)
  } else {
    split_around(edit draft, at, units, panel)
  }

  for _ in 0..8 {
    if not draft.accounts[s].is_over_cap() { return }
    cut = line_to_cut(draft, edit mover.rng, s) else return
    if not mover.take_step() { return }
    kept = if mover.one_in(4) { 0 } else { draft.units_within_cap(draft.offers[cut]) }
    split_around(edit draft, cut, kept, panel)
  }
}

fn choose_units(draft: Draft, edit rng: Rng, at: Size) -> Int {
  offer = draft.offers[at]
  account = draft.accounts[offer.supplier]
  enough = offer.units_to_add_goods(account.supplier.minimum_order - account.goods)
  whole_need = max(offer.units, offer.at_least(draft.needs[offer.part].units))
  match rng.below(6) {
    0 => min(min(whole_need, enough), draft.units_within_cap(offer))
    1 => enough
    2 => dearest_order(offer, offer.most)
    3 => dearest_order(offer, whole_need)
    else => whole_need
  }
}

// The order of at most this many units whose goods cost the most. It may stop just short of a
// break.
fn dearest_order(offer: Offer, most: Int) -> Int {
  var best = most
  for tier in offer.quote.breaks {
    units = offer.at_most(min(most, tier.from - 1))
    if offer.quote.goods(units) > offer.quote.goods(best) { best = units }
  }

  best
}

// Under a cap, it favors the offers that give the most goods for the room that they take.
fn offer_to_raise(draft: Draft, edit rng: Rng, s: Size) -> Size {
  account = draft.accounts[s]
  count = if account.supplier.share_cap is none { 1 } else { rng.between(1, 8) }
  draw(account, edit rng, count).max_by(at => {
    offer = draft.offers[at]
    (offer.units < offer.most, per_value(draft, offer, offer.quote.price))
  }) else panic("at least one is drawn")
}

// It favors the lines that give the least goods for their room, and spares a bare contract.
fn line_to_cut(draft: Draft, edit rng: Rng, s: Size) -> Size? {
  draw(draft.accounts[s], edit rng, 32)
    .filter(at => draft.offers[at].units > draft.offers[at].at_least(draft.offers[at].promised))
    .min_by(at => {
      offer = draft.offers[at]
      per_value(draft, offer, offer.quote.unit_price(offer.units))
    })
}

fn draw(account: Account, edit rng: Rng, count: Size) -> List<Size> {
  List.filled_by(count, _ => account.offers[rng.below(account.offers.size)])
}

// The goods that this price gives for each bit of a cap.
fn per_value(draft: Draft, offer: Offer, price: Price) -> F64 {
  F64(price.units) / F64(draft.needs[offer.part].unit_value)
}
