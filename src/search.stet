// Looks for a cheap award by simulated annealing, in many short rounds.
//
// What an award costs depends most on its shape: which suppliers it uses, and which discount each
// of them reaches. Small moves seldom change that. So each round steers toward a new shape, and a
// shortlist keeps the best award of several shapes, to give a rough one time to overtake the
// leader.
import ./amounts { Money, price_units_per_cent }
import ./awards { Award, Quantities, Rank }
import ./drafts { Account, Draft }
import ./moves { Mover, borrow_split, splits_tried }
import ./panels { Panel }
import ./tenders { Policy, Tender }

pub data Found {
  award: Award,
  steps_used: Size,
  // Awards for other choices of suppliers. They needn't be lawful.
  runners_up: List<Quantities> = [],
}

// What a search begins with.
pub type Start =
  | sketch(Quantities?)       // Nothing has been searched yet, and there may be a rough award.
  | awards(List<Quantities>)  // Earlier searches found these. They needn't be lawful.

pub fn Start.quantities(take self) -> List<Quantities> {
  match take self {
    :sketch(some(units)) => [units]
    :sketch(none) => []
    :awards(found) => found
  }
}

const shortlist_size = 24
const max_descents = 64  // Each one loads the whole award, which takes time but no steps.

// For each supplier, the highest threshold that its goods reach, or none if it gets nothing.
type Shape = List<Money?>

data Candidate { shape: Shape, rank: Rank, units: Quantities }

// What a round wants of one supplier.
type Aim = none_in_particular | avoid | reach(goods: Money, fraction_paid: F64)

type Search {
  draft: Draft,  // It's lawful between moves.
  mover: Mover,
  budget: Size,
  panel: Panel?,  // If there is one, it orders from these suppliers alone.
  aims: List<Aim>,
  focus: List<Size>,                // The offers that a move may start from.
  pull: F64 = 0.0,                  // What each cent that's short of an aim is counted as.
  shortlist: List<Candidate> = [],  // The best comes first.
}

// Returns the best award that it finds, which is no worse than any lawful one in `starts`. Those
// that aren't lawful can still lend their split of a part. Given a panel, it orders from those
// suppliers alone, as if that were another rule.
pub fn find(
  tender: Tender,
  starts: [Quantities],
  steps: Size,
  seed: u64,
  panel: Panel? = none,
) -> Found {
  claim awards.is_lawful(tender, result.award) and awards.states_every_gap(tender, result.award)
  claim splits_tried() <= result.steps_used <= steps
  claim terminates

  // Apart from those splits, a draft changes only when a whole award is loaded or an account is
  // cleared.
  claim never uses Draft.set except [
    Mover.split_again,
    Draft.trim,
    moves.buy_surplus,
    Draft.copy_part,
    Draft.clear_account,
  ]
  claim never uses Draft.copy_part except [borrow_split, Draft.copy_all]

  var search = Search.new(tender, steps, seed, panel)
  units = search.run(starts)
  search.finish(tender, units)
}

// Only picks the best lawful award of these, or the empty one if that's better, and takes no steps.
// A line that its quote or a cap doesn't allow is first cut down until it fits.
pub fn best_of(tender: Tender, found: [Quantities]) -> Award {
  claim awards.is_lawful(tender, result) and awards.states_every_gap(tender, result)
  claim if succeeds { splits_tried() == 0 }

  find(tender, found, steps: 0, seed: 0).award
}

// Looks near `start` for an award that's better than `rival`, and returns the better one. Both have
// to be lawful. It moves only the offers that the lifted policies held back, and whatever that
// upsets, so one part's policy needs few steps however large the tender is.
pub fn adjust(
  tender: Tender,
  lifted: [Policy],
  start: Quantities,
  rival: Quantities,
  steps: Size,
  seed: u64,
) -> Found {
  claim splits_tried() <= result.steps_used <= steps
  claim terminates

  // As in `find`, no other change to a draft escapes the count.
  claim never uses Draft.set except [
    Mover.split_again,
    Draft.trim,
    moves.buy_surplus,
    Draft.copy_part,
    Draft.clear_account,
  ]
  claim never uses Draft.copy_part except [borrow_split, Draft.copy_all]

  var search = Search.new(tender, steps, seed)
  search.focus_on(lifted)
  search.mover.spares_breaks = true  // A descent can't lose a price break and win it back later.
  units = search.descend(start, rival)
  search.finish(tender, units)
}

fn Search.new(tender: Tender, steps: Size, seed: u64, panel: Panel? = none) -> Search {
  draft = Draft.new(tender, panel)
  Search {
    focus: List.filled_by(draft.offers.size, at => at),
    draft,
    mover: Mover.new(seed, steps),
    budget: steps,
    panel,
    aims: List.filled(tender.suppliers.size, Aim.none_in_particular),
  }
}

fn Search.finish(self, tender: Tender, units: Quantities) -> Found {
  award = awards.check(tender, units) catch breach {
    panic("the search keeps only lawful drafts, but this one has {breach}")
  }

  Found { award, steps_used: @budget - @mover.steps_left }
}

fn Search.focus_on(edit self, lifted: [Policy]) {
  [policy] = lifted else return
  if policy.part() is some(p) { @focus = @draft.needs[p].offers }
  if policy is :supplier_cap(s) { @focus = @draft.accounts[s].offers }
}

// A descent takes the first saving that it meets, which can shut out a larger one. So this makes
// several from the same start.
fn Search.descend(edit self, start: Quantities, rival: Quantities) -> Quantities {
  claim splits_tried() <= old @mover.steps_left - @mover.steps_left

  if @focus.is_empty() { return rival }

  steps = max(20 * @focus.size, @budget.ceil_div(max_descents))
  @draft.copy_all(rival)
  var best = copy rival, best_rank = @draft.rank()
  while @mover.steps_left > 0 {
    @draft.copy_all(start)
    @draft.keep()
    @anneal(steps, 0.0)
    if @draft.rank() < best_rank { (best, best_rank) = (@draft.quantities(), @draft.rank()) }
  }

  best
}

fn Search.run(edit self, starts: [Quantities]) -> Quantities {
  claim splits_tried() <= old @mover.steps_left - @mover.steps_left

  if @draft.offers.is_empty() { return @draft.quantities() }

  for start in starts { @merge(start) }
  @anneal(@round_steps(), 0.0)
  @add_to_shortlist()
  while @mover.steps_left > 0 { @run_round() }
  @shortlist[0].units
}

// Early rounds are short, to try many shapes. Later ones are longer, to polish the best.
fn Search.round_steps(self) -> Size {
  used = @budget - @mover.steps_left
  min((used / 128).clamp(8 * @draft.offers.size, 100 * @draft.offers.size), @mover.steps_left)
}

fn Search.run_round(edit self) {
  claim splits_tried() <= old @mover.steps_left - @mover.steps_left
  claim @mover.steps_left < old @mover.steps_left or @mover.steps_left == 0

  contenders = min(2 + @mover.steps_left / (1 + @budget / 8), @shortlist.size)
  parent = @choose_candidate(contenders)
  @draft.copy_all(@shortlist[parent].units)

  // A few suppliers' caps often can't stretch to every need. Later rounds are left for the cost.
  is_for_cover = @panel is not none and @mover.steps_left > @budget / 2 and @mover.one_in(2)
  cover_rate = if is_for_cover { @draft.cover_rate() } else { 0.0 }
  if cover_rate == 0.0 { @choose_aims() }
  @draft.keep()

  steps = @round_steps()
  heat = 0.1 * F64(0.01).pow(@mover.rng.float())
  if cover_rate == 0.0 {
    @anneal(steps / 2, heat)
  } else {
    @anneal_cover(2 * steps, heat, cover_rate * (0.4 + 0.8 * @mover.rng.float()))
  }

  @aims.fill(:none_in_particular)
  @anneal(steps / 4, heat / 8.0)
  @anneal(steps / 4 + 1, 0.0)
  @add_to_shortlist()
}

// Returns a position among the shortlist's first few, and more often an early one.
fn Search.choose_candidate(edit self, few: Int) -> Int {
  @mover.rng.between(0, @mover.rng.below(few))
}

// Gives up to three suppliers a new aim. The rest are either held where they are, or left free.
fn Search.choose_aims(edit self) {
  claim @mover.steps_left == old @mover.steps_left

  @pull = 0.05 + 0.3 * @mover.rng.float()
  holds_discounts = @mover.one_in(2)
  for s, account in @draft.accounts {
    // Refilling a cleared account's parts would otherwise open every account that's closed.
    if account.lines == 0 {
      @aims[s] = :avoid
    } else if holds_discounts {
      @aims[s] = aim_at(account, account.threshold_reached())
    }
  }

  // A panel's search may have few rounds, so half of them choose all of its discounts anew.
  if @panel is some(panel) and @mover.one_in(2) {
    for s in panel.members() {
      account = @draft.accounts[s]
      if account.lines == 0 { continue }
      tiers = account.supplier.discounts
      @aims[s] = aim_at(account, tiers.get(@mover.rng.below(tiers.size + 1))?.from else 0)
    }

    return
  }

  for _ in 0..@mover.rng.below(4) {
    s = if @panel is some(panel) {
      members = panel.members()
      members[@mover.rng.below(members.size)]
    } else {
      @mover.rng.below(@aims.size)
    }

    tiers = @draft.accounts[s].supplier.discounts
    choice = @mover.rng.below(tiers.size + 2)
    if choice <= tiers.size {
      @aims[s] = aim_at(@draft.accounts[s], tiers.get(choice)?.from else 0)
    } else {
      @aims[s] = :avoid
      @draft.clear_account(s)
    }
  }
}

fn aim_at(account: Account, threshold: Money) -> Aim {
  goods = max(threshold, account.supplier.minimum_order)
  :reach(goods, 1.0 - F64(account.supplier.discount_rate(goods)) / 100.0)
}

// The draft's cost in cents, as this round sees it. A supplier with an aim gives its discount in
// advance, so that there's a steady slope toward the threshold in place of a cliff at it.
fn Search.steered_cost(self) -> F64 {
  var cost = 0.0
  for s, account in @draft.accounts {
    cost += match @aims[s] {
      :none_in_particular => F64(account.bill.units)
      :avoid => 2.0 * F64(account.bill.units)
      :reach(goods, fraction_paid) => {
        paid = fraction_paid * F64(account.goods.units) + F64(account.line_freight.units)
        paid + @pull * F64(max(0, goods.units - account.goods.units))
      }
    }
  }

  cost
}

// Never widens the gaps, but may accept a rise in cost. At first a typical rise is `heat` times the
// moved part's need at its lowest price, and that falls to nothing by the end.
fn Search.anneal(edit self, steps: Int, heat: F64) {
  claim splits_tried() <= old @mover.steps_left - @mover.steps_left
  claim @mover.steps_left <= max(0, old @mover.steps_left - steps)

  end = max(0, @mover.steps_left - steps)
  var cost = @steered_cost(), gaps = @draft.gaps
  while @mover.steps_left > end {
    at = @focus[@mover.rng.below(@focus.size)]
    @mover.propose(edit @draft, at)
    if not @draft.is_lawful() or @draft.gaps > gaps {
      @draft.undo()
      continue
    }

    need = @draft.needs[@draft.offers[at].part]
    time_left = F64(@mover.steps_left - end) / F64(steps)
    temperature =
      heat * time_left * time_left * F64(need.units * need.lowest_price) / F64(price_units_per_cent)
    new_cost = @steered_cost()
    rise = new_cost - cost
    if @draft.gaps < gaps or rise <= 0.0 or rise < -temperature * @mover.rng.float().ln() {
      @draft.keep()
      (cost, gaps) = (new_cost, @draft.gaps)
    } else {
      @draft.undo()
    }
  }
}

// Where caps leave needs uncovered, `anneal` sticks at the first award that fills them. This may
// uncover some units to make room for more, and counts each bit of room as `rate` units.
fn Search.anneal_cover(edit self, steps: Int, heat: F64, rate: F64) {
  claim splits_tried() <= old @mover.steps_left - @mover.steps_left

  end = max(0, @mover.steps_left - steps)
  while @mover.steps_left > end {
    (gaps, score) = (@draft.gaps, @cover_score(rate))
    @mover.propose(edit @draft, @focus[@mover.rng.below(@focus.size)])
    if not @draft.is_lawful() or @draft.gaps.owed > gaps.owed {
      @draft.undo()
      continue
    }

    time_left = F64(@mover.steps_left - end) / F64(steps)
    temperature = heat * time_left * time_left * F64(gaps.uncovered) / 100.0
    rise = @cover_score(rate) - score
    if @draft.gaps.owed < gaps.owed or rise <= -temperature * @mover.rng.float().ln() {
      @draft.keep()
    } else {
      @draft.undo()
    }
  }
}

// Cost counts for a fifth as much as room, since it's hard to win back once the caps are full.
fn Search.cover_score(self, rate: F64) -> F64 {
  var used = 0.0
  for account in @draft.accounts {
    used += F64(account.scarce_value()) + 0.2 * F64(price_units_per_cent) * F64(account.bill.units)
  }

  F64(@draft.gaps.uncovered) + rate * used
}

fn Search.shape(self) -> Shape {
  @draft.accounts.map(account => if account.lines > 0 { account.threshold_reached() } else { none })
}

fn Search.add_to_shortlist(edit self) {
  claim @mover.steps_left <= old @mover.steps_left
  claim splits_tried() <= old @mover.steps_left - @mover.steps_left

  shape = @shape()
  if @shortlist.find_where(candidate => candidate.shape == shape) is some(rival) {
    @merge(@shortlist.remove(rival).units)
  }

  if not @shortlist.is_empty() {
    lender = @choose_candidate(@shortlist.size)
    @borrow_splits(@shortlist[lender].units)
  }

  @shortlist.push(Candidate { shape: @shape(), rank: @draft.rank(), units: @draft.quantities() })
  @shortlist.sort_by(candidate => candidate.rank)
  var shapes = Set<Shape>()
  @shortlist.retain(candidate => shapes.add(candidate.shape))
  @shortlist.truncate(shortlist_size)
}

// Leaves the draft at least as good as both itself and `other`, even if no steps are left.
fn Search.merge(edit self, other: Quantities) {
  claim splits_tried() <= old @mover.steps_left - @mover.steps_left

  own = @draft.quantities()
  @borrow_splits(other)
  @keep_if_better((edit draft) => draft.copy_all(other))
  @borrow_splits(own)
}

fn Search.borrow_splits(edit self, other: Quantities) {
  claim splits_tried() <= old @mover.steps_left - @mover.steps_left

  for part in 0..@draft.needs.size {
    if not @mover.take_step() { return }
    @keep_if_better((edit draft) => borrow_split(edit draft, part, other))
  }
}

fn Search.keep_if_better(edit self, change: fn(edit Draft)) {
  before = @draft.rank()
  change(edit @draft)
  if @draft.is_lawful() and @draft.rank() < before { @draft.keep() } else { @draft.undo() }
}
