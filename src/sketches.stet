// Finds a rough award quickly, to give a search somewhere to start. Every tender is sketched first.
//
// The search's moves change a part or two, so they seldom close an account that has hundreds of
// lines. A sketch takes a panel as given, and buys each part from its cheapest members. That takes
// about a step for each part, so even a large tender can try many panels.
//
// But a sketch doesn't aim for discounts, so it may misjudge a panel. If the tender has limits, a
// contest (contests.stet) runs as well, and judges fewer panels by a real search of each.
import ./awards { Gaps, Quantities, Rank }
import ./drafts { Draft }
import ./greedy { honor_contracts, split_cheaply }
import ./minimums
import ./moves { Mover, splits_tried }
import ./panels { Change, Panel }
import ./ready_made { split_among }
import ./tenders { Tender }

pub data Sketched {
  best: Quantities?,  // The best lawful sketch, unless none beat ordering nothing.
  steps_used: Size,

  // The best of the panels' splits by caps, if any could be placed. It's no start for a search,
  // which would have no slack to move in.
  split: Quantities?,

  // Another panel would have done better, but for its gap on just one of these parts. So lifting a
  // policy of theirs may change the suppliers.
  deciding_parts: Set<Size>,
}

const max_panels = 4096            // Listing panels takes time and memory, but no steps.
const max_bidders_to_compare = 10  // They make at most 252 panels of one size.

data Sketch { panel: Panel, rank: Rank }

// How a sketch turned out. It lists only the parts that have a gap.
data Outcome { rank: Rank, gaps: Map<Size, Gaps> }

type Survey {
  draft: Draft,
  mover: Mover,
  max_size: Size,
  steps_for_minimums: Size,
  leader: Outcome,
  best: Quantities? = none,  // The leader's quantities.
  outcomes: List<Outcome> = [],
  frontier: List<Sketch>,  // The sketches whose panels may still have untried neighbors.
  tried: Set<Panel> = Set(),
}

pub fn find(tender: Tender, steps: Size, seed: u64) -> Sketched {
  claim splits_tried() <= result.steps_used <= steps
  claim terminates
  claim never uses Draft.set except [
    honor_contracts,
    split_cheaply,
    greedy.split_around,
    moves.buy_surplus,
    Draft.clear_account,
    Draft.copy_all,
  ]

  draft = Draft.new(tender)
  var survey = Survey {
    mover: Mover.new(seed, steps),
    max_size: panels.max_size(tender),
    steps_for_minimums: steps - steps / 4,
    leader: outcome_of(draft),
    frontier: [Sketch { panel: Panel.of(tender.suppliers.size, _ => false), rank: draft.rank() }],
    draft,
  }

  if survey.has_room() and widest_panel(survey.draft, survey.max_size) is some(panel) {
    _ = survey.try_panel(panel)
  }

  for _ in 0..2 * max_panels {
    if not survey.has_room() { break }
    at = survey.frontier.find_min_by(sketch => sketch.rank) else break
    survey.try_neighbors(survey.frontier.swap_remove(at))
  }

  Sketched {
    best: survey.best,
    steps_used: steps - survey.mover.steps_left,
    split: best_split(tender, edit survey.draft, survey.tried),
    deciding_parts: Set.of(
      survey.outcomes.filter_map(outcome => deciding_part(outcome, survey.leader))
    ),
  }
}

// A sketch seldom covers the last units within caps that add up to 100%.
fn best_split(tender: Tender, edit draft: Draft, tried: Set<Panel>) -> Quantities? {
  var best: (Rank, Quantities)? = none
  for panel in tried {
    draft.copy_all(split_among(tender, panel) else continue)
    draft.keep()
    if draft.is_lawful() and (best is not some((rank, _)) or draft.rank() < rank) {
      best = (draft.rank(), draft.quantities())
    }
  }

  best?.1
}

fn outcome_of(draft: Draft) -> Outcome {
  var gaps = Map<Size, Gaps>()
  for part in 0..draft.needs.size {
    if draft.gaps_of(part) != Gaps {} { gaps[part] = draft.gaps_of(part) }
  }

  Outcome { rank: draft.rank(), gaps }
}

// The one part on which this has a wider gap than the leader, if it would lead but for that.
fn deciding_part(outcome: Outcome, leader: Outcome) -> Size? {
  [(part, excess)] = outcome.gaps.filter_map((p, gaps) => {
    difference = gaps.less(leader.gaps.get(p) else Gaps {})
    if difference > Gaps {} { (p, difference) } else { none }
  }) else return none

  if Rank { ..outcome.rank, gaps: outcome.rank.gaps.less(excess) } < leader.rank {
    part
  } else {
    none
  }
}

// The panel of this size whose quotes could cover the most. It may be many swaps away from any
// other that comes close, so they're all compared. It's none if there are too many.
fn widest_panel(draft: Draft, size: Size) -> Panel? {
  bidders = draft.accounts.size
  if size == bidders { return Panel.of(bidders, _ => true) }
  if bidders > max_bidders_to_compare { return none }

  List
    .filled_by(1 << bidders, bits => Panel.of(bidders, s => (bits >> s) % 2 == 1))
    .filter(panel => panel.size() == size)
    .min_by(panel => units_beyond_capacity(draft, panel))
}

// How many units of the needs this panel's quotes can't stretch to.
fn units_beyond_capacity(draft: Draft, panel: Panel) -> Int {
  draft.needs.sum(need => {
    offered = need.offers.sum(at => if panel.has(draft.offers[at].supplier) {
      draft.offers[at].most
    } else {
      0
    })

    max(0, need.units - offered)
  })
}

fn Survey.has_room(self) -> Bool {
  @tried.size < max_panels and @mover.steps_left >= @draft.needs.size
}

// Stops at the first neighbor that's better, and leaves the rest for later.
fn Survey.try_neighbors(edit self, take sketch: Sketch) {
  claim splits_tried() <= old @mover.steps_left - @mover.steps_left

  for change in @changes_to(sketch.panel) {
    if not @has_room() { return }
    if @try_panel(sketch.panel.after(change)) is some(rank) and rank < sketch.rank {
      @frontier.push(sketch)
      return
    }
  }
}

// The changes that drop one supplier, then those that add one, and then those that swap one.
fn Survey.changes_to(edit self, panel: Panel) -> List<Change> {
  claim @mover.steps_left == old @mover.steps_left

  var leavers = panel.members(), newcomers = panel.outsiders()
  @mover.rng.shuffle(edit leavers)
  @mover.rng.shuffle(edit newcomers)
  var changes = leavers.map(leaver => Change { leaver })
  if leavers.size < @max_size { changes += newcomers.map(newcomer => Change { newcomer }) }
  changes + leavers.flat_map(leaver => newcomers.map(newcomer => Change { leaver, newcomer }))
}

// Sketches a panel and returns its rank, unless it has been tried or gives no lawful award.
fn Survey.try_panel(edit self, panel: Panel) -> Rank? {
  claim splits_tried() <= old @mover.steps_left - @mover.steps_left

  if not @tried.add(panel) { return none }
  @sketch(panel)
  used = Panel.of(@draft.accounts.size, s => @draft.accounts[s].lines > 0)
  outcome = outcome_of(@draft)
  rank = outcome.rank
  if rank < @leader.rank {
    if not @draft.is_lawful() { return none }
    (@best, @leader) = (@draft.quantities(), outcome)
  }

  @outcomes.push(outcome)
  @frontier.push(Sketch { panel: used, rank })
  rank
}

// Contracts get the first call on a supplier's cap, and then the parts that have the least choice.
fn Survey.sketch(edit self, panel: Panel) {
  claim splits_tried() <= old @mover.steps_left - @mover.steps_left

  for s in 0..@draft.accounts.size { @draft.clear_account(s) }
  var parts = List.filled_by(@draft.needs.size, p => Size(p))
  for part in parts {
    if not @draft.needs[part].offers.any(at => @draft.offers[at].promised > 0) { continue }
    if @mover.take_step() { honor_contracts(edit @draft, part, panel) }
  }

  parts.sort_by_int(part => choice(@draft, part, panel))
  for part in parts {
    if @mover.take_step() { split_cheaply(edit @draft, part, panel) }
  }

  @draft.keep()

  // Reaching a minimum seldom makes a sketch better, so it's tried only for a new leader. It gets
  // longer if a gap depends on it, but never all the steps, since a failure uses whatever it's
  // given.
  if @draft.rank() < @leader.rank {
    steps_before = @mover.steps_left
    steps_per_offer = if @draft.gaps < @leader.rank.gaps { 1000 } else { 100 }
    minimums.reach(edit @draft, edit @mover, panel, steps_per_offer, @steps_for_minimums / 2)
    @steps_for_minimums = max(0, @steps_for_minimums - (steps_before - @mover.steps_left))
  }
}

// How many times over this panel could cover a part, in hundredths.
fn choice(draft: Draft, part: Size, panel: Panel) -> Int {
  need = draft.needs[part]
  largest_line = need.units - if need.sources_wanted > 0 { need.source_units } else { 0 }
  offered = need.offers.sum(at => {
    offer = draft.offers[at]
    if panel.has(offer.supplier) { min(offer.most, largest_line) } else { 0 }
  })

  100 * offered / max(1, need.units)
}
