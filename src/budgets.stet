// Runs each kind of search for a plan, and takes its steps out of the one budget that they share.
import ./awards { Award, Quantities, is_lawful, states_every_gap }
import ./contests
import ./moves { splits_tried }
import ./search { Found, Start }
import ./sketches { Sketched }
import ./tenders { Policy, Tender }

pub type Budget { pub readonly left: Size, seed: u64, holds_contests: Bool }

// What the first sketches and the first search found.
pub data Opening {
  award: Award,
  runners_up: List<Quantities>,  // As in Found.
  split: Quantities?,            // As in Sketched, and so are the deciding parts.
  deciding_parts: Set<Size>,
}

// The other awards that turned up on the way. They needn't be lawful.
pub fn Opening.spares(self) -> List<Quantities> {
  var spares = @runners_up
  if @split is some(units) { spares.push(units) }
  spares
}

pub fn Budget.new(tender: Tender, steps: Size, seed: u64) -> Budget {
  claim result.left == steps

  Budget { left: steps, seed, holds_contests: tender.has_limits() }
}

// The sketches get up to a quarter of these steps, and a search from the best of them gets the
// rest.
pub fn Budget.open(edit self, tender: Tender, steps: Size) -> Opening {
  require steps <= @left
  claim is_lawful(tender, result.award) and states_every_gap(tender, result.award)
  claim splits_tried() <= old @left - @left <= steps

  end = @left - steps
  Sketched { best, split, deciding_parts, .. } = @sketch(tender, steps / 4)
  Found { award, runners_up, .. } = @search(tender, :sketch(best), @left - end)
  Opening { award, runners_up, split, deciding_parts }
}

// Under limits this is a contest among panels, unless a plain search is asked for.
pub fn Budget.search(
  edit self,
  tender: Tender,
  take start: Start,
  steps: Size,
  is_plain: Bool = false,
) -> Found {
  require steps <= @left
  claim is_lawful(tender, result.award) and states_every_gap(tender, result.award)
  claim splits_tried() <= old @left - @left <= steps

  found = if @holds_contests and not is_plain {
    contests.find(tender, start, steps, @seed)
  } else {
    search.find(tender, start.quantities(), steps, @seed)
  }

  @left -= found.steps_used
  @seed +%= 1
  found
}

pub fn Budget.sketch(edit self, tender: Tender, steps: Size) -> Sketched {
  require steps <= @left
  claim splits_tried() <= old @left - @left <= steps

  sketched = sketches.find(tender, steps, @seed)
  @left -= sketched.steps_used
  sketched
}

pub fn Budget.adjust(
  edit self,
  tender: Tender,
  lifted: [Policy],
  start: Quantities,
  rival: Quantities,
  steps: Size,
) -> Quantities {
  require steps <= @left
  claim splits_tried() <= old @left - @left <= steps

  found = search.adjust(tender.without(lifted), lifted, start, rival, steps, @seed)
  @left -= found.steps_used
  @seed +%= 1
  found.award.quantities()
}
