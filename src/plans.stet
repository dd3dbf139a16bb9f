// The library's entry point: finds an award for a tender, and what each policy adds to its cost.
import ./amounts { Money }
import ./awards {
  Award, Gaps, Quantities, better_of, is_lawful, may_award, serves_every_part, states_every_gap,
  total_bill,
}
import ./contests
import ./coverage { serves_as_well }
import ./moves { splits_tried }
import ./search { Found, Start }
import ./sketches { Sketched }
import ./ready_made { is_all_from, is_split_by_caps, split_by_caps }
import ./tenders { Policy, Tender, lifts_only }

pub const default_steps = 20_000_000

// The first sketches and search get two fifths of the budget. These passes over the policies share
// the rest equally with `adjust_trials`.
const passes = 3

// How the award compares with the best that was found with some policies lifted.
pub data Comparison {
  lifted: List<Policy>,
  alternative: Award,
  added_cost: Money,  // It can be negative if a policy stops something from being bought.
  added_gaps: Gaps,   // These count only the policies that aren't lifted.

  // The parts that the alternative serves worse than the award does, in order. Some of the added
  // cost may come from that, even if `added_gaps` shows nothing.
  wider_gaps: List<Size>,
}

pub data Plan {
  award: Award,
  comparisons: List<Comparison>,  // One for each policy, and then one for all if there are several.
  steps_used: Size,
}

// The search for an award with some policies lifted.
data Trial {
  lifted: List<Policy>,
  best: Quantities,
  is_wide: Bool,  // If true, lifting these may reshape the whole award, and not just one part.
}

// A policy may be all that keeps a supplier on the panel, or off it. A trial can be too short to
// choose another, so it starts from the best of those that the first search tried.
fn Trial.new(tender: Tender, lifted: [Policy], first: Found, deciding_parts: Set<Size>) -> Trial {
  claim result.lifted == lifted
  claim if succeeds { splits_tried() == 0 }

  is_wide = if lifted is [policy] and policy.part() is some(p) {
    deciding_parts.has(p)
  } else {
    true
  }

  var best = first.award.quantities()
  if not first.runners_up.is_empty() {
    best = search.best_of(tender.without(lifted), [best] + first.runners_up).quantities()
  }

  Trial { lifted, best, is_wide }
}

type Budget { left: Size, seed: u64, tries_panels: Bool }

fn Budget.search(
  edit self,
  tender: Tender,
  take start: Start,
  steps: Size,
  is_plain: Bool = false,
) -> Found {
  require steps <= @left
  claim is_lawful(tender, result.award) and states_every_gap(tender, result.award)
  claim splits_tried() <= old @left - @left <= steps

  found = if @tries_panels and not is_plain {
    contests.find(tender, start, steps, @seed)
  } else {
    search.find(tender, start.quantities(), steps, @seed)
  }

  @left -= found.steps_used
  @seed +%= 1
  found
}

fn Budget.sketch(edit self, tender: Tender, steps: Size) -> Sketched {
  require steps <= @left
  claim splits_tried() <= old @left - @left <= steps

  sketched = sketches.find(tender, steps, @seed)
  @left -= sketched.steps_used
  sketched
}

fn Budget.adjust(edit self, tender: Tender, award: Award, trial: Trial, steps: Size) -> Quantities {
  require steps <= @left
  claim splits_tried() <= old @left - @left <= steps

  relaxed = tender.without(trial.lifted)
  found = search.adjust(relaxed, trial.lifted, award.quantities(), trial.best, steps, @seed)
  @left -= found.steps_used
  @seed +%= 1
  found.award.quantities()
}

pub fn make(tender: Tender, steps: Size = default_steps, seed: u64 = 0) -> Plan uses nothing {
  claim is_lawful(tender, result.award) and states_every_gap(tender, result.award)
  claim result.award.is_complete() == serves_every_part(tender, result.award)
  claim every comparison in result.comparisons { is_backed(comparison, tender, result.award) }

  // Whatever the budget, the award is no worse than a split by caps that could be placed.
  claim every units: Quantities {
    if is_split_by_caps(tender, units) and may_award(tender, units) {
      result.award.rank() <= awards.check(tender, units).rank()
    }
  }

  // Nor is it worse than ordering every need from any one supplier, if that could be placed.
  claim every s in 0..tender.suppliers.size {
    every units: Quantities {
      if is_all_from(tender, s, units) and may_award(tender, units) {
        result.award.rank() <= awards.check(tender, units).rank()
      }
    }
  }

  claim splits_tried() <= result.steps_used <= steps
  claim terminates

  // Each policy gets a comparison of its own.
  claim result.comparisons.size == tender.policies().size + Int(tender.policies().size > 1)
  claim every at, policy in tender.policies() { result.comparisons[at].lifted == [policy] }
  claim if tender.policies().size > 1 {
    result.comparisons[tender.policies().size].lifted == tender.policies()
  }

  policies = tender.policies()
  var budget = Budget { left: steps, seed, tries_panels: tender.has_limits() }
  later_steps = if policies.is_empty() { 0 } else { steps / 5 * 3 }
  sketched = budget.sketch(tender, (steps - later_steps) / 4)
  first = budget.search(tender, :sketch(sketched.best), budget.left - later_steps)
  var award = first.award

  var trials = policies.map(policy => Trial.new(tender, [policy], first, sketched.deciding_parts))
  if policies.size > 1 {
    trials.push(Trial.new(tender, policies, first, sketched.deciding_parts))
  }

  for pass in 0..passes {
    award =
      run_pass(tender, award, edit trials, edit budget, budget.left / (passes + 1 - pass), pass)
  }

  // These come last, since a search that started from a split by caps would have no slack.
  var spares = first.runners_up
  if sketched.split is some(units) { spares.push(units) }
  award = ready_made.best(tender, award, spares)
  adjust_trials(tender, award, edit trials, edit budget)

  split = split_by_caps(tender)
  var comparisons = List<Comparison>()
  for trial in trials {
    // What's lawful without one policy is also lawful without them all.
    rivals = if trial.lifted.size > 1 { trials.map(other => other.best) } else { [trial.best] }
    comparisons.push(compare(tender, award, trial.lifted, rivals, split))
  }

  Plan { award, comparisons, steps_used: steps - budget.left }
}

// A trial may stumble on a saving that has nothing to do with its policy, which would then be
// blamed for the luck. So a pass ends by offering what the trials found to the real award, and
// returns that.
fn run_pass(
  tender: Tender,
  award: Award,
  edit trials: List<Trial>,
  edit budget: Budget,
  steps: Size,
  pass: Int,
) -> Award {
  claim is_lawful(tender, result) and states_every_gap(tender, result)
  claim splits_tried() <= old budget.left - budget.left
  claim trials.size == (old trials).size
    and every at, trial in trials { trial.lifted == (old trials)[at].lifted }

  later_steps = budget.left - steps
  trial_steps = steps - steps / 4
  trial_count = trials.size
  total_effort = trials.sum(trial => trial.effort(trial_count))
  var starts: List<Quantities> = [award.quantities()]
  for edit trial in trials {
    share = trial_steps / total_effort * trial.effort(trial_count)

    // A contest's short searches seldom open one more account, which is what lifting this allows.
    is_plain = trial.lifted is [:limit_in_all] and pass > 0
    relaxed = tender.without(trial.lifted)
    end = budget.left - share
    var own_starts: List<Quantities> = [trial.best, award.quantities()]
    if trial.is_wide and pass == 0 {
      // A sketch is rough, so it gets a search of its own before it has to compete.
      sketched = budget.sketch(relaxed, share / 4)
      polished = budget.search(relaxed, :sketch(sketched.best), share / 4, is_plain: true)
      own_starts.push(polished.award.quantities())
    }

    found = budget.search(relaxed, :awards(own_starts), budget.left - end, is_plain).award
    trial.best = found.quantities()
    starts.push(found.quantities())
  }

  budget.search(tender, :awards(starts), budget.left - later_steps).award
}

// A pass may be too short to reach a policy's part, and what it gains for the award afterward hides
// as much of a trial's saving. So each trial ends with a search that starts from the final award.
fn adjust_trials(tender: Tender, award: Award, edit trials: List<Trial>, edit budget: Budget) {
  claim splits_tried() <= old budget.left - budget.left
  claim trials.size == (old trials).size
    and every at, trial in trials { trial.lifted == (old trials)[at].lifted }

  trial_count = trials.size
  var effort_left = trials.sum(trial => trial.effort(trial_count))
  for edit trial in trials {
    own_effort = trial.effort(trial_count)
    share =
      budget.left.mul_div(own_effort, effort_left, :floor) else panic("a share is at most all")
    found = budget.adjust(tender, award, trial, share)
    effort_left -= own_effort

    // It's too late to change the award, and a saving that the policy allows isn't its cost.
    if awards.improvement(tender, award, found) is none { trial.best = found }
  }
}

// A wide trial needs a longer search than one for a single part. It grows with the number of
// trials, so that hundreds of small ones can't crowd it out.
fn Trial.effort(self, trial_count: Size) -> Int {
  if not @is_wide {
    1
  } else if @lifted is [:limit_in_all] {
    3 * (3 + trial_count / 5)
  } else {
    3 + trial_count / 5
  }
}

// Says that the added cost is the difference from an award that could really be placed, and that
// the comparison names just the parts on which that award gives something up.
pub spec fn is_backed(comparison: Comparison, tender: Tender, award: Award) -> Bool {
  comparison.added_cost.units == total_bill(award) - total_bill(comparison.alternative)
    and any relaxed: Tender {
      lifts_only(comparison.lifted, tender, relaxed)
        and is_lawful(relaxed, comparison.alternative)
        and states_every_gap(relaxed, comparison.alternative)
        and every p in 0..tender.parts.size {
          comparison.wider_gaps.has(p)
            != serves_as_well(relaxed, comparison.alternative.orders, award.orders, p)
        }
    }
}

fn compare(
  tender: Tender,
  award: Award,
  lifted: [Policy],
  rivals: [Quantities],
  split: Quantities?,
) -> Comparison {
  claim is_backed(result, tender, award) and result.lifted == lifted
  claim if succeeds { splits_tried() == 0 }

  relaxed = tender.without(lifted)
  own = awards.check(relaxed, award.quantities()) catch breach {
    panic("lifting a policy only allows more, but the award now has {breach}")
  }

  var alternative = search.best_of(relaxed, [own.quantities()] + rivals)
  if split is some(units) { alternative = better_of(relaxed, alternative, units) }

  wider_gaps = coverage.wider_gaps(alternative.coverage, own.coverage)
  prove every p in 0..tender.parts.size {
    wider_gaps.has(p) != serves_as_well(relaxed, alternative.orders, award.orders, p)
  } by {
    coverage.wider_means_worse(
      relaxed,
      p,
      alternative.coverage[p],
      alternative.orders,
      own.coverage[p],
      own.orders,
      award.orders,
    )
  }

  Comparison {
    lifted,
    alternative,
    added_cost: award.cost() - alternative.cost(),
    added_gaps: own.gaps().less(alternative.gaps()),
    wider_gaps,
  }
}
