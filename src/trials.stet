// Looks for the best award without each policy, which is what that policy's cost is measured
// against.
import ./awards { Award, Quantities, is_lawful, states_every_gap }
import ./budgets { Budget, Opening }
import ./moves { splits_tried }
import ./search
import ./tenders { Policy, Tender }

const passes = 3

// The search for an award with some policies lifted.
pub data Trial {
  lifted: List<Policy>,
  best: Quantities,
  is_wide: Bool,  // If true, lifting these may reshape the whole award, and not just one part.
}

// There's one for each policy, and then one for them all if there are several.
pub fn list(tender: Tender, policies: [Policy], opening: Opening) -> List<Trial> {
  claim result.size == policies.size + Int(policies.size > 1)
  claim every at, policy in policies { result[at].lifted == [policy] }
  claim if policies.size > 1 { result[policies.size].lifted == policies }
  claim if succeeds { splits_tried() == 0 }

  var trials = policies.map(policy => Trial.new(tender, [policy], opening))
  if policies.size > 1 { trials.push(Trial.new(tender, policies, opening)) }
  trials
}

// A policy may be all that keeps a supplier on the panel, or off it. A trial can be too short to
// choose another, so it starts from the best of those that the first search tried.
fn Trial.new(tender: Tender, lifted: [Policy], opening: Opening) -> Trial {
  claim result.lifted == lifted
  claim if succeeds { splits_tried() == 0 }

  is_wide = if lifted is [policy] and policy.part() is some(p) {
    opening.deciding_parts.has(p)
  } else {
    true
  }

  var best = opening.award.quantities()
  if not opening.runners_up.is_empty() {
    best = search.best_of(tender.without(lifted), [best] + opening.runners_up).quantities()
  }

  Trial { lifted, best, is_wide }
}

// Improves both the trials and the real award, and returns that. Each pass gets an equal share of
// the steps that are left, and one more share is kept for `adjust`.
pub fn run_passes(
  tender: Tender,
  take award: Award,
  edit trials: List<Trial>,
  edit budget: Budget,
) -> Award {
  claim if is_lawful(tender, old award) and states_every_gap(tender, old award) {
    is_lawful(tender, result) and states_every_gap(tender, result)
  }

  claim splits_tried() <= old budget.left - budget.left
  claim trials.size == (old trials).size
    and every at, trial in trials { trial.lifted == (old trials)[at].lifted }

  var best = award
  for pass in 0..passes {
    best = run_pass(tender, best, edit trials, edit budget, budget.left / (passes + 1 - pass), pass)
  }

  best
}

// A trial may stumble on a saving that has nothing to do with its policy, which would then be
// blamed for the luck. So a pass ends by offering what the trials found to the real award, and
// returns that.
fn run_pass(
  tender: Tender,
  award: Award,
  edit trials: List<Trial>,
  edit budget: Budget,
  steps: Size,
  pass: Int,
) -> Award {
  claim is_lawful(tender, result) and states_every_gap(tender, result)
  claim splits_tried() <= old budget.left - budget.left
  claim trials.size == (old trials).size
    and every at, trial in trials { trial.lifted == (old trials)[at].lifted }

  later_steps = budget.left - steps
  trial_steps = steps - steps / 4
  trial_count = trials.size
  total_effort = trials.sum(trial => trial.effort(trial_count))
  var starts: List<Quantities> = [award.quantities()]
  for edit trial in trials {
    share = trial_steps / total_effort * trial.effort(trial_count)

    // A contest's short searches seldom open one more account, which is what lifting this allows.
    is_plain = trial.lifted is [:limit_in_all] and pass > 0
    relaxed = tender.without(trial.lifted)
    end = budget.left - share
    var own_starts: List<Quantities> = [trial.best, award.quantities()]
    if trial.is_wide and pass == 0 {
      // A sketch is rough, so it gets a search of its own before it has to compete.
      sketched = budget.sketch(relaxed, share / 4)
      polished = budget.search(relaxed, :sketch(sketched.best), share / 4, is_plain: true)
      own_starts.push(polished.award.quantities())
    }

    found = budget.search(relaxed, :awards(own_starts), budget.left - end, is_plain).award
    trial.best = found.quantities()
    starts.push(found.quantities())
  }

  budget.search(tender, :awards(starts), budget.left - later_steps).award
}

// A pass may be too short to reach a policy's part, and what it gains for the award afterward hides
// as much of a trial's saving. So each trial ends with a search that starts from the final award.
pub fn adjust(tender: Tender, award: Award, edit trials: List<Trial>, edit budget: Budget) {
  claim splits_tried() <= old budget.left - budget.left
  claim trials.size == (old trials).size
    and every at, trial in trials { trial.lifted == (old trials)[at].lifted }

  trial_count = trials.size
  var effort_left = trials.sum(trial => trial.effort(trial_count))
  for edit trial in trials {
    own_effort = trial.effort(trial_count)
    share =
      budget.left.mul_div(own_effort, effort_left, :floor) else panic("a share is at most all")
    found = budget.adjust(tender, trial.lifted, award.quantities(), trial.best, share)
    effort_left -= own_effort

    // It's too late to change the award, and a saving that the policy allows isn't its cost.
    if awards.improvement(tender, award, found) is none { trial.best = found }
  }
}

// A wide trial needs a longer search than one for a single part. It grows with the number of
// trials, so that hundreds of small ones can't crowd it out.
fn Trial.effort(self, trial_count: Size) -> Int {
  if not @is_wide {
    1
  } else if @lifted is [:limit_in_all] {
    3 * (3 + trial_count / 5)
  } else {
    3 + trial_count / 5
  }
}
