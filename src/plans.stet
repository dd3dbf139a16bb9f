// The library's entry point: finds an award for a tender, and what each policy adds to its cost.
import ./amounts { Money }
import ./awards {
  Award, Gaps, Quantities, better_of, is_lawful, may_award, serves_every_part, states_every_gap,
  total_bill,
}
import ./budgets { Budget }
import ./coverage { serves_as_well }
import ./moves { splits_tried }
import ./ready_made { is_all_from, is_split_by_caps, split_by_caps }
import ./search
import ./tenders { Policy, Tender, lifts_only }
import ./trials { Trial }

pub const default_steps = 20_000_000

// How the award compares with the best that was found with some policies lifted.
pub data Comparison {
  lifted: List<Policy>,
  alternative: Award,
  added_cost: Money,  // It can be negative if a policy stops something from being bought.
  added_gaps: Gaps,   // These count only the policies that aren't lifted.

  // The parts that the alternative serves worse than the award does, in order. Some of the added
  // cost may come from that, even if `added_gaps` shows nothing.
  wider_gaps: List<Size>,
}

pub data Plan {
  award: Award,
  comparisons: List<Comparison>,  // One for each policy, and then one for all if there are several.
  steps_used: Size,
}

pub fn make(tender: Tender, steps: Size = default_steps, seed: u64 = 0) -> Plan uses nothing {
  claim is_lawful(tender, result.award) and states_every_gap(tender, result.award)
  claim result.award.is_complete() == serves_every_part(tender, result.award)
  claim every comparison in result.comparisons { is_backed(comparison, tender, result.award) }

  // Whatever the budget, the award is no worse than a split by caps that could be placed.
  claim every units: Quantities {
    if is_split_by_caps(tender, units) and may_award(tender, units) {
      result.award.rank() <= awards.check(tender, units).rank()
    }
  }

  // Nor is it worse than ordering every need from any one supplier, if that could be placed.
  claim every s in 0..tender.suppliers.size {
    every units: Quantities {
      if is_all_from(tender, s, units) and may_award(tender, units) {
        result.award.rank() <= awards.check(tender, units).rank()
      }
    }
  }

  claim splits_tried() <= result.steps_used <= steps
  claim terminates

  // Each policy gets a comparison of its own.
  claim result.comparisons.size == tender.policies().size + Int(tender.policies().size > 1)
  claim every at, policy in tender.policies() { result.comparisons[at].lifted == [policy] }
  claim if tender.policies().size > 1 {
    result.comparisons[tender.policies().size].lifted == tender.policies()
  }

  // Three fifths of the steps are kept for the policies' trials, if there are any.
  policies = tender.policies()
  trial_steps = if policies.is_empty() { 0 } else { steps / 5 * 3 }
  var budget = Budget.new(tender, steps, seed)
  opening = budget.open(tender, steps - trial_steps)

  var all_trials = trials.list(tender, policies, opening)
  searched = trials.run_passes(tender, opening.award, edit all_trials, edit budget)

  // These come last, since a search that started from a split by caps would have no slack.
  award = ready_made.best(tender, searched, opening.spares())
  trials.adjust(tender, award, edit all_trials, edit budget)

  comparisons = compare_all(tender, award, all_trials)
  Plan { award, comparisons, steps_used: steps - budget.left }
}

// Says that the added cost is the difference from an award that could really be placed, and that
// the comparison names just the parts on which that award gives something up.
pub spec fn is_backed(comparison: Comparison, tender: Tender, award: Award) -> Bool {
  comparison.added_cost.units == total_bill(award) - total_bill(comparison.alternative)
    and any relaxed: Tender {
      lifts_only(comparison.lifted, tender, relaxed)
        and is_lawful(relaxed, comparison.alternative)
        and states_every_gap(relaxed, comparison.alternative)
        and every p in 0..tender.parts.size {
          comparison.wider_gaps.has(p)
            != serves_as_well(relaxed, comparison.alternative.orders, award.orders, p)
        }
    }
}

fn compare_all(tender: Tender, award: Award, all_trials: [Trial]) -> List<Comparison> {
  claim result.size == all_trials.size
  claim every at, comparison in result {
    is_backed(comparison, tender, award) and comparison.lifted == all_trials[at].lifted
  }

  claim if succeeds { splits_tried() == 0 }

  split = split_by_caps(tender)
  var comparisons = List<Comparison>()
  for trial in all_trials {
    // What's lawful without one policy is also lawful without them all.
    rivals = if trial.lifted.size > 1 { all_trials.map(other => other.best) } else { [trial.best] }
    comparisons.push(compare(tender, award, trial.lifted, rivals, split))
  }

  comparisons
}

fn compare(
  tender: Tender,
  award: Award,
  lifted: [Policy],
  rivals: [Quantities],
  split: Quantities?,
) -> Comparison {
  claim is_backed(result, tender, award) and result.lifted == lifted
  claim if succeeds { splits_tried() == 0 }

  relaxed = tender.without(lifted)
  own = awards.check(relaxed, award.quantities()) catch breach {
    panic("lifting a policy only allows more, but the award now has {breach}")
  }

  var alternative = search.best_of(relaxed, [own.quantities()] + rivals)
  if split is some(units) { alternative = better_of(relaxed, alternative, units) }

  wider_gaps = coverage.wider_gaps(alternative.coverage, own.coverage)
  prove every p in 0..tender.parts.size {
    wider_gaps.has(p) != serves_as_well(relaxed, alternative.orders, award.orders, p)
  } by {
    coverage.wider_means_worse(
      relaxed,
      p,
      alternative.coverage[p],
      alternative.orders,
      own.coverage[p],
      own.orders,
      award.orders,
    )
  }

  Comparison {
    lifted,
    alternative,
    added_cost: award.cost() - alternative.cost(),
    added_gaps: own.gaps().less(alternative.gaps()),
    wider_gaps,
  }
}
