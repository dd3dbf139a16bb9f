// Searches a tender that has limits, by holding a contest among panels.
//
// The search's small moves seldom close a large account, or trade it for another. So each panel
// that's entered gets a short search of its own. The best panels get longer ones, and the winner
// gets what's left.
//
// This comes after the sketches (sketches.stet), and doesn't replace them. They compare many panels
// roughly, for any tender. A contest compares fewer with more care, and the best sketch is one of
// its entries.
import random { Rng }
import ./amounts { price_units_per_cent }
import ./awards { Award, Quantities }
import ./coverage { promised_units }
import ./moves { splits_tried }
import ./panels { Change, Panel }
import ./search { Found, Start }
import ./ready_made { split_among }
import ./tenders { Tender }

const finalists = 8
const least_steps_per_quote = 16  // A shorter search says little about a panel.

// A contest keeps this many of its best entries, and a few of the others that would be best if
// there were no contracts.
const best_entries = 20
const other_entries = 12

data Entry { panel: Panel, award: Award }

type Contest {
  max_size: Size,
  unit_values: List<Int>,
  steps_left: Size,
  rng: Rng,
  entries: List<Entry> = [],  // The best comes first.
  tried: Set<Panel> = Set(),
}

// Returns the best award that it finds, which is no worse than any lawful one that it starts with.
pub fn find(tender: Tender, start: Start, steps: Size, seed: u64) -> Found {
  claim awards.is_lawful(tender, result.award) and awards.states_every_gap(tender, result.award)
  claim splits_tried() <= result.steps_used <= steps
  claim terminates

  // Setting up a contest takes time, which a policy's short search would get nothing for.
  if start is :awards(earlier) and steps < 4 * least_steps_per_quote * tender.parts.size {
    return search.find(tender, earlier, steps, seed)
  }

  max_size = panels.max_size(tender)
  unit_values = tender.parts.map(part => tender.unit_value(part))
  var contest = Contest { max_size, unit_values, steps_left: steps, rng: random.new(seed) }
  first = match start {
    :sketch(_) => contest.search(tender.without([:limit_in_all]), none, [], steps / 32)
    :awards(earlier) => contest.best_of(tender, earlier)
  }

  // Up to half of the budget goes on new panels, which is enough to try each change three times.
  size = min(max_size, max(1, suppliers_of(first).size()))
  changes = (size + 1) * (tender.suppliers.size - size + 1)
  least_steps = max(1, least_steps_per_quote * size * tender.parts.size)
  heat = max(least_steps, steps / (6 * changes))
  contest.enter(
    tender,
    main_suppliers(tender, first, max_size),
    first.quantities(),
    min(heat, steps / 4),
  )

  // A sketch is just one more entry. Under tight caps, those that came from it would share its
  // flaws.
  if start is :sketch(some(sketch)) {
    panel = main_suppliers(tender, contest.best_of(tender, [sketch]), max_size)
    contest.enter(tender, panel, sketch, min(heat, contest.steps_left / 4))
  }

  for _ in 0..(contest.steps_left - steps / 2) / heat {
    (panel, units) = contest.next_panel(tender.suppliers.size) else break
    contest.enter(tender, panel, units, heat)
  }

  var field = finalists
  while field > 1 {
    invariant splits_tried() <= steps - contest.steps_left

    contest.run_round(tender, field, least_steps)
    field /= 2
  }

  winner = contest.entries[0]
  var last_starts: List<Quantities> = [winner.award.quantities()]
  if start is :awards(earlier) { last_starts.extend(earlier) }
  award = contest.search(tender, winner.panel, last_starts, contest.steps_left)
  runners_up = contest.entries[1..].map(entry => entry.award.quantities())
    + [first.quantities()]
    + contest.entries.filter_map(entry => split_among(tender, entry.panel))
  Found { award, runners_up, steps_used: steps - contest.steps_left }
}

fn suppliers_of(award: Award) -> Panel {
  Panel.of(award.orders.size, s => award.orders[s].is_placed())
}

// The suppliers that matter most to this award: by their contracts, and then by their orders.
fn main_suppliers(tender: Tender, award: Award, size: Size) -> Panel {
  promised =
    tender.suppliers.map(supplier => tender.parts.sum(part => promised_units(supplier, part)))
  var ranked = List.filled_by(award.orders.size, s => Size(s))
  ranked.sort_by(s => (not award.orders[s].is_placed(), -promised[s], -award.orders[s].goods))
  Panel.of(ranked.size, s => ranked[..size].has(s))
}

fn Contest.search(
  edit self,
  tender: Tender,
  panel: Panel?,
  starts: [Quantities],
  steps: Size,
) -> Award {
  require steps <= @steps_left
  claim awards.is_lawful(tender, result) and awards.states_every_gap(tender, result)
  claim splits_tried() <= old @steps_left - @steps_left

  found = search.find(tender, starts, steps, @rng.next(), panel)
  @steps_left -= found.steps_used
  found.award
}

// Does what `search.best_of` does, and draws a seed as the contest's other searches do.
fn Contest.best_of(edit self, tender: Tender, found: [Quantities]) -> Award {
  claim splits_tried() <= old @steps_left - @steps_left

  @search(tender, none, found, 0)
}

fn Contest.enter(edit self, tender: Tender, panel: Panel, start: Quantities, steps: Size) {
  claim splits_tried() <= old @steps_left - @steps_left

  award = @search(tender, panel, [start], steps)
  @tried.add(panel)
  @entries.push(Entry { panel, award })
  @entries.sort_by(entry => entry.award.rank())
  if @entries.size > best_entries + other_entries {
    @entries[best_entries..].sort_by(entry => full_cost(entry.award, @unit_values))
    @entries.truncate(best_entries + other_entries)
  }
}

// What the award would cost if its uncovered units were bought at twice their value, in hundredths
// of a cent.
fn full_cost(award: Award, unit_values: [Int]) -> Int {
  var cost = price_units_per_cent * award.cost().units
  for p, part in award.coverage { cost += 2 * part.uncovered * unit_values[p] }
  cost
}

// Adds, drops or swaps one supplier in the best entry for which that gives a new panel. Returns
// that panel, with the entry's award to start from.
fn Contest.next_panel(edit self, supplier_count: Size) -> (Panel, Quantities)? {
  for entry in @entries {
    used = suppliers_of(entry.award)
    members = used.members()
    changes = (members.size + 1) * (supplier_count + 1)
    start = @rng.below(changes)
    for k in 0..changes {
      // The leaver or the newcomer may be one past the end, which means nobody.
      change = (start + k) % changes
      leaver = members.get(change / (supplier_count + 1))
      s = change % (supplier_count + 1)
      newcomer: Size? = if s < supplier_count { s } else { none }
      if newcomer is not none and used.has(s) { continue }

      panel = used.after(Change { leaver, newcomer })
      if 0 < panel.size() <= @max_size and not @tried.has(panel) {
        return (panel, entry.award.quantities())
      }
    }
  }

  none
}

// Shares a quarter of the steps that are left among the best few entries.
fn Contest.run_round(edit self, tender: Tender, field: Size, least_steps: Size) {
  claim splits_tried() <= old @steps_left - @steps_left

  steps = @steps_left / (4 * field)
  if steps < least_steps { return }

  // Under tight caps, it's luck which short search covers the last units. So half of the places go
  // to the entries that would be cheapest if they did.
  @entries[min(field / 2, @entries.size)..].sort_by(
    entry => (entry.award.gaps().owed, full_cost(entry.award, @unit_values))
  )
  for at in 0..min(field, @entries.size) {
    entry = @entries[at]
    @entries[at].award = @search(tender, entry.panel, [entry.award.quantities()], steps)
  }

  @entries.sort_by(entry => entry.award.rank())
}
