// Splits one part among the members of a panel, by taking the cheapest units first. The sketches
// are made of these splits, which use no random numbers.
import ./drafts { Draft, Offer }
import ./panels { Panel }

// Orders what's promised of a part to the members, as far as the caps and its limit allow.
pub fn honor_contracts(edit draft: Draft, part: Size, panel: Panel) {
  for at in draft.needs[part].offers.sorted_by(at => -draft.offers[at].promised) {
    offer = draft.offers[at]
    if panel.has(offer.supplier) { draft.set(at, lawful_rise(draft, offer, offer.promised)) }
  }
}

// Adds to a part's orders from the members, the cheapest first, until it's covered and has its
// sources. It keeps the caps and the part's limit, and ignores minimum orders and discounts.
pub fn split_cheaply(edit draft: Draft, part: Size, panel: Panel, except: Size? = none) {
  members =
    draft.needs[part].offers.filter(at => panel.has(draft.offers[at].supplier) and at != except)
  for _ in 0..members.size {
    need = draft.needs[part]
    if need.shortage() <= 0 { break }

    // Under a limit, a smaller line would leave too much for the others.
    enough = need.shortage().ceil_div(max(1, need.max_lines - need.lines))
    (at, units) = cheapest_rise(
      draft,
      members,
      offer => (offer.units + enough, offer.units + need.shortage()),
    ) else break
    draft.set(at, units)
  }

  source_units = draft.needs[part].source_units
  for _ in draft.needs[part].sources..draft.needs[part].sources_wanted {
    (at, units) = cheapest_rise(draft, members, _ => (source_units, source_units)) else break
    if units >= source_units { draft.set(at, units) }
  }

  for at in members { draft.trim(at, spares_breaks: true) }
}

// Sets one offer, and has the cheapest of the members make up the difference. That's one split.
pub fn split_around(edit draft: Draft, at: Size, units: Int, panel: Panel) {
  draft.set(at, units)
  part = draft.offers[at].part
  for k in 0..draft.needs[part].offers.size {
    other = draft.needs[part].offers[k]
    is_in_the_way = draft.needs[part].lines > draft.needs[part].max_lines
    if is_in_the_way and other != at and draft.offers[other].promised == 0 { draft.set(other, 0) }
  }

  split_cheaply(edit draft, part, panel, at)
}

// `goals` gives the units that would do for an offer, and the most that are of any use. Returns the
// offer that comes nearest to the first, and then costs least for each useful unit, with its units.
fn cheapest_rise(draft: Draft, offers: [Size], goals: fn(Offer) -> (Int, Int)) -> (Size, Int)? {
  var best: (Size, Int)? = none, best_key = (Int.max_value(), 0.0)
  for at in offers {
    offer = draft.offers[at]
    (enough, wanted) = goals(offer)
    units = lawful_rise(draft, offer, wanted)
    useful = min(units, wanted) - offer.units
    if useful <= 0 { continue }
    added = offer.quote.goods(units)
      - offer.goods
      + offer.quote.freight_per_pack * ((units - offer.units) / offer.quote.pack_size)
    key = (max(0, enough - units), F64(added.units) / F64(useful))
    if key < best_key { (best, best_key) = ((at, units), key) }
  }

  best
}

// How far toward `wanted` an offer can rise, within its supplier's cap and its part's limit.
fn lawful_rise(draft: Draft, offer: Offer, wanted: Int) -> Int {
  need = draft.needs[offer.part]
  if offer.units == 0 and need.lines >= need.max_lines { return 0 }
  max(offer.units, min(offer.at_least(wanted), draft.units_within_cap(offer)))
}
