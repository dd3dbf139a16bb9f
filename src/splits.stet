// The split by caps: an award that needs no search, for suppliers whose caps add up to 100%.
import ./amounts { whole }
import ./awards { Quantities }
import ./tenders { Tender }

// Says that the caps add up to 100%, and that each supplier gets exactly its cap's share of every
// need. One that has no cap gets nothing.
pub spec fn is_split_by_caps(tender: Tender, units: Quantities) -> Bool {
  tender.suppliers.sum(supplier => supplier.share_cap?.units else 0) == 10_000
    and units.size == tender.suppliers.size
    and every s, supplier in tender.suppliers {
      units[s].size == tender.parts.size and every p, part in tender.parts {
        units[s][p] * 10_000 == part.need * (supplier.share_cap?.units else 0)
      }
    }
}

// Such caps leave no slack, so the search seldom finds a way to cover every need within them.
pub fn split_by_caps(tender: Tender) -> Quantities? {
  claim every units: Quantities {
    if is_split_by_caps(tender, units) { result == units }
  }

  split_by(tender, tender.suppliers.map(supplier => supplier.share_cap?.units else 0))
}

// The same, as if only these suppliers had bid.
pub fn split_among(tender: Tender, panel: [Size]) -> Quantities? {
  split_by(tender, List.filled_by(tender.suppliers.size, s => {
    if panel.has(s) { tender.suppliers[s].share_cap?.units else 0 } else { 0 }
  }))
}

fn split_by(tender: Tender, caps: [Int]) -> Quantities? {
  if caps.sum() != whole { return none }
  if caps.any(cap => tender.parts.any(part => part.need * cap % whole != 0)) { return none }
  caps.map(cap => tender.parts.map(part => part.need * cap / whole))
}
