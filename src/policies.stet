// Lists a tender's policies, and lifts them, so that each can be given a cost.
part of tenders

// A restriction that comes from the buyer's side, and so has a cost worth knowing.
pub type Policy =
  | contract(supplier: Size, part: Size)
  | supplier_cap(supplier: Size)
  | part_cap(part: Size)
  | second_source(part: Size)
  | own_limit(part: Size)
  | limit_in_all
  | limit_per_part
  | smallest_share

// The part that this policy is about, if it's about just one.
pub fn Policy.part(self) -> Size? {
  match self {
    :contract(_, p) | :part_cap(p) | :second_source(p) | :own_limit(p) => p
    :supplier_cap(_) | :limit_in_all | :limit_per_part | :smallest_share => none
  }
}

pub spec fn is_in_force(tender: Tender, policy: Policy) -> Bool {
  match policy {
    :contract(s, p) => s < tender.suppliers.size
      and p < tender.parts.size
      and tender.suppliers[s].quotes.get(tender.parts[p].name) is some(quote)
      and quote.promised_share > 0
    :supplier_cap(s) => s < tender.suppliers.size and tender.suppliers[s].share_cap is not none
    :part_cap(p) => p < tender.parts.size and tender.parts[p].share_cap is not none
    :second_source(p) => p < tender.parts.size and tender.parts[p].is_critical
    :own_limit(p) => p < tender.parts.size and tender.parts[p].max_suppliers is not none
    :limit_in_all => tender.limits.max_suppliers is not none
    :limit_per_part => tender.limits.max_suppliers_per_part is not none
    :smallest_share => tender.limits.smallest_share > 0
  }
}

pub fn Tender.policies(self) -> List<Policy> {
  // Each policy is listed once, and nothing else is.
  claim every policy: Policy {
    result.count_of(policy) == (if is_in_force(self, policy) { 1 } else { 0 })
  }

  var policies = List<Policy>()
  for s, supplier in @suppliers {
    invariant is_listed_up_to(policies, self, s, 0, 0, s)

    if supplier.share_cap is not none { policies.push(:supplier_cap(s)) }
    for p, part in @parts {
      invariant is_listed_up_to(policies, self, s, p, 0, s + 1)

      quote = supplier.quotes.get(part.name) else continue
      if quote.promised_share > 0 { policies.push(:contract(s, p)) }
    }
  }

  for p, part in @parts {
    invariant is_listed_up_to(policies, self, @suppliers.size, 0, p, @suppliers.size)

    if part.share_cap is not none { policies.push(:part_cap(p)) }
    if part.is_critical { policies.push(:second_source(p)) }
    if part.max_suppliers is not none { policies.push(:own_limit(p)) }
  }

  if @limits.max_suppliers is not none { policies.push(:limit_in_all) }
  if @limits.max_suppliers_per_part is not none { policies.push(:limit_per_part) }
  if @limits.smallest_share > 0 { policies.push(:smallest_share) }
  policies
}

// How far `policies` has got: to the quote at (supplier, quote), and past so many parts and caps.
spec fn is_listed_up_to(
  listed: [Policy],
  tender: Tender,
  supplier: Int,
  quote: Int,
  parts: Int,
  caps: Int,
) -> Bool {
  every policy: Policy {
    is_passed = match policy {
      :contract(s, p) => s < supplier or (s == supplier and p < quote)
      :supplier_cap(s) => s < caps
      :part_cap(p) | :second_source(p) | :own_limit(p) => p < parts
      :limit_in_all | :limit_per_part | :smallest_share => false
    }

    listed.count_of(policy) == (if is_passed and is_in_force(tender, policy) { 1 } else { 0 })
  }
}

// Says that `relaxed` is the tender with these policies lifted, and with every other term as it
// was.
pub spec fn lifts_only(policies: [Policy], tender: Tender, relaxed: Tender) -> Bool {
  relaxed.source_share == tender.source_share
    and relaxed.limits == Limits {
      max_suppliers: if policies.has(:limit_in_all) { none } else { tender.limits.max_suppliers },
      max_suppliers_per_part: if policies.has(:limit_per_part) {
        none
      } else {
        tender.limits.max_suppliers_per_part
      },
      smallest_share: if policies.has(:smallest_share) { 0 } else { tender.limits.smallest_share },
    }
    and relaxed.parts.size == tender.parts.size
    and relaxed.suppliers.size == tender.suppliers.size
    and (every p, part in tender.parts {
      relaxed.parts[p] == Part {
        ..part,
        is_critical: part.is_critical and not policies.has(:second_source(p)),
        share_cap: if policies.has(:part_cap(p)) { none } else { part.share_cap },
        max_suppliers: if policies.has(:own_limit(p)) { none } else { part.max_suppliers },
      }
    })
    and (every p, part in tender.parts {
      is_freed = policies.has(:own_limit(p))
        or (policies.has(:limit_per_part) and part.max_suppliers is none)
      relaxed.part_limits[p] == if is_freed { none } else { tender.part_limits[p] }
    })
    and (every s, supplier in tender.suppliers {
      identical(relaxed.suppliers[s], Supplier {
        ..supplier,
        quotes: relaxed.suppliers[s].quotes,
        share_cap: if policies.has(:supplier_cap(s)) { none } else { supplier.share_cap },
      })
    })
    and every s, supplier in tender.suppliers {
      every p, part in tender.parts {
        quote = supplier.quotes.get(part.name)
        relaxed.suppliers[s].quotes.get(part.name)
          == if policies.has(:contract(s, p)) and quote is some(terms) {
            Quote { ..terms, promised_share: 0 }
          } else {
            quote
          }
      }
    }
}

pub proof fn lifting_changes_no_value(policies: [Policy], tender: Tender, relaxed: Tender) {
  require lifts_only(policies, tender, relaxed)

  claim every p, part in tender.parts {
    relaxed.unit_value(relaxed.parts[p]) == tender.unit_value(part)
  }
}

// The same tender, with these of its policies lifted.
pub fn Tender.without(self, policies: [Policy]) -> Tender {
  claim lifts_only(policies, self, result)

  var relaxed = copy self
  for done, policy in policies {
    invariant lifts_only(policies[..done], self, relaxed)

    match policy {
      :contract(s, p) => {
        edit quote = relaxed.suppliers[s].quotes.get(@parts[p].name)
          else panic("a contract is part of a quote")
        quote.promised_share = 0
      }
      :supplier_cap(s) => relaxed.suppliers[s].share_cap = none
      :part_cap(p) => relaxed.parts[p].share_cap = none
      :second_source(p) => relaxed.parts[p].is_critical = false
      :own_limit(p) => {
        relaxed.parts[p].max_suppliers = none
        relaxed.part_limits[p] = none
      }
      :limit_in_all => relaxed.limits.max_suppliers = none
      :limit_per_part => {
        relaxed.limits.max_suppliers_per_part = none
        relaxed.part_limits = relaxed.parts.map(part => part.max_suppliers)
      }
      :smallest_share => relaxed.limits.smallest_share = 0
    }
  }

  relaxed
}
