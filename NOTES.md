# Notes

## Rules that must always hold
1. Every quantity that I order is a whole number of packs, within the supplier's capacity.
2. No order is below the supplier's minimum.
3. A discount or a price break counts only when my order really reaches its threshold.
4. No supplier gets more than its share cap, of one part or of the whole. For the whole, each part is
   valued as README.md says. A quote that I can't buy from changes no value, whatever its price, and
   nor does lifting a policy, or a limit that keeps a quote out.
5. No award breaks a limit that I set, on any budget or seed: on the suppliers in all, on the suppliers
   of one part, or on the smallest share.
6. I'm told of every need that's uncovered, every contract that isn't honored, and every critical
   part that has no second source, even where one of my limits is the cause. With `--csv`, an award
   that falls short has its rows printed, its gaps on standard error, and exit code 1.
7. What a policy is said to add is the difference from an award that I could really place without it,
   and that keeps every other policy and limit. The figure never comes from widening one of my gaps,
   unless its row says so.
8. The search stays within my step budget, and the same input gives me the same answer.
9. On any budget and seed, my award is no worse than either of these *floors*, if I could place it
   within my limits and every other rule.
   - The split by caps, where the suppliers' caps add up to exactly 100%. It gives each of them exactly
     its cap's share of every need.
   - Ordering every need from one supplier. Each need is rounded up to whole packs and to the quote's
     minimum units, and a need of zero isn't ordered.
10. With up to ten suppliers, no minimum orders and no policy but `max_suppliers`, the default budget
    covers every need whenever some allowed set of suppliers can.
11. The CSV's rows are the very award that the report gives for the same file, budget and seed, and each
    supplier's amounts add up to its total there, to the cent.

## Other rules

### The award
- When policies conflict, a capacity, a minimum order, a share cap or a limit never gives way. Within
  those, contracts come first, then covering the need, then second sources, and then cost.
- Shortfalls are compared in units, whatever the part. When a supplier's cap can't stretch to
  everything, that favors covering cheap parts.
- A contract that can't be honored, as when it's above a capacity or a cap, is met as nearly as it can
  be, and isn't refused as input.
- A supplier with a contract counts toward the limits like any other. A contract's line, or a second
  source's, has to reach the smallest share too.
- A supplier whose minimum order can be reached isn't shut out while a contract or a need depends on it,
  as far as the search can find a way. That may mean stopping a line just short of a price break.
- An award may buy surplus if a pack size, a minimum, a contract or another policy calls for it, or if
  reaching a price break or a discount lowers the total. Surplus is worth nothing, but it counts toward
  a cap, so even a cap of 100% forbids rounding one supplier's order up past the need.
- A critical part with a need of zero needs no source.
- A promised share, a second source's share and the smallest share round up to a unit, and a cap rounds
  down. Each line's goods round to the nearest cent, with a half going up, and a discount rounds down.

### The policies' table
- Each limit has a row, even if it makes no difference, but a smallest share of 0 has none. A part's own
  limit follows that part's other rows. After all the parts come the limit in all, the limit per part
  and the smallest share.
- Lifting a part's own limit frees that part of the general one too. Lifting the general one leaves the
  parts' own in force. Lifting any other policy changes no limit, so a critical part that was allowed
  two suppliers still is when its second source is lifted.
- If lifting a policy would allow the split by caps, that split counts in working out the policy's cost.
- A note on wider gaps says "and 1 more" for one other part.
- The report's last line warns that a policy may still have a cost just when some row shows 0.00 with
  no note. A note on wider gaps counts as one.

### The CSV
- A line whose goods round to 0.00 still has its row.
- Standard error is empty for a complete award. If the gaps can't be written there, that's lost output,
  and the exit code is 3.

### The input
- A limit on suppliers may be above the number of bidders. A limit on suppliers or a cap that's `null`
  isn't set.
- A critical part whose own limit is 1 is refused by name, even if its need is zero.
- Breaks and discounts may be in any order, but one that's worse than a lower tier is refused. So is a
  price of zero.
- Names can't be blank or have control characters, and two parts or two suppliers can't differ only in
  case. A quote has to spell its part's name exactly.
- To keep sums exact, a quantity or a charge is at most a trillion, a price a billion, and all the
  needs and capacities together are worth at most 100 trillion. There, a need counts at its part's value.
