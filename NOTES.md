# Notes

## Rules that must always hold
1. Every quantity that I order is a whole number of packs, within the supplier's capacity.
2. No order is below the supplier's minimum.
3. A discount or a price break counts only when my order really reaches its threshold.
4. No supplier gets more than its share cap, of one part or of the whole. For the whole, each part is
   valued as README.md says. A quote that I can't buy from changes no value, whatever its price, and
   nor does lifting a policy, or a limit that keeps a quote out.
5. I'm told of every need that's uncovered, every contract that isn't honored, and every critical
   part that has no second source, even where one of my limits is the cause. With `--csv`, an award
   that falls short has its rows printed, its gaps on standard error, and exit code 1.
6. What a policy is said to add is the difference from an award that I could really place without it,
   and that keeps every other policy and limit. The figure never comes from widening one of my gaps,
   unless its row says so.
7. The search stays within my step budget, and the same input gives me the same answer.
8. If the suppliers' caps add up to exactly 100%, and I could place the award that gives each of them
   exactly its cap's share of every need, then my award is no worse than that one. I could place
   it only if it keeps my limits.
9. No award breaks a limit that I set, on any budget or seed: on the suppliers in all, on the suppliers
   of one part, or on the smallest share.
10. The CSV's rows are the very award that the report gives for the same file, budget and seed.
11. Each supplier's amounts in the CSV add up to its total in that report, to the cent.
12. On any budget and seed, my award is no worse than ordering every need from one supplier, if I could
    place that. There, each need is rounded up to whole packs and to the quote's minimum units, and a
    need of zero isn't ordered.
13. With up to ten suppliers, no minimum orders and no policy but `max_suppliers`, the default budget
    covers every need whenever some allowed set of suppliers can.

## Other rules
- Shares are of the need, and not of the money spent. A part's cap and a contract are percentages of
  that part's need. A supplier's cap is a percentage of all the needs together, each at its part's value.
- When policies conflict, a capacity, a minimum order, a share cap or a limit never gives way. Within
  those, contracts come first, then covering the need, then second sources, and then cost. An award that
  falls short is still printed, with what it lacks.
- A supplier with a contract counts toward the limits like any other. A contract's line, or a second
  source's, has to reach the smallest share too.
- Each limit has a row in the policies' table, even if it makes no difference. A smallest share of 0 has
  none. A part's own limit follows that part's other rows. After all the parts come the limit in all,
  the limit per part and the smallest share.
- Lifting a part's own limit frees that part of the general one too. Lifting the general one leaves the
  parts' own in force. Lifting any other policy leaves every limit as it was, so a critical part that
  was allowed two suppliers still is when its second source is lifted.
- A limit on suppliers may be above the number of bidders. One that's `null` isn't set, as with a cap.
  A critical part whose own limit is 1 is refused by name, even if its need is zero.
- A supplier whose minimum order can be reached isn't shut out while a contract or a need depends on it,
  as far as the search can find a way. That may mean stopping a line just short of a price break.
- A contract is binding, so it's honored even if that takes surplus, which is shown.
- An award may also buy surplus if a pack size, a minimum or another policy calls for it, or if reaching
  a price break or a discount lowers the total. The surplus counts as worth nothing, and has no limit
  where a need or a policy calls for it. Of two awards that tie, either may be given, even one with surplus.
- A second source has at least 10% of the part's need, unless the buyer sets another share.
- Beyond rules 8, 12 and 13, the search only tries to cover a need, and states what it leaves.
- If lifting a policy would allow the split in rule 8, that split counts in working out the policy's cost.
- If any row of the policies' table shows 0.00 with no note on gaps, the report's last line warns that
  the policy may still have a cost. Otherwise there's no such line.
- Shortfalls are compared in units, whatever the part. When a supplier's cap can't stretch to
  everything, that favors covering cheap parts.
- A contract that can't be honored, as when it's above a capacity or a cap, is met as nearly as it can
  be, and isn't refused as input.
- A promised share, a second source's share and the smallest share round up to a unit, and a cap rounds
  down. Surplus counts toward a cap, so even a cap of 100% forbids rounding one supplier's order up past
  the need.
- Each line's goods round to the nearest cent, with a half going up. A discount rounds down.
- Breaks and discounts may be in any order, but one that's worse than a lower tier is refused. So is a
  price of zero.
- Names can't be blank or have control characters, and two parts or two suppliers can't differ only in
  case. A quote has to spell its part's name exactly.
- In the CSV, a line whose goods round to 0.00 still has its row, and units include any surplus.
- With `--csv`, standard error is empty for a complete award. If the gaps can't be written there, that's
  lost output, and the exit code is 3.
- A row's note on wider gaps counts as a note on gaps. It says "and 1 more" for one other part.
- A critical part with a need of zero needs no source.
- To keep sums exact, a quantity or a charge is at most a trillion, a price a billion, and all the
  needs and capacities together are worth at most 100 trillion. There, a need counts at its part's value.
