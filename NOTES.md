# Notes

## Open questions
SPEC.md leaves these open. Each is followed by what the program does today.
- **What is a share a share of?** Of the need, and not of the money spent. A part's cap and a
  contract are percentages of that part's need. A supplier's cap is a percentage of all the needs
  together, with each part valued at its lowest list price. A share of spending could be brought
  under its cap by buying useless stock from someone else.
- **Should a quote that can't be used set a part's value?** It does. If someone quotes 0.01 for motors
  with a capacity of 0, motors count for almost nothing in every supplier's cap. A supplier capped at
  30% can then get 91% of the spending, and be shown at 0.10%. The alternatives are to use the median
  list price, or to let the buyer give each part a value.
- **What gives way when the policies conflict?** Never a capacity, a minimum order or a share cap.
  Within those, contracts come first, then covering the need, then second sources, and then cost.
  An award that falls short is still printed, with what it lacks.
- **Is a contract worth any amount of surplus?** Yes. To honor a promise of 5 units to a supplier with
  a large minimum order, the award buys 5,000 where 100 are needed. The report shows the surplus and
  the contract's cost. The alternative is to limit the surplus, and report the contract as short.
- **Must a need be covered whenever it can be?** No, the search only tries. With two suppliers capped
  at 50% each, or five at 20%, it may leave a pack uncovered and exit with 1, though an even split
  would cover everything. To promise that, it would need an exact solver.
- **Should the report warn that a policy's cost is rough?** It only says "Adds about". A 0.00 may mean
  that no saving was found, above all with a small budget, and only README.md says so.
- **May an award buy more than is needed?** Yes, if a pack size, a minimum or a policy calls for it,
  or if reaching a price break or a discount lowers the total. The surplus is given no value.
- **How much makes a second source?** 10% of the part's need, unless the buyer sets another share.

## Rules that must always hold
1. Every quantity that I order is a whole number of packs, within the supplier's capacity.
2. No order is below the supplier's minimum.
3. A discount or a price break counts only when my order really reaches its threshold.
4. No supplier gets more than its share cap, of one part or of the whole.
5. I'm told of every need that's uncovered, every contract that isn't honored, and every critical
   part that has no second source.
6. What a policy is said to add is the difference from an award that I could really place without it.
7. The search stays within my step budget, and the same input gives me the same answer.

## Other rules
- Shortfalls are compared in units, whatever the part. When a supplier's cap can't stretch to
  everything, that favors covering cheap parts.
- A contract that can't be honored, as when it's above a capacity or a cap, is met as nearly as it can
  be, and isn't refused as input.
- A promised share and a second source's share round up to a unit, and a cap rounds down. Surplus
  counts toward a cap, so even a cap of 100% forbids rounding one supplier's order up past the need.
- Each line's goods round to the nearest cent, with a half going up. A discount rounds down.
- Breaks and discounts may be in any order, but one that's worse than a lower tier is refused. So is a
  price of zero.
- Names can't be blank or have control characters, and two parts or two suppliers can't differ only in
  case. A quote has to spell its part's name exactly.
- A critical part with a need of zero needs no source.
- To keep sums exact, a quantity or a charge is at most a trillion, a price a billion, and all the
  needs and capacities together are worth at most 100 trillion.
