# Splitting an order among suppliers

A library, and a small command, that award a factory's yearly purchases among competing suppliers.
Given the needs and the quotes, it searches within a step budget for a cheap award, and prints the
orders, anything that's left uncovered, and what each policy adds to the cost.

    stet build
    tmp/main examples/factory.json
    tmp/main examples/factory.json --steps 1000000 --seed 2

The example has six suppliers. Its report ends like this:

    Every need is covered, every contract is honored, and every critical part has a second source.

    What each policy adds to the cost
      Policy                            Adds about
      Share cap on Ashby                    576.67
      Contract with Dalton for Housing    1,108.10
      Share cap on Eastgate                   0.00
      Second source for Bearing              88.75
      Share cap for Shaft seal              468.05
      Second source for Motor                 0.00
      All of these together               3,811.95

    This is the best found in 20,000,000 steps. A better award may exist.
    A policy shown at 0.00 may still have a cost: no saving was found without it.

The exit code is 0 for a complete award, and 1 for one that leaves a need uncovered, a contract short
or a critical part without a second source. It's 2 for bad input, and 3 if output was lost.

## The orders as CSV
`--csv` prints the orders for a purchasing system to import, in place of the report. They're the award
that the report gives for the same file, `--steps` and `--seed`.

    tmp/main examples/factory.json --csv > orders.csv

That file begins:

    supplier,kind,part,packs,units,price,amount
    Ashby,goods,Bearing,152,7600,3.8500,29260.00
    Ashby,goods,Motor,41,246,118.0000,29028.00
    Ashby,goods,Housing,70,1680,15.4000,25872.00
    Ashby,discount,,,,,-4208.00
    Ashby,freight,,,,,1474.00

Suppliers and parts come in the input's order. A supplier has a `goods` row for each part that it gets,
with the price of one unit after any break. Then come its discount and all its freight, each unless it's
0.00. Its amounts add up to its total in the report.

The text is UTF-8, and each row ends with a line feed. Names are spelled as in the input, and quoted only
if they have a comma or a double quote. So a spreadsheet may take one that starts with `=` for a formula.

The exit codes are the same. **An award that falls short still has its rows printed**, and the report's
"What this award lacks" goes to standard error, so look there before you import them.
**`--csv` doesn't point surplus out.** It's in the units, and only the report's "Needs" table shows it.

## The input
It's a JSON file like [examples/factory.json](examples/factory.json), or `-` for standard input.
Quantities are in units, prices are for one unit, and shares are percentages. The fields in bold are
required, and an unknown field is refused. A refusal for a mistake inside a quote names its part.

| In | Field | Meaning |
|-|-|-|
| the file | **parts**, **suppliers** | Two lists |
| | second_source_share | How much of a need makes a supplier count as a source. It's 10 by default |
| | max_suppliers | The most suppliers that may get any order |
| | max_suppliers_per_part | The most suppliers that may get any of one part. For a critical part, 1 means 2 |
| | smallest_share | Each line that's ordered is at least this much of its part's need. It's 0 by default |
| a part | **name**, **need** | |
| | critical | If true, the part should have two sources |
| | share_cap | The most of this need that any one supplier may get |
| | max_suppliers | This part's own limit, in place of max_suppliers_per_part. A critical part's can't be 1 |
| a supplier | **name**, **quotes** | The quotes are keyed by the part's name |
| | freight | A charge that's paid once, if it gets any order |
| | minimum_order | The least that its goods may cost, if it gets any order |
| | discounts | A list of `{"from", "percent"}`. Once its goods cost `from`, that's taken off them all |
| | share_cap | The most that it may supply of all the needs, each at its part's value, as below |
| a quote | **price**, **capacity** | A price has up to four decimal places |
| | pack_size, freight_per_pack | The pack size is 1 by default |
| | minimum_units | The least that may be ordered, if any is |
| | breaks | A list of `{"from", "price"}`. From that many units, they all have that price |
| | promised_share | How much of the need an existing contract promises to this supplier |

"Goods" means their cost after price breaks, and before the discount and freight. [NOTES.md](NOTES.md)
says what gives way when policies conflict.

### Surplus
**Surplus has no limit where a need or a policy calls for it.** To cover one last unit, honor a contract
or get a second source, the award may fill a supplier's whole minimum order with parts that you don't
need. And of two awards that tie, either may be given, even one with surplus: if 100 units at a price
break cost the same as the 80 that you need, you may get 100.

### Limits on how finely it's split
The two `max_suppliers` fields, `max_suppliers_per_part` and `smallest_share` are the *limits*. A limit
on suppliers is a whole number, 1 or more, and even one unit makes a supplier count. Like a cap, a limit
never gives way, and the report states whatever it leaves short. Each has a row in the policies' table.
With `"max_suppliers": 3`, `"max_suppliers_per_part": 2` and `"smallest_share": 10`, the example costs
188,839.25, and "Limit on suppliers in all" adds 2,817.45 of that.

### A part's value
A supplier's cap, and "Share of needs" in the report, add up different parts by their values:
- A quote offers its capacity, rounded down to whole packs. It's ignored if that's zero, or below its
  own minimum units.
- The quotes are taken from the lowest list price up, adding what they offer. The part's value is the
  list price of the first at which the sum is at least half of the need. If all of them together offer
  less than the need, half of what they offer is used in its place.
- A part with no such quote has a value of zero.

Nothing else affects a value, so no limit changes one, and nor does lifting a policy. The rule has two
weaknesses. **The share isn't one of money spent**, so a supplier may get more of your spending than
its cap. And a quote still counts if only a cap, a limit or its supplier's minimum order keeps it out,
so a low quote of that kind for half of the need does lower the part's value.

## How far to trust the figures
The search doesn't promise the cheapest award, or that a gap can't be closed. If one surprises you,
try more steps or another seed. A step tries one new split of one part, and the budget covers the
policies' searches too.

It starts with *sketches*. Each takes one set of suppliers, buys every part from the cheapest of them,
and then lifts them to their minimum orders. The best sketch is improved a few parts at a time. On any
budget, the award is also compared with ordering every need from one supplier, rounded up to whole packs
and to the quote's minimum units, and is **never worse than that** if you could place it.

The default budget takes about 10 seconds or less for six suppliers and up to 200 parts, with or without
limits. Time and memory then grow with parts times policies: 2,000 parts with 1,000 policies took a
minute and 950 MB, and about 80 seconds with limits.

### What the search can still miss
- **The best set of suppliers.** Sets are compared by their sketches, which don't aim for discounts or buy
  surplus to reach a break. With more than ten suppliers, or thousands of parts, only some are tried.
- **A cover.** With up to ten suppliers, no minimum orders and no policy but `max_suppliers`, the default
  budget covers every need whenever some allowed set can. Beyond that it only tries.
- **A minimum order** that can only just be reached, or the cheapest way to reach it. In the tests, a
  minimum that's 0.1% under a planted order is reached on up to 1,000 parts, past price breaks, caps
  and a limit per part. A smaller budget or a larger tender may shut the supplier out, or buy surplus.
- **The last units under tight caps**, as below. It may then pay one more supplier's freight to cover them.
- **Savings that need several parts to move at once**, in the award or in a policy's figure.

### Tight caps
Suppliers' caps that add up to exactly 100% leave no slack. So the award is also compared with the
*split by caps*, which gives each capped supplier exactly its cap's share of every need, and the better
one is kept. That helps only if you could place that split: every share has to be a whole number of
packs, within the capacities, the minimums, the parts' caps and the limits. **In other tight tenders,
the search may still leave a pack uncovered that could be bought**, as when a share isn't whole or the
caps add up to just over 100%. The same split is tried for smaller sets whose caps add up to 100%, such
as any two suppliers that are capped at 50%.

### Policies' figures
A policy's cost is the difference from the best award that was found with only that policy lifted. So
the costs needn't add up, and each is an estimate. On made-up tenders of 30 and 200 parts, changing
the seed moved the total by up to 0.2%. On four of 40 parts with caps and discounts, a policy's cost
differed from that of far longer searches by about 0.03% of the total on average, and by up to 0.7%.
That can be more than the policy's whole cost, so **0.00 means that no saving was found**: about one
in ten of the policies that cost over 0.02% of the total was shown so. The savings that get missed
are mostly those that need several parts to move together. Before you act on a figure, try more steps
and several seeds.

A policy that's the only reason to use a supplier is charged with that supplier's freight. On 16 tenders
with every kind of term, a contract that cost 3% to 4% of the total was shown too low by at most 0.85% of
the total. If two policies each keep the same supplier, neither is charged with it, and the freight shows
only in "All of these together".

When your award falls short, the one that it's compared with may fall short elsewhere. It has a *wider
gap* on a part if it leaves more of that part uncovered, is shorter on one of its contracts, or lacks more
of its sources. Lifted policies don't count. The row's note then ends like `without it, a wider gap on
Motor and 2 more`, which names the first such part in the file. **Some of that figure may come from
giving those parts up.** In the library, they're the comparison's `wider_gaps`.

### With limits
Any limit makes the search try many sets of suppliers briefly, and spend longer on the best. So a limit
that makes no difference can still change the award, and may even make it a little cheaper.

slow/panels.py compares the award with the best from trying each allowed set in turn, where every set
gets a short search and the best four get the whole budget. It makes up 28 tenders of six suppliers and
40 to 200 parts, with `max_suppliers` from 2 to 5, and runs each with two seeds:

| Tenders | Runs | Cost above that best | Gaps |
|-|-|-|-|
| Every need can be met | 28 | At most 0.15% | None |
| Caps, capacities and contracts leave gaps | 28 | At most 0.29% | Wider in 7 runs, by at most 0.04% of the uncovered units |

Two other runs covered a few more units than that best, but lacked one or two more second sources.

The figures below were measured before the search had sketches, and haven't been measured again.

Further trials found one weak spot: **a set of suppliers whose caps add up to exactly 100%**, such as any
two that are capped at 50%. That set's split by caps is tried too, but one of 16 runs was 1% dearer than
the best, and four left a unit uncovered that could be bought. With 30 suppliers, only some sets can be
tried, and the seed moved the total by up to 1%.

A policy's cost is rougher when lifting it would change the set of suppliers. The worst figure seen for
"Limit on suppliers in all" was too low by 0.75% of the total, and it showed 0.00 for savings of up to
0.3%.

## The library
```stet
import /src/bids { Quote, Supplier }
import /src/plans
import /src/reports
import /src/tenders { Part, Tender }

fn bidder(name: Str, quote: Quote) -> Supplier {
  Supplier { name, quotes: Map.of_pairs([("seal", quote)]) }
}

fn main() {
  tender = Tender.new(
    [Part { name: "seal", need: 1000, is_critical: true }],
    [
      bidder("Acme", Quote { price: 2, capacity: 5000, pack_size: 100 }),
      bidder("Bell", Quote { price: 3, capacity: 5000 }),
    ],
  )

  plan = plans.make(tender, steps: 10_000)
  Console.print("{plan.award.quantities()} costs {plan.award.cost()}")  // [[900], [100]] costs 2100.00
  Console.print(reports.text(tender, plan))
}
```
`exports.csv(tender, plan)`, from /src/exports, gives the text that `--csv` prints. It has no gaps in it,
so ask `plan.award.is_complete()`, or get them in words from `reports.gaps_section(tender, plan.award)`.

`tenders.from_json` reads a tender, and `awards.check` prices quantities that you chose yourself, or
says which rule or limit they break. To set limits, pass `Tender.new` something like
`limits: tenders.Limits { max_suppliers: 3, smallest_share: 10 }`, or give a Part its `max_suppliers`.
The search is in `sketches`, `minimums`, `panels`, `search`, `moves` and `drafts`, and its answers go
through that same check.

## What's proved
The proofs are about the plan's figures, once the file and the options have been read. They cover the
calls that return. Printing those figures, in the report or as CSV, is only tested.

**It isn't proved that the award is cheap, that it covers all that could be covered, or that a policy's
cost is near the truth,** apart from the two floors below.

The search's moves aren't proved to be lawful. These rules are **checked on every call**, and the
program stops if one is broken. It's proved that the check passes just the awards that meet them:
- Every quantity is a whole number of packs, within the quote's capacity.
- No order is below a quote's or a supplier's minimum.
- No supplier exceeds a part's share cap, or its own, with each part at its value.
- No more suppliers get an order, or any of one part, than the limits allow, and no line is below the
  smallest share.

These are **proved** of every plan:
- Each part's value follows the rule above. A quote that the rule ignores changes no value, whatever
  its price, and nor does lifting a policy.
- A part's limit on suppliers is its own if it has one, and otherwise the general one, where 1 means 2
  for a critical part. No critical part's is 1.
- A price break or a discount is applied only if its threshold is reached, and then the best one is.
- Each order's goods, discount, freight and total are right to the cent, and so is the award's cost.
  No order's total is negative, and a supplier that gets nothing charges nothing.
- The award records each part's uncovered units, the units that each contract is short, and the
  sources that a critical part lacks.
- The award counts as complete just when its orders cover every need, honor every contract and give
  every critical part two sources. Just then, the report's section on gaps says "Every need is
  covered". The command exits with 0 for a complete award and 1 for any other, unless output was lost.
- If the suppliers' caps add up to exactly 100% and the split by caps could be placed within the
  limits, the award is no worse than it, by contracts, cover, second sources and then cost. That holds
  for any budget and seed.
- In the same way, the award is no worse than ordering every need from any one supplier, if you could
  place that.
- Every policy, and so every limit, gets one cost. If there are several, there's also one for them all.
- A policy's cost is the difference from an award that you could really place with just that policy
  lifted. That may be the same award, which gives 0.00. Lifting a part's own limit on suppliers frees
  that part of the general one too.
- Each comparison lists just the parts on which that other award has a wider gap than yours. The note
  that's printed from the list is only tested.
- The search ends, and tries no more splits than its budget, counting the policies' searches. That
  isn't a limit on time: setting up each search, loading a whole award and checking one take no steps.
- No two parts, and no two suppliers, have exactly the same name.
- The rows that are worked out for the CSV have one `goods` row for each line that's ordered, with its
  units and its amount, and no other `goods` row. A supplier's rows add up to its total, to the cent.
- With `--csv`, if the award isn't complete, the command writes the report's section on gaps to standard
  error, or else exits with 3. That the section lists every gap is only tested.

The compiler checks that making a plan uses no clock, file or outside randomness, so the same input,
budget and seed give the same answer.

These are **only tested**:
- The search finds a good award, and honors contracts and second sources where it can. It matches
  exact answers on small tenders with every kind of rule, and on 40 and 60 parts without discounts,
  minimum orders or suppliers' caps. With limits, test/limits.py does the same on 40 and 200 parts, and
  checks each policy's figure there to 0.1% of the total.
- It reaches hard minimum orders, pays no needless freight, and charges a policy with the freight that
  only it calls for. test/by_hand.py has cases that were worked out by hand, and test/planted.py draws
  tenders of each kind around a known award. slow/large_tenders.sh runs them with more seeds and parts.
- Some allowed set of up to ten suppliers is found to cover every need, if there is one and there are no
  minimum orders or other policies.
- A policy's cost is close to the truth, its note on gaps is right, and it's never said to make the
  award better. test/policy_costs.py compares the figures with exact answers on those tenders of 40
  parts. With every kind of term, it can only compare them with this program's own longer searches.
  On up to 500 parts, test/plain_savings.py checks that no figure is below what handing one printed
  line to another supplier would save.
- The search's answer always passes the check, and no accepted tender overflows.
- Reading the input, refusing bad input, and naming the part of a quote that's wrong. Which limit, part
  and supplier the check's refusal names.
- The printed report, with its list of gaps, its shares and its warning about 0.00. test/support/audit.py takes
  the quantities from it, and works out every other row independently. In the policies' table it checks
  the names and the signs, since the awards behind those figures aren't printed.
- The CSV's text: its order, names, packs, prices, discount and freight rows, quoting and number formats,
  and that it's the report's award. test/csv_orders.py retypes the printed report, compares that with it
  byte for byte, and adds it up.
