# Splitting an order among suppliers

This program helps a buyer to award a factory's yearly purchases among competing suppliers. You give it
your needs and their quotes. It searches for a cheap award that honors your contracts, keeps a second
source for each critical part and stays within your caps and limits. It then prints the orders, anything
that they leave uncovered, and what each of those *policies* adds to the cost. It's a library with a
small command.

## Running it
Build the program, and give it a JSON file:

    stet build
    tmp/main examples/small.json

Here is that file, which you can copy and fill with your own parts and quotes. Gears are critical, so
they need two sources, and a contract promises Bell 20% of the seals.

    {
      "parts": [
        {"name": "Gear", "need": 1000, "critical": true},
        {"name": "Seal", "need": 500}
      ],
      "suppliers": [
        {"name": "Acme", "freight": 50, "quotes": {
          "Gear": {"price": 10, "capacity": 2000, "pack_size": 100},
          "Seal": {"price": 2, "capacity": 1000}}},
        {"name": "Bell", "quotes": {
          "Gear": {"price": 11, "capacity": 2000},
          "Seal": {"price": 2.5, "capacity": 1000, "promised_share": 20}}}
      ]
    }

After a few seconds, it prints an order from Acme for 900 gears and 400 seals, and one from Bell for 100
of each. They cost 11,200.00 in all, and the report ends like this:

    Every need is covered, every contract is honored, and every critical part has a second source.

    What each policy adds to the cost
      Policy                       Adds about
      Contract with Bell for Seal       50.00
      Second source for Gear           100.00
      All of these together            150.00

    This is the best found in 20,000,000 steps. A better award may exist.

[examples/factory.json](examples/factory.json) is a fuller example, with six suppliers, price breaks,
discounts and caps. `--steps` sets the search's budget, and another `--seed` makes it search differently.
The same file, budget and seed always give the same answer.

    tmp/main examples/factory.json --steps 1000000 --seed 2

The exit code is 0 for a complete award, and 1 for one that leaves a need uncovered, a contract short
or a critical part without a second source. It's 2 for bad input, and 3 if output was lost.

### The orders as CSV
`tmp/main examples/small.json --csv` prints the same award for a purchasing system to import, in place
of the report. The exit codes are the same.

    supplier,kind,part,packs,units,price,amount
    Acme,goods,Gear,9,900,10.0000,9000.00
    Acme,goods,Seal,400,400,2.0000,800.00
    Acme,freight,,,,,50.00
    Bell,goods,Gear,100,100,11.0000,1100.00
    Bell,goods,Seal,100,100,2.5000,250.00

Suppliers and parts come in the input's order. A supplier has a `goods` row for each part that it gets,
with the price of one unit after any break. Then come a negative `discount` row and a `freight` row for
all its freight, each unless it's 0.00. The text is UTF-8, and each row ends with a line feed. Names are
spelled as in the input, and quoted only if they have a comma or a double quote.

## The input
The input is a JSON file, or `-` for standard input. Quantities are in units, prices are for one unit,
and shares are percentages. The fields in bold are required, and an unknown field is refused. A refusal
for a mistake inside a quote names its part.

| In | Field | Meaning |
|-|-|-|
| the file | **parts**, **suppliers** | Two lists |
| | second_source_share | How much of a need makes a supplier count as a source. It's 10 by default |
| | max_suppliers | The most suppliers that may get any order |
| | max_suppliers_per_part | The most suppliers that may get any of one part. For a critical part, 1 means 2 |
| | smallest_share | Each line that's ordered is at least this much of its part's need. It's 0 by default |
| a part | **name**, **need** | |
| | critical | If true, the part should have two sources |
| | share_cap | The most of this need that any one supplier may get |
| | max_suppliers | This part's own limit, in place of max_suppliers_per_part. A critical part's can't be 1 |
| a supplier | **name**, **quotes** | The quotes are keyed by the part's name |
| | freight | A charge that's paid once, if it gets any order |
| | minimum_order | The least that its goods may cost, if it gets any order |
| | discounts | A list of `{"from", "percent"}`. Once its goods cost `from`, that's taken off them all |
| | share_cap | The most that it may supply of all the needs, each at its part's value, as below |
| a quote | **price**, **capacity** | A price has up to four decimal places |
| | pack_size, freight_per_pack | The pack size is 1 by default |
| | minimum_units | The least that may be ordered, if any is |
| | breaks | A list of `{"from", "price"}`. From that many units, they all have that price |
| | promised_share | How much of the need an existing contract promises to this supplier |

"Goods" means their cost after price breaks, and before the discount and freight.

The two `max_suppliers` fields, `max_suppliers_per_part` and `smallest_share` are the *limits*. A limit
on suppliers is a whole number, 1 or more, and even one unit makes a supplier count. Caps and limits never
give way, and the report states whatever they leave short. [NOTES.md](NOTES.md) says what does give way
when policies conflict, and has the finer rules.

### A part's value
A supplier's cap, and "Share of needs" in the report, add up different parts by their values:
- A quote offers its capacity, rounded down to whole packs. It's ignored if that's zero, or below its
  own minimum units.
- The quotes are taken from the lowest list price up, adding what they offer. The part's value is the
  list price of the first at which the sum is at least half of the need. If all of them together offer
  less than the need, half of what they offer is used in its place.
- A part with no such quote has a value of zero.

Nothing else affects a value, so no limit changes one, and nor does lifting a policy.

## Before you act on an award
- **An award that falls short still has its CSV rows printed.** The exit code is 1, and the report's
  "What this award lacks" goes to standard error, so look there before you import the rows.
- **Surplus has no limit where a need or a policy calls for it.** To cover one last unit, honor a contract
  or get a second source, the award may fill a supplier's whole minimum order with parts that you don't
  need. Of two awards that tie, you may get either, even the one with surplus.
- **`--csv` doesn't point surplus out.** It's in the units, and only the report's "Needs" table shows it.
- **A spreadsheet may take a name in the CSV for a formula**, if it starts with `=`.
- **A supplier's cap isn't a share of the money spent**, so a supplier may get more of your spending than
  its cap. A quote also counts toward a part's value when only a cap, a limit or a minimum order keeps it
  out. So a low quote of that kind for half of the need lowers the value.
- **A policy's cost is an estimate.** It's the difference from the best award that was found with only
  that policy lifted, so the costs needn't add up. The error can be more than the policy's whole cost, and
  **0.00 means only that no saving was found**. If two policies each keep the same supplier, its freight
  shows only in "All of these together".
- **A policy's figure may come from giving something up.** When your award falls short, the one that it's
  compared with may have a *wider gap* on a part. That is, it leaves more of the part uncovered, is shorter
  on one of its contracts, or lacks more of its sources. Lifted policies don't count. The row's note then
  ends like `without it, a wider gap on Motor and 2 more`, which names the first such part in the file.

## What the search can still miss
The search doesn't promise the cheapest award, or that a gap can't be closed. If an award or a figure
surprises you, try more steps and several seeds. A step tries one new split of one part, and the budget
covers the policies' searches too. The default takes about 10 seconds for six suppliers and 200 parts.
Time and memory grow with parts times policies, even with `--csv`, so thousands of each can take minutes
and gigabytes.

- **It may miss the best set of suppliers.** It compares sets by rough sketches, which don't aim for
  discounts or price breaks. With more than ten suppliers, or thousands of parts, it tries only some sets.
- **It may leave a need uncovered that could be bought.** With up to ten suppliers, no minimum orders and no
  policy but `max_suppliers`, the default budget covers every need whenever some allowed set can. Beyond
  that it only tries.
- **It may miss a minimum order that can only just be reached**, or the cheapest way to reach it. It then
  shuts the supplier out, or buys surplus.
- **It may miss the last units under tight caps**, or pay one more supplier's freight to cover them. Caps
  are tight when all of them, or those of a set that the limits allow, add up to 100% or just over. Where
  they add up to exactly 100%, it also tries the *split by caps*, which gives each supplier its cap's share
  of every need. That helps only if those shares are whole packs and break no other rule.
- **It may miss a saving that needs several parts to move at once**, in the award or in a policy's figure.
  A figure is roughest when lifting the policy would change the set of suppliers, so "Limit on suppliers
  in all" may be too low.
- **Any limit changes how it searches.** So a limit that makes no difference can still change the award,
  and may even make it a little cheaper.

## The library
```stet
import /src/bids { Quote, Supplier }
import /src/plans
import /src/reports
import /src/tenders { Part, Tender }

fn bidder(name: Str, quote: Quote) -> Supplier {
  Supplier { name, quotes: Map.of_pairs([("seal", quote)]) }
}

fn main() {
  tender = Tender.new(
    [Part { name: "seal", need: 1000, is_critical: true }],
    [
      bidder("Acme", Quote { price: 2, capacity: 5000, pack_size: 100 }),
      bidder("Bell", Quote { price: 3, capacity: 5000 }),
    ],
  )

  plan = plans.make(tender, steps: 10_000)
  Console.print("{plan.award.quantities()} costs {plan.award.cost()}")  // [[900], [100]] costs 2100.00
  Console.print(reports.text(tender, plan))
}
```
`exports.csv(tender, plan)`, from /src/exports, gives the text that `--csv` prints. It has no gaps in it,
so ask `plan.award.is_complete()`, or get them in words from `reports.gaps_section(tender, plan.award)`.

`tenders.from_json` reads a tender, and `awards.check` prices quantities that you chose yourself, or
says which rule or limit they break. To set limits, pass `Tender.new` something like
`limits: tenders.Limits { max_suppliers: 3, smallest_share: 10 }`, or give a Part its `max_suppliers`.
A plan's `comparisons` have each policy's `added_cost`, and the parts that have `wider_gaps`.

## What's proved, and what's only tested
The proofs are about the plan's figures, once the file and the options have been read. They cover the
calls that return. **It isn't proved that the award is cheap, that it covers all that could be covered,
or that a policy's cost is near the truth,** apart from the two floors below.

The search's moves aren't proved to be lawful. These rules are **checked on every call**, and the
program stops if one is broken. It's proved that the check passes just the awards that meet them:
- Every quantity is a whole number of packs, within the quote's capacity.
- No order is below a quote's or a supplier's minimum.
- No supplier exceeds a part's share cap, or its own, with each part at its value.
- No more suppliers get an order, or any of one part, than the limits allow, and no line is below the
  smallest share.

These are **proved** of every plan:
- Each part's value, and its limit on suppliers, follow the rules above. No ignored quote or lifted policy
  changes a value. No two parts, and no two suppliers, have exactly the same name.
- A price break or a discount is applied only if its threshold is reached, and then the best one is.
- Each order's goods, discount, freight and total are right to the cent, and so is the award's cost.
  No order's total is negative, and a supplier that gets nothing charges nothing.
- The award records every uncovered unit, short contract and missing source. It's complete just when
  there's none, and just then does the report's section on gaps say "Every need is covered". The command
  exits with 0 for a complete award and 1 for any other, unless output was lost.
- On any budget and seed, the award is no worse than two floors, by contracts, cover, second sources and
  then cost. One is the split by caps, when all the suppliers' caps add up to exactly 100%. The other is
  ordering every need from any one supplier. Each counts only if you could place it.
- Every policy gets one cost, and if there are several, so do they all together. A cost is the difference
  from an award that you could really place with just that lifted, which may be the same award. The plan
  lists just the parts on which that award has a wider gap than yours.
- The search ends, and tries no more splits than its budget. That isn't a limit on time, since setting up
  a search, loading a whole award and checking one take no steps.
- The rows that are worked out for the CSV have one `goods` row for each line that's ordered, with its
  units and its amount, and no other. A supplier's rows add up to its total, to the cent. With `--csv`, an
  incomplete award's section on gaps is written to standard error, or else the command exits with 3.

The compiler also checks that making a plan uses no clock, file or outside randomness.

These are **only tested**:
- The search finds a good award, and honors contracts and second sources where it can. It's compared with
  exact answers on small tenders of every kind, and on up to 200 parts where only freight and limits tie
  the parts together. On larger tenders, it has to match awards that were planted or worked out by hand.
- It covers every need if some allowed set of up to ten suppliers can, as described above.
- A policy's cost is close to the truth, and its printed note on gaps is right. On large tenders with
  discounts and caps, it's compared only with longer searches, and with moving one line by hand.
- The search's answer always passes the check, and no accepted tender overflows.
- The input is read correctly, and bad input is refused with the right names.
- The report is printed correctly, with all its gaps and warnings. An independent audit takes its
  quantities and works out every other row, though of the policies' figures it checks only the signs.
- The CSV's text is correct, and is the same award as the report's.

## Working on the code
`plans.make` runs the stages in order, and is the place to start reading.

| Modules in src/ | Their job |
|-|-|
| `tenders`, `bids`, `values`, `amounts` | They describe the problem. `policies` and `tender_files` are parts of `tenders` |
| `awards`, `orders`, `coverage` | They check and price every award, whatever proposed it |
| `budgets`, `trials`, `ready_made` | They share out the steps, search without each policy, and apply the floors |
| `sketches`, `greedy`, `minimums` | They find a rough first award, among many sets of suppliers (`panels`) |
| `search`, `moves`, `drafts` | They improve an award, a few parts at a time |
| `contests` | Under limits, it gives several sets of suppliers a search each |
| `reports`, `exports`, `main` | They print the plan |

`stet prove` checks the proofs, and `stet test --scripts` runs the tests. The scripts in test/ try the built
program, and share the helpers and the audit in test/support/. Those in slow/ take many minutes, and are
run by hand, as in `PROGRAM=tmp/main slow/panels.py`.
