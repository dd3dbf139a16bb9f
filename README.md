# Splitting an order among suppliers

A library, and a small command, that award a factory's yearly purchases among competing suppliers.
Given the needs and the quotes, it searches within a step budget for a cheap award, and prints the
orders, anything that's left uncovered, and what each policy adds to the cost.

    stet build
    tmp/main examples/factory.json
    tmp/main examples/factory.json --steps 1000000 --seed 2

The example has six suppliers. Its report ends like this:

    Every need is covered, every contract is honored, and every critical part has a second source.

    What each policy adds to the cost
      Policy                            Adds about
      Share cap on Ashby                    576.67
      Contract with Dalton for Housing      960.70
      Share cap on Eastgate                   0.00
      Second source for Bearing               0.00
      Share cap for Shaft seal              468.05
      Second source for Motor                 0.00
      All of these together               3,811.95

    This is the best found in 20,000,000 steps. A better award may exist.

The exit code is 0 for a complete award, and 1 for one that leaves a need uncovered, a contract short
or a critical part without a second source. It's 2 for bad input, and 3 if output was lost.

## The input
It's a JSON file like [examples/factory.json](examples/factory.json), or `-` for standard input.
Quantities are in units, prices are for one unit, and shares are percentages. The fields in bold are
required, and an unknown field is refused.

| In | Field | Meaning |
|-|-|-|
| the file | **parts**, **suppliers** | Two lists |
| | second_source_share | How much of a need makes a supplier count as a source. It's 10 by default |
| a part | **name**, **need** | |
| | critical | If true, the part should have two sources |
| | share_cap | The most of this need that any one supplier may get |
| a supplier | **name**, **quotes** | The quotes are keyed by the part's name |
| | freight | A charge that's paid once, if it gets any order |
| | minimum_order | The least that its goods may cost, if it gets any order |
| | discounts | A list of `{"from", "percent"}`. Once its goods cost `from`, that's taken off them all |
| | share_cap | The most that it may supply of all the needs, each valued at its lowest list price |
| a quote | **price**, **capacity** | A price has up to four decimal places |
| | pack_size, freight_per_pack | The pack size is 1 by default |
| | minimum_units | The least that may be ordered, if any is |
| | breaks | A list of `{"from", "price"}`. From that many units, they all have that price |
| | promised_share | How much of the need an existing contract promises to this supplier |

"Goods" means their cost after price breaks, and before the discount and freight. [NOTES.md](NOTES.md)
says what gives way when policies conflict.

## How far to trust the figures
The search doesn't promise the cheapest award, or that a gap can't be closed. If one surprises you,
try more steps or another seed. A step tries one new split of one part, and the budget covers the
policies' searches too.

A policy's cost is the difference from the best award that was found with only that policy lifted. So
the costs needn't add up, and each is an estimate. On made-up tenders of 30 and 200 parts, changing
the seed moved the total by up to 0.2%, and one policy's cost by up to 0.6% of the total.

The default budget takes under 10 seconds for up to 200 parts. Time and memory then grow with parts
times policies: 2,000 parts with 1,000 policies took a minute and 900 MB.

## The library
```stet
import /src/bids { Quote, Supplier }
import /src/plans
import /src/reports
import /src/tenders { Part, Tender }

fn bidder(name: Str, quote: Quote) -> Supplier {
  Supplier { name, quotes: Map.of_pairs([("seal", quote)]) }
}

fn main() {
  tender = Tender.new(
    [Part { name: "seal", need: 1000, is_critical: true }],
    [
      bidder("Acme", Quote { price: 2, capacity: 5000, pack_size: 100 }),
      bidder("Bell", Quote { price: 3, capacity: 5000 }),
    ],
  )

  plan = plans.make(tender, steps: 10_000)
  Console.print("{plan.award.quantities()} costs {plan.award.cost()}")  // [[900], [100]] costs 2100.00
  Console.print(reports.text(tender, plan))
}
```
`tenders.from_json` reads a tender, and `awards.check` prices quantities that you chose yourself, or
says which rule they break. The search is in `search`, `moves` and `drafts`, and its answers go through
that same check.

## What's proved
The search isn't proved. These rules are **checked on every call**, and it's proved that an award
which passes the check meets them:
- Every quantity is a whole number of packs, within the quote's capacity.
- No order is below a quote's or a supplier's minimum.
- No supplier exceeds a part's share cap, or its own. Adding up the values for its own is only tested.
- Each alternative that a policy's cost comes from meets those rules too, apart from that policy.
  Lifting just the one policy is only tested.

These are **proved** of every award that's returned:
- A price break or a discount is applied only if its threshold is reached, and then the best one is.
- Each order's goods, discount and freight are right to the cent. Adding them up is only tested.
- The award records each part's uncovered units, the units that each contract is short, and whether a
  critical part lacks a second source. Printing them is only tested.

These are **only tested**:
- The search finds a good award, and honors contracts and second sources where it can. It matches
  exact answers on small tenders with every kind of rule, and on 60 parts with breaks and freight.
- It keeps to its budget, and gives the same answer for the same input, budget and seed.
- The check accepts every award that it should, and no accepted tender overflows.
- Reading the input, and the printed report, which test/audit.py works out again independently.
