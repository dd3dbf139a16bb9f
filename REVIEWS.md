# Reviews
The bugs below have since been mended, and their inputs are in test/by_hand.py and src/main.tests. The one
exception is surplus that saves nothing, which the owner allows.

## 2027-01-07, second review, of 5e54148
The code is the same as in the review below, so I looked where that one didn't:
- 1,200 tenders of 3 to 40 parts with every kind of term, each with a complete award built in, at 2,000,000
  steps. Each got a complete award that was no dearer. On 110 of them, with the default budget, another seed moved
  no total by over 0.5%, and no policy's figure by over 1.5% of the total.
- Minimum orders that meet contracts, price breaks, caps and limits, on 2 to 2,000 parts. Bug 1 is from these.
- Tenders that can't be covered, and a small tender inside a large one. Of 164 second sources that cost exactly
  1.00, 161 were shown so. The worst was shown at -218.12, and blamed for another part's missing source.
- Odd spellings of numbers and options, nulls, and unknown fields inside a break. Each was read right or refused.

I saw no panic, no broken cap or limit and no wrong sum. The runs use the default budget, and `minimums.py` is below.

### Bugs, worst first
**1. It breaks a contract that could be honored, when the supplier has a minimum order.**
`python3 minimums.py break 8 | tmp/main -`
- Input: I need 100 each of 8 parts, and every capacity is 100. Acme quotes 9. Bell quotes 10, or 8 from 100
  units, with a minimum order of 6,800, and has a contract for half of p0.
- Right: a complete award for **6,980.00**. Bell gets all of five parts (4,000) and 94, 93 and 93 of the others
  (2,800), and Acme the last 20 units. NOTES.md says that a contract is binding, and comes before cover and cost.
  The program finds this award if Bell's last three breaks are deleted.
- Seen: everything from Acme for **7,200.00**, "the contract with Bell is short by 50 units", and exit code 1.
  So it breaks the contract and pays more. Seeds 0 to 2 agree, and **ten times the budget doesn't help**.
  It's right with 7 parts or fewer, and wrong with 8, 10, 20, 60 and 200.
- Without Acme, it **orders nothing at all**, though Bell could deliver 797 of the 800 units. With no contract, and
  Bell the only bidder for p0, it leaves all of p0 uncovered.
- It isn't only breaks. These two also leave a contract wholly unmet, on seeds 0 to 2 and with ten times the budget:
  - `minimums.py two 60`: each of two suppliers has a contract and a minimum order of 28,800, and a part may have
    one supplier. Giving each the 30 parts that it quotes at 10 is complete. The award gives Bell everything.
  - `minimums.py cap 200`: Bell has a contract, a cap of 30% and a minimum order of 69,000. Giving it 60 of the
    parts that it quotes at 12 is complete. The award gives it nothing.

  In those two, the policies' table blames the limit or the cap for the broken contract.
- The gap is stated, and README.md says that one might be closable. I count it because the tender is tiny, its
  advice of more steps or another seed fails, and the buyer is led to think that she can't keep a contract.

**2. A policy's figure can come from giving up something else, with no note.** This one is smaller, and needs an
award that already falls short.

    {"max_suppliers": 2, "parts": [{"name": "Motor", "need": 100, "critical": true},
                                   {"name": "Gear", "need": 100, "critical": true}], "suppliers": [
      {"name": "Acme", "quotes": {"Motor": {"price": 100, "capacity": 100}, "Gear": {"price": 10, "capacity": 100}}},
      {"name": "Bell", "quotes": {"Motor": {"price": 300, "capacity": 100, "promised_share": 10}}},
      {"name": "Cole", "quotes": {"Gear": {"price": 11, "capacity": 100}}}]}

- Right: 0.00 for Bell's contract, or else a note. The award has a second source for Motor and none for Gear.
  Bell's 10 Motors are that source, so ending the contract saves nothing while it's kept. Rule 6 in NOTES.md says
  that the comparison "keeps every other policy".
- Seen: "Contract with Bell for Motor" adds **1,990.00**, or 15% of the total, with no note. The award that saves
  that much has no second source for Motor, and has one for Gear in its place.
- Uncovered units do the same. I need 100 Motors and 100 Gears, and `max_suppliers` is 1. Acme quotes only Motors, at
  500 with a contract, and Bell only Gears, at 2. The contract is said to add **49,800.00**, with no note, and that
  saving is from buying no Motors.

### For the owner to decide
README.md or NOTES.md names each of these gaps, so I don't count them as bugs.
- **Should a need that can hardly be bought loosen the caps?** I need 1,000 Gears at 10, and 1,000 Sensors, whose
  only quote is for one unit at 50. All 1,000 count at that price. So Acme, capped at 30%, gets every Gear and
  99.5% of the spending, and is shown at 16.67%, though Bell could supply the Gears at 11.
- **Is the last unit of a need worth any surplus?** I need 101 Gears and 0 Motors. Acme has 100 Gears at 10. Bell has
  100 at 11 and Motors at 100, with a minimum order of 5,000. The award costs 5,010.00, where 100 Gears cost
  1,000.00, and **orders 39 Motors**. With `--csv`, the exit code is 0 and standard error is empty.
- **Should `--csv` wait for a policies' table that it doesn't print?** With six suppliers and 3,000 critical parts,
  `--csv --steps 200000` took 129 seconds and 4.8 GB. With none of them critical, it took 0.1 seconds.

### minimums.py
```python
import json, sys
case, n = sys.argv[1], int(sys.argv[2])
def supplier(name, quote, contract=None, **terms):  # Every need and every capacity is 100.
    return {"name": name, **terms, "quotes": {f"p{i}": {
        "capacity": 100, "promised_share": 50 * (i == contract), **quote(i)} for i in range(n)}}
suppliers = {
    "break": [supplier("Acme", lambda i: {"price": 9}),
              supplier("Bell", lambda i: {"price": 10, "breaks": [{"from": 100, "price": 8}]}, 0,
                       minimum_order=850 * n)],
    "two": [supplier("Acme", lambda i: {"price": 10 if i % 2 else 8}, 1, minimum_order=480 * n),
            supplier("Bell", lambda i: {"price": 8 if i % 2 else 10}, 0, minimum_order=480 * n)],
    "cap": [supplier("Acme", lambda i: {"price": 10}),
            supplier("Bell", lambda i: {"price": 12 if i % 2 else 10}, 1,
                     minimum_order=345 * n, share_cap=30)]}[case]
print(json.dumps({"parts": [{"name": f"p{i}", "need": 100} for i in range(n)], "suppliers": suppliers,
                  "max_suppliers_per_part": 1 if case == "two" else None}))
```

## 2027-01-07, of cb65f0e
I compared about 3,000 small tenders with exact answers, and 56 of up to 1,000 parts with an award that
was built into each. I also tried odd names, damaged and doubled files, links, pipes, closed outputs,
empty tenders, extreme numbers, ties, 100 suppliers, 1,400 policies and a caller of the library.

I saw no panic, no broken cap or limit, no wrong sum and no fault in the CSV's text. Every small tender got
the best award, and only three of their policies' figures were off. The bugs are in what the search finds.
The runs below use the default budget and seed unless they say otherwise, and `gen.py` is at the end.

### Bugs, worst first
**1. A contract that costs 4% of the total is shown at 0.00.** `python3 gen.py contract 200 | tmp/main -`
- Input: I need 100 each of 200 parts, and 50 are critical. Acme quotes 10 for all, Bell 10.05, and Cole 9.90
  with freight 10,000. Cole has a contract for 30% of p0, which is the only reason to pay that freight.
- Right: the contract adds 8,025.00. The award costs 208,050.00, and the same file without the contract gets
  one for 200,025.00. All the policies together add 8,050.00, since Acme alone would cost 200,000.00.
- Seen: "Contract with Cole for p0" is **0.00**, and "All of these together" is **50.00**, on seeds 0 to 2.
  Ten times the budget still shows 0.00 for the contract. With 60 parts it's 0.00 for 2,407.50, and with 32
  it's 0.00 too.
- The report does warn about 0.00. But the spec asks what each policy adds, this is the one that she'd want to
  end, and README.md's worst error is 0.75% of the total. Nor is the wrong figure always 0.00: among uneven
  prices for 100 parts, a contract that cost 36,615.10 was shown at 8.85.

**2. With hundreds of parts, the award is far dearer than ordering everything from any one supplier.**
`python3 gen.py freight 300 | tmp/main -`
- Input: I need 100 each of 300 parts. Six suppliers quote 10.10, or 10 for a different sixth each, and each
  has freight of 9,000. One part has a cap of 100%, which restricts nothing.
- Right: 311,500.00, from any one supplier. A second saves 500 on goods, and costs 9,000 in freight.
- Seen: two suppliers and **320,000.00**, or 2.7% more. With 1,200 parts it's four suppliers and
  **1,348,000.00** for 1,246,000.00, or 8.2% more. With no policy at all, 2,000 parts at uneven prices were
  12.6% above the best.
- The cheapest award isn't promised, but a buyer would beat this one by hand. `"max_suppliers": 1` gets the
  right total, and so does a budget five or ten times as large. Nothing tells her that the default is too small.

**3. It buys surplus that saves nothing.** This one is minor.

    {"parts": [{"name": "Gear", "need": 80}], "suppliers": [{"name": "Acme", "quotes":
      {"Gear": {"price": 10, "capacity": 200, "breaks": [{"from": 100, "price": 8}]}}}]}

- Right: 80 units for 800.00. NOTES.md allows surplus for a break or a discount only if it "lowers the total".
- Seen: **100 units** for 800.00, though seeds 2 to 5 order 80. A discount that just breaks even does the same.
  And for a need of 5 at 0.0002 with `--steps 20000`, it orders 10, since both round to 0.00.

### For the owner to decide
README.md or NOTES.md names each of these gaps, so I don't count them as bugs. Each could still hurt.
- **Must a need be covered when some allowed set of suppliers could cover it?** `gen.py cover 200` has eight
  suppliers and `max_suppliers` 3. The first three cover everything. On seeds 0 to 4, the award takes three
  others and leaves 1,100 units uncovered, and the policies' table blames the limit for them. Ten times the
  budget finds the cover. README.md warns of untried sets only for 30 suppliers.
- **And when the caps have room to spare?** I made a tender of 200 parts in which each of six suppliers shares
  parts only with its neighbors, and the caps add up to 109%. It left 726 units uncovered that could be bought.
  README.md speaks of "a pack", with caps "just over 100%".
- **Should a quote that's kept out set a part's value?** I need 100 Motors at 100 and 100 Gears at 10. A third
  bidder quotes 1 for 50 Motors, with a minimum order of 1,000 that it can never reach. A supplier capped at
  30% then gets 93% of the spending, and is shown at 30.00%.
- **Is a second source or a contract worth any surplus?** I need 100 of a critical Gear at 10, and the second
  bidder's minimum order is 50,000. The award buys 5,010 for 50,100.00. With `--csv` the exit code is 0 and
  standard error is empty, so nothing mentions the surplus before it's imported.
- **Should `--csv` print an award that falls short?** It does, and the file looks like a whole one. That's the
  open question in NOTES.md.
- **Should a name such as `-5V` or `=1+1` be guarded in the CSV?** It goes out as spelled, as the ticket asks,
  so opening and saving the file in a spreadsheet may change it.
- **May two names differ only in case?** `10 mΩ` and `10 MΩ` are different parts, and the file is refused with
  `"10 MΩ" is listed twice`.

### gen.py
```python
import json, sys
def tender(parts, suppliers, **limits):  # Every need and every capacity is 100.
    print(json.dumps({"parts": [{"name": f"p{i}", "need": 100, **more} for i, more in enumerate(parts)],
        "suppliers": [{"name": name, "freight": freight, "quotes": {
            f"p{i}": {"capacity": 100, **quote(i)} for i in range(len(parts)) if quote(i)}}
            for name, freight, quote in suppliers], **limits}))
case, n = sys.argv[1], int(sys.argv[2])
if case == "contract":
    tender([{"critical": 0 < i <= n // 4} for i in range(n)],
           [("Acme", 0, lambda i: {"price": 10}), ("Bell", 0, lambda i: {"price": 10.05}),
            ("Cole", 50 * n, lambda i: {"price": 9.9, "promised_share": 30 * (i == 0)})])
if case == "freight":
    tender([{"share_cap": 100}] + [{}] * (n - 1),
           [(f"s{s}", 30 * n, lambda i, s=s: {"price": 10 if i % 6 == s else 10.1}) for s in range(6)])
if case == "cover":
    tender([{}] * n, [(f"s{s}", 0, lambda i, s=s: (i % 3 == s if s < 3 else i * s % 17 < 9) and {"price": 10})
                      for s in range(8)], max_suppliers=3)
```
