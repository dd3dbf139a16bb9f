#!/usr/bin/env python3
"""Checks that --csv prints the very award of the report, for the same file, budget and seed."""
import csv
import json
from collections import Counter
from fractions import Fraction

from support.program import DEFAULT_STEPS, call, number, run
from support.tenders import example, extremes, factory, with_decoys, with_limits

HEADER = "supplier,kind,part,packs,units,price,amount"


def quoted(name):
    return '"' + name.replace('"', '""') + '"' if "," in name or '"' in name else name


def rows_from_report(supplier, table):
    """Retypes one order of the report, as the buyer did."""
    def row(kind, part, *numbers):
        return ",".join([quoted(supplier), kind, quoted(part)] + [n.replace(",", "") for n in numbers])

    for part, packs, units, price, goods, _ in (cells for cells in table[1:] if len(cells) == 6):
        yield row("goods", part, packs.split(" x ")[0], units, price, goods)
    for kind, label in [("discount", "Discount of"), ("freight", "Subtotal")]:
        for cells in table:
            if cells[0].startswith(label) and number(cells[-1]):
                yield row(kind, "", "", "", "", cells[-1])


def compare(tender, steps, seed=0):
    """Returns what the amounts add up to, for each supplier that has rows."""
    code, report = run(tender, steps, seed)
    tables, lines = dict(report), [HEADER]
    for name in (supplier["name"] for supplier in tender["suppliers"]):
        lines += rows_from_report(name, tables.get(f"Order from {name}", []))
    gaps = "".join(f"  {gap}\n" for gap, in tables.get("What this award lacks", []))

    csv_code, output, errors = call(tender, "--csv", f"--steps={steps}", f"--seed={seed}")
    assert output == "".join(line + "\n" for line in lines)
    assert errors == (gaps and "What this award lacks\n" + gaps)
    assert csv_code == code

    sums = Counter()
    for row in csv.DictReader(output.splitlines()):
        sums[row["supplier"]] += Fraction(row["amount"])
    for name, total, *_ in tables["Totals"][1:-1]:
        assert sums[name] == number(total), (name, sums[name], total)
    return dict(sums)


def with_awkward_names(tender):
    text = json.dumps(tender).replace("part 1", r'Pipe 1/2\" é').replace("part 2", "Nut, M8")
    return json.loads(text.replace("supplier 1", r'Bell, \"Sons\" & Co'))


def check_example():
    assert sum(compare(example(), DEFAULT_STEPS).values()) == number("185,885.55")
    limited = {**example(), "max_suppliers": 3, "max_suppliers_per_part": 2, "smallest_share": 10}
    assert compare(limited, DEFAULT_STEPS) == {
        "Ashby": number("81,557.00"), "Brandt": number("86,947.25"), "Dalton": number("20,335.00")}


if __name__ == "__main__":
    check_example()
    compare(factory(1, 500), 1_000_000)
    compare(extremes(), 100_000)
    for seed in range(30):
        compare(with_awkward_names(factory(seed, 12)), 10 ** (seed % 6) - 1, seed)
        compare(with_limits(seed, with_decoys(seed)), 10_000, seed)
        compare(with_limits(seed, extremes()), 10_000, seed)
