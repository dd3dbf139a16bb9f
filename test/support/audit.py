"""Runs the built program, and audits the report that it prints.

The audit works from the README's words in exact fractions, and shares nothing with the program.
"""
import math
import re
from collections import namedtuple
from concurrent.futures import ThreadPoolExecutor
from fractions import Fraction
from itertools import zip_longest

from .program import number, run
from .rules import (gaps, in_fractions, is_source, last_reached, part_limit, policies, promised_units,
                    unit_value)

COMPLETE = ("Every need is covered, every contract is honored, "
            "and every critical part has a second source.")
POLICIES = "What each policy adds to the cost"
WARNING = "A policy shown at 0.00 may still have a cost: no saving was found without it."

Audited = namedtuple("Audited", "cost orders added")


def fixed(amount, places=2):
    digits = Fraction(amount) * 10 ** places
    assert digits.denominator == 1, amount
    before, after = divmod(abs(int(digits)), 10 ** places)
    return f"{'-' if amount < 0 else ''}{before:,}.{after:0{places}}"


def percent(share):
    return fixed(share).rstrip("0").rstrip(".") + "%"


def counted(count, noun):
    return f"{count:,} {noun}{'' if count == 1 else 's'}"


def order_table(supplier, parts, bought):
    """Returns the rows and the total of an order, having checked that the supplier would take it."""
    rows = [["Part", "Packs", "Units", "Price", "Goods", "Freight"]]
    goods, freight = 0, supplier.get("freight", 0)
    for name in (part["name"] for part in parts if part["name"] in bought):
        quote, units = supplier["quotes"][name], bought[name]
        pack_size = quote.get("pack_size", 1)
        packs, loose = divmod(units, pack_size)
        assert packs > 0 and loose == 0
        assert quote.get("minimum_units", 0) <= units <= quote["capacity"]
        price = last_reached(quote.get("breaks", []), units, "price", quote["price"])
        line_goods = Fraction(math.floor(units * price * 100 + Fraction(1, 2)), 100)
        line_freight = packs * quote.get("freight_per_pack", 0)
        rows.append([name, f"{packs:,} x {pack_size:,}", f"{units:,}", fixed(price, 4),
                     fixed(line_goods), fixed(line_freight)])
        goods += line_goods
        freight += line_freight

    assert goods >= supplier.get("minimum_order", 0)
    if supplier.get("freight"):
        rows.append(["Fixed freight", fixed(supplier["freight"])])
    rows.append(["Subtotal", fixed(goods), fixed(freight)])
    rate = last_reached(supplier.get("discounts", []), goods, "percent", 0)
    discount = Fraction(math.floor(goods * rate), 100)
    if rate:
        rows.append([f"Discount of {percent(rate)}", fixed(-discount)])
    total = goods - discount + freight
    return rows + [["Total with freight", fixed(total)]], total


def totals_table(tender, orders, totals):
    """Also checks each supplier's own cap."""
    parts, suppliers = tender["parts"], tender["suppliers"]
    value = {part["name"]: unit_value(tender, part) for part in parts}
    all_needs = sum(part["need"] * value[part["name"]] for part in parts)
    rows = [["Supplier", "Cost", "Share of needs", "Cap"]]
    for supplier, bought, total in zip(suppliers, orders, totals):
        share = Fraction(sum(units * value[name] for name, units in bought.items()) * 100, all_needs)
        shown = fixed(Fraction(math.ceil(share * 100), 100)).replace(",", "")
        rows.append([supplier["name"], fixed(total), shown + "%"])
        if "share_cap" in supplier:
            assert share <= supplier["share_cap"]
            rows[-1].append(percent(supplier["share_cap"]))
    return rows + [["Total", fixed(sum(totals))]]


def needs_table(tender, orders):
    """Also checks each part's cap."""
    rows = [["Part", "Need", "Bought", "Surplus", "Uncovered"]]
    for part in tender["parts"]:
        need, units = part["need"], [bought.get(part["name"], 0) for bought in orders]
        assert "share_cap" not in part or max(units) * 100 <= need * part["share_cap"]
        amounts = [need, sum(units), max(0, sum(units) - need), max(0, need - sum(units))]
        rows.append([part["name"]] + [f"{amount:,}" for amount in amounts])
    return rows


def check_limits(tender, orders):
    assert sum(map(bool, orders)) <= tender.get("max_suppliers", math.inf)
    for part in tender["parts"]:
        lines = [bought[part["name"]] for bought in orders if part["name"] in bought]
        assert len(lines) <= part_limit(tender, part)
        assert all(units * 100 >= part["need"] * tender.get("smallest_share", 0) for units in lines)


def lacks(tender, orders):
    for part in tender["parts"]:
        name, need = part["name"], part["need"]
        units = [bought.get(name, 0) for bought in orders]
        if sum(units) < need:
            yield f"{name}: the need is uncovered by {counted(need - sum(units), 'unit')}"
        for supplier, given in zip(tender["suppliers"], units):
            short = promised_units(part, supplier["quotes"].get(name, {})) - given
            if short > 0:
                yield (f"{name}: the contract with {supplier['name']} "
                       f"is short by {counted(short, 'unit')}")
        sources = sum(is_source(tender, part, given) for given in units)
        if part.get("critical") and need > 0 and sources < 2:
            yield f"{name}: there's no second source"


def read_policies(tender, rows):
    """Returns what each policy adds, as (units owed, units uncovered, missing sources, cost)."""
    assert rows[0] == ["Policy", "Adds about"]
    assert [row[0] for row in rows[1:]] == list(policies(tender))
    added, names = {}, {part["name"] for part in tender["parts"]}
    for name, cost, *note in rows[1:]:
        totals, _, wider = "".join(note).partition("without it, a wider gap on ")
        assert not wider or re.sub(r" and [\d,]+ more$", "", wider) in names, note
        changes = dict(change.rsplit(" ", 1) for change in totals.split(", ") if change)
        gaps = [number(changes.pop(label, "0"))
                for label in ("units short of contracts", "uncovered units", "missing sources")]
        added[name] = (*gaps, number(cost))
        assert not changes, changes
        assert wider or min(gaps) >= 0, f"{name} hides a wider gap"
        assert added[name] >= (0, 0, 0, 0), f"{name} is said to make the award better"
    return added


def audit(tender, steps, seed=0):
    """Reads only the quantities and the policies' figures, and works out the rest of the report."""
    code, report = run(tender, steps, seed)
    tender = in_fractions(tender)
    tables, expected, orders, totals = dict(report), [], [], []
    for supplier in tender["suppliers"]:
        title = f"Order from {supplier['name']}"
        bought = {row[0]: int(number(row[2])) for row in tables.get(title, [])[1:] if len(row) == 6}
        rows, total = order_table(supplier, tender["parts"], bought) if bought else (None, 0)
        expected += [(title, rows)] if bought else []
        orders.append(bought)
        totals.append(total)

    check_limits(tender, orders)
    expected.append(("Totals", totals_table(tender, orders, totals)))
    expected.append(("Needs", needs_table(tender, orders)))
    lacking = [[line] for line in lacks(tender, orders)]
    expected.append(("What this award lacks", lacking) if lacking else (COMPLETE, []))
    assert code == bool(lacking)

    added = {}
    if policies(tender):
        added = read_policies(tender, tables[POLICIES])
        expected.append((POLICIES, tables[POLICIES]))

    ending = f"This is the best found in {counted(steps, 'step')}. A better award may exist."
    expected.append((ending, [[WARNING]] if (0, 0, 0, 0) in added.values() else []))
    for printed, worked_out in zip_longest(report, expected):
        assert printed == worked_out, (printed, worked_out)
    return Audited(sum(totals), orders, added)


def audit_all(runs):
    with ThreadPoolExecutor(4) as pool:
        return list(pool.map(lambda arguments: audit(*arguments), runs))


def rank(tender, orders):
    """Returns (units owed, units uncovered, missing sources, cost), if the orders could be placed."""
    tender = in_fractions(tender)
    totals = [order_table(supplier, tender["parts"], bought)[1] if bought else 0
              for supplier, bought in zip(tender["suppliers"], orders)]
    check_limits(tender, orders)
    totals_table(tender, orders, totals)
    needs_table(tender, orders)
    return *gaps(tender, orders), sum(totals)
