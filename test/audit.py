#!/usr/bin/env python3
"""Runs the built program on large and extreme tenders, and audits the report that it prints.

The audit works from the README's words in exact fractions, and shares nothing with the program.
"""
import json
import math
import os
import random
import re
import subprocess
from collections import namedtuple
from fractions import Fraction
from itertools import zip_longest

COMPLETE = ("Every need is covered, every contract is honored, "
            "and every critical part has a second source.")
POLICIES = "What each policy adds to the cost"
WARNING = "A policy shown at 0.00 may still have a cost: no saving was found without it."

Audited = namedtuple("Audited", "cost orders added")


def run(tender, steps, seed):
    """Returns the exit code, and the report as a list of headings, each with its rows."""
    done = subprocess.run([os.environ["PROGRAM"], "-", "--steps", str(steps), "--seed", str(seed)],
                          input=json.dumps(tender), capture_output=True, text=True)
    assert done.returncode in (0, 1) and not done.stderr, done.stderr
    sections = [section.splitlines() for section in done.stdout.split("\n\n")]
    return done.returncode, [(title, [re.split(r"  +", line.strip()) for line in lines])
                             for title, *lines in sections]


def number(cell):
    return Fraction(cell.replace(",", ""))


def fixed(amount, places=2):
    digits = Fraction(amount) * 10 ** places
    assert digits.denominator == 1, amount
    before, after = divmod(abs(int(digits)), 10 ** places)
    return f"{'-' if amount < 0 else ''}{before:,}.{after:0{places}}"


def percent(share):
    return fixed(share).rstrip("0").rstrip(".") + "%"


def counted(count, noun):
    return f"{count:,} {noun}{'' if count == 1 else 's'}"


def last_reached(tiers, amount, field, otherwise):
    reached = [tier for tier in tiers if tier["from"] <= amount]
    return max(reached, key=lambda tier: tier["from"])[field] if reached else otherwise


def order_table(supplier, parts, bought):
    """Returns the rows and the total of an order, having checked that the supplier would take it."""
    rows = [["Part", "Packs", "Units", "Price", "Goods", "Freight"]]
    goods, freight = 0, supplier.get("freight", 0)
    for name in (part["name"] for part in parts if part["name"] in bought):
        quote, units = supplier["quotes"][name], bought[name]
        pack_size = quote.get("pack_size", 1)
        packs, loose = divmod(units, pack_size)
        assert packs > 0 and loose == 0
        assert quote.get("minimum_units", 0) <= units <= quote["capacity"]
        price = last_reached(quote.get("breaks", []), units, "price", quote["price"])
        line_goods = Fraction(math.floor(units * price * 100 + Fraction(1, 2)), 100)
        line_freight = packs * quote.get("freight_per_pack", 0)
        rows.append([name, f"{packs:,} x {pack_size:,}", f"{units:,}", fixed(price, 4),
                     fixed(line_goods), fixed(line_freight)])
        goods += line_goods
        freight += line_freight

    assert goods >= supplier.get("minimum_order", 0)
    if supplier.get("freight"):
        rows.append(["Fixed freight", fixed(supplier["freight"])])
    rows.append(["Subtotal", fixed(goods), fixed(freight)])
    rate = last_reached(supplier.get("discounts", []), goods, "percent", 0)
    discount = Fraction(math.floor(goods * rate), 100)
    if rate:
        rows.append([f"Discount of {percent(rate)}", fixed(-discount)])
    total = goods - discount + freight
    return rows + [["Total with freight", fixed(total)]], total


def unit_value(tender, part):
    """The list price of the middle unit, among the cheapest that are on offer for the need."""
    quotes = [supplier["quotes"].get(part["name"]) for supplier in tender["suppliers"]]
    offers = sorted((quote["price"], units) for quote in filter(None, quotes)
                    if (units := quote["capacity"] - quote["capacity"] % quote.get("pack_size", 1))
                    and units >= quote.get("minimum_units", 0))
    left = Fraction(min(part["need"], sum(units for _, units in offers)), 2)
    for price, units in offers:
        left -= units
        if left <= 0:
            return price
    return 0


def totals_table(tender, orders, totals):
    """Also checks each supplier's own cap."""
    parts, suppliers = tender["parts"], tender["suppliers"]
    value = {part["name"]: unit_value(tender, part) for part in parts}
    all_needs = sum(part["need"] * value[part["name"]] for part in parts)
    rows = [["Supplier", "Cost", "Share of needs", "Cap"]]
    for supplier, bought, total in zip(suppliers, orders, totals):
        share = Fraction(sum(units * value[name] for name, units in bought.items()) * 100, all_needs)
        shown = fixed(Fraction(math.ceil(share * 100), 100)).replace(",", "")
        rows.append([supplier["name"], fixed(total), shown + "%"])
        if "share_cap" in supplier:
            assert share <= supplier["share_cap"]
            rows[-1].append(percent(supplier["share_cap"]))
    return rows + [["Total", fixed(sum(totals))]]


def needs_table(tender, orders):
    """Also checks each part's cap."""
    rows = [["Part", "Need", "Bought", "Surplus", "Uncovered"]]
    for part in tender["parts"]:
        need, units = part["need"], [bought.get(part["name"], 0) for bought in orders]
        assert "share_cap" not in part or max(units) * 100 <= need * part["share_cap"]
        amounts = [need, sum(units), max(0, sum(units) - need), max(0, need - sum(units))]
        rows.append([part["name"]] + [f"{amount:,}" for amount in amounts])
    return rows


def part_limit(tender, part):
    general = tender.get("max_suppliers_per_part", math.inf)
    return part.get("max_suppliers", 2 if general == 1 and part.get("critical") else general)


def check_limits(tender, orders):
    assert sum(map(bool, orders)) <= tender.get("max_suppliers", math.inf)
    for part in tender["parts"]:
        lines = [bought[part["name"]] for bought in orders if part["name"] in bought]
        assert len(lines) <= part_limit(tender, part)
        assert all(units * 100 >= part["need"] * tender.get("smallest_share", 0) for units in lines)


def promised_units(part, quote):
    return math.ceil(Fraction(part["need"] * quote.get("promised_share", 0), 100))


def is_source(tender, part, units):
    return units > 0 and units * 100 >= part["need"] * tender.get("second_source_share", 10)


def lacks(tender, orders):
    for part in tender["parts"]:
        name, need = part["name"], part["need"]
        units = [bought.get(name, 0) for bought in orders]
        if sum(units) < need:
            yield f"{name}: the need is uncovered by {counted(need - sum(units), 'unit')}"
        for supplier, given in zip(tender["suppliers"], units):
            short = promised_units(part, supplier["quotes"].get(name, {})) - given
            if short > 0:
                yield (f"{name}: the contract with {supplier['name']} "
                       f"is short by {counted(short, 'unit')}")
        sources = sum(is_source(tender, part, given) for given in units)
        if part.get("critical") and need > 0 and sources < 2:
            yield f"{name}: there's no second source"


def policies(tender):
    """Maps each row of the policies' table to the fields that it lifts, as (record, field) pairs."""
    found = {}
    for supplier in tender["suppliers"]:
        if "share_cap" in supplier:
            found[f"Share cap on {supplier['name']}"] = [(supplier, "share_cap")]
        for name in (part["name"] for part in tender["parts"]):
            quote = supplier["quotes"].get(name, {})
            if quote.get("promised_share"):
                found[f"Contract with {supplier['name']} for {name}"] = [(quote, "promised_share")]
    for part in tender["parts"]:
        if "share_cap" in part:
            found[f"Share cap for {part['name']}"] = [(part, "share_cap")]
        if part.get("critical"):
            found[f"Second source for {part['name']}"] = [(part, "critical")]
        if "max_suppliers" in part:
            found[f"Limit on suppliers for {part['name']}"] = [(part, "max_suppliers")]
    for name, field in [("Limit on suppliers in all", "max_suppliers"),
                        ("Limit on suppliers per part", "max_suppliers_per_part"),
                        ("Smallest share", "smallest_share")]:
        if tender.get(field):
            found[name] = [(tender, field)]
    if len(found) > 1:
        found["All of these together"] = sum(found.values(), [])
    return found


def read_policies(tender, rows):
    """Returns what each policy adds, as (units owed, units uncovered, missing sources, cost)."""
    assert rows[0] == ["Policy", "Adds about"]
    assert [row[0] for row in rows[1:]] == list(policies(tender))
    added, names = {}, {part["name"] for part in tender["parts"]}
    for name, cost, *note in rows[1:]:
        totals, _, wider = "".join(note).partition("without it, a wider gap on ")
        assert not wider or re.sub(r" and [\d,]+ more$", "", wider) in names, note
        changes = dict(change.rsplit(" ", 1) for change in totals.split(", ") if change)
        gaps = [number(changes.pop(label, "0"))
                for label in ("units short of contracts", "uncovered units", "missing sources")]
        added[name] = (*gaps, number(cost))
        assert not changes, changes
        assert wider or min(gaps) >= 0, f"{name} hides a wider gap"
        assert added[name] >= (0, 0, 0, 0), f"{name} is said to make the award better"
    return added


def audit(tender, steps, seed=0):
    """Reads only the quantities and the policies' figures, and works out the rest of the report."""
    code, report = run(tender, steps, seed)
    tender = json.loads(json.dumps(tender), parse_float=Fraction)
    tables, expected, orders, totals = dict(report), [], [], []
    for supplier in tender["suppliers"]:
        title = f"Order from {supplier['name']}"
        bought = {row[0]: int(number(row[2])) for row in tables.get(title, [])[1:] if len(row) == 6}
        rows, total = order_table(supplier, tender["parts"], bought) if bought else (None, 0)
        expected += [(title, rows)] if bought else []
        orders.append(bought)
        totals.append(total)

    check_limits(tender, orders)
    expected.append(("Totals", totals_table(tender, orders, totals)))
    expected.append(("Needs", needs_table(tender, orders)))
    lacking = [[line] for line in lacks(tender, orders)]
    expected.append(("What this award lacks", lacking) if lacking else (COMPLETE, []))
    assert code == bool(lacking)

    added = {}
    if policies(tender):
        added = read_policies(tender, tables[POLICIES])
        expected.append((POLICIES, tables[POLICIES]))

    ending = f"This is the best found in {counted(steps, 'step')}. A better award may exist."
    expected.append((ending, [[WARNING]] if (0, 0, 0, 0) in added.values() else []))
    for printed, worked_out in zip_longest(report, expected):
        assert printed == worked_out, (printed, worked_out)
    return Audited(sum(totals), orders, added)


def factory(seed, part_count):
    """Six suppliers, with every kind of term and policy."""
    rng = random.Random(seed)
    parts = [{"name": f"part {p}", "need": int(10 ** rng.uniform(2, 5)),
              "critical": rng.random() < 0.25} for p in range(part_count)]
    for part in rng.sample(parts, part_count // 6):
        part["share_cap"] = rng.choice([40, 60, 80])
    worths = [10 ** rng.uniform(3, 4.7) for _ in parts]

    def quote(need, worth):
        price = round(worth / need * rng.uniform(0.9, 1.1), 4)
        return {"price": price, "capacity": int(need * rng.uniform(0.2, 1.5)),
                "pack_size": rng.choice([1, 10, 12, 50]), "freight_per_pack": rng.choice([0, 0.15]),
                "minimum_units": rng.choice([0, need // 5]),
                "breaks": [{"from": need // 2, "price": round(price * 0.94, 4)}],
                "promised_share": 30 if rng.random() < 0.02 else 0}

    def of_total(low, high):
        return round(sum(worths) * rng.uniform(low, high))

    return {"parts": parts, "suppliers": [
        {"name": f"supplier {s}", "freight": of_total(0, 0.01), "minimum_order": of_total(0, 0.1),
         "share_cap": rng.choice([20, 30, 45]),
         "discounts": [{"from": of_total(0.1, 0.2), "percent": 2.5},
                       {"from": of_total(0.25, 0.4), "percent": 6}],
         "quotes": {part["name"]: quote(part["need"], worth)
                    for part, worth in zip(parts, worths) if rng.random() < 0.8}}
        for s in range(6)]}


def with_decoys(seed):
    """Many quotes are far too cheap or too dear, and offer little or nothing."""
    rng, tender = random.Random(seed), factory(seed, 12)
    for supplier in tender["suppliers"]:
        for part in rng.sample(tender["parts"], 7):
            supplier["quotes"][part["name"]] = {
                "price": rng.choice([0.0001, 0.01, 0.01, 900]),
                "capacity": rng.choice([0, 1, 9, part["need"] // 2, (part["need"] + 1) // 2]),
                "pack_size": rng.choice([1, 1, 5, 10]), "minimum_units": rng.choice([0, 5, 6])}
    return tender


def with_limits(seed, tender):
    """Sets about two thirds of the limits, and some parts' own."""
    rng = random.Random(seed)
    for part in tender["parts"]:
        if rng.random() < 0.2:
            part["max_suppliers"] = rng.randint(2 if part.get("critical") else 1, 4)
    limits = {"max_suppliers": rng.randint(1, 7), "max_suppliers_per_part": rng.randint(1, 3),
              "smallest_share": rng.choice([0, 0.01, 5, 12.5, 40, 100])}
    return {**tender, **{field: limit for field, limit in limits.items() if rng.random() < 0.7}}


def extremes():
    """The largest quantities beside the largest prices, close to the limit on their worth."""
    most = 10 ** 12
    dust = {"price": 0.0001, "capacity": most}
    gold = {"price": 10 ** 9, "capacity": 30_000, "breaks": [{"from": 20_000, "price": 0.0001}]}
    return {
        "parts": [{"name": "dust", "need": most, "critical": True},
                  {"name": "gold", "need": 30_000, "share_cap": 99.99}],
        "suppliers": [
            {"name": "a", "freight": most, "minimum_order": most, "share_cap": 60,
             "discounts": [{"from": most, "percent": 100}], "quotes": {"dust": dust, "gold": gold}},
            {"name": "b", "quotes": {"dust": {**dust, "pack_size": most, "promised_share": 100},
                                     "gold": gold}}]}


def check_against_exact_answer(seed):
    """With only freight to tie the parts together, the best cost can be worked out exactly."""
    rng = random.Random(seed)
    parts = [{"name": f"part {p}", "need": rng.randint(10, 40)} for p in range(60)]
    suppliers = [{"name": f"supplier {s}", "freight": rng.randint(500, 5000), "quotes": {
        part["name"]: {"price": rng.randint(90, 110), "capacity": rng.randint(10, 45),
                       "pack_size": rng.randint(2, 7),
                       "breaks": [{"from": rng.randint(10, 45), "price": rng.randint(75, 90)}]}
        for part in parts}} for s in range(6)]

    def with_quote(costs, quote):  # costs[n] is the least that it costs to get n units or more.
        offers = [(units, units * last_reached(quote["breaks"], units, "price", quote["price"]))
                  for units in range(0, quote["capacity"] + 1, quote["pack_size"])]
        return [min(costs[max(0, n - units)] + cost for units, cost in offers)
                for n in range(len(costs))]

    def best(rest, tables):
        if not rest:
            return sum(costs[-1] for costs in tables)
        used = [with_quote(costs, rest[0]["quotes"][part["name"]])
                for costs, part in zip(tables, parts)]
        return min(best(rest[1:], tables), rest[0]["freight"] + best(rest[1:], used))

    exact = best(suppliers, [[0] + [math.inf] * part["need"] for part in parts])
    assert audit({"parts": parts, "suppliers": suppliers}, 5_000_000).cost == exact


def check_tight_caps(caps, need, gears, pumps, most):
    """The caps add up to 100%, and `most` is what the split by caps costs."""
    suppliers = [{"name": f"supplier {s}", "share_cap": cap,
                  "quotes": {"Gear": {"price": gear, "capacity": need},
                             "Pump": {"price": pump, "capacity": need}}}
                 for s, (cap, gear, pump) in enumerate(zip(caps, gears, pumps))]
    tender = {"parts": [{"name": name, "need": need} for name in ("Gear", "Pump")],
              "suppliers": suppliers}
    award = audit(tender, 20_000_000)
    assert not any(lacks(tender, award.orders)) and award.cost <= most


if __name__ == "__main__":
    audit(factory(1, 500), 10_000_000)
    for seed in range(20):
        audit(factory(seed, 12), 10 ** (seed % 6))
        audit(with_decoys(seed), 10_000)
    for seed, share in enumerate([0, 0.01, 12.5, 35, 50, 100] * 3):
        tender = {**factory(seed, 12), "second_source_share": share}
        tender["parts"][0].update(need=0, critical=True)
        audit(tender, 10 ** (2 + seed // 6))
    with open(os.path.join(os.path.dirname(__file__), "../examples/factory.json")) as example:
        audit(json.load(example), 100_000)
    audit(extremes(), 1_000_000)
    audit({**with_limits(0, factory(1, 500)), "max_suppliers": 4}, 10_000_000)
    for seed in range(60):
        audit(with_limits(seed, factory(seed, 12)), 10 ** (seed % 6), seed)
        audit(with_limits(seed, with_decoys(seed)), 10_000, seed)
        audit(with_limits(seed, extremes()), 10_000, seed)
    gears = [7.13, 7.63, 8.13, 8.63, 9.13]
    check_tight_caps([20] * 5, 100, gears, [42.4, 42.9, 43.4, 43.9, 41.9], 5103)
    check_tight_caps([40, 30, 20, 10], 1000, gears, [42.4, 42.9, 43.4, 41.9], 50_330)
    for seed in range(4):
        check_against_exact_answer(seed)
