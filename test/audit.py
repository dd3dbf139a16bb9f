#!/usr/bin/env python3
"""Runs the built program on large and extreme tenders, and audits the report that it prints.

The audit works from the README's words in exact fractions, and shares nothing with the program.
"""
import json
import math
import os
import random
import re
import subprocess
from fractions import Fraction


def run(tender, steps):
    """Returns the exit code, and the report as a list of rows under each heading."""
    done = subprocess.run([os.environ["PROGRAM"], "-", "--steps", str(steps)],
                          input=json.dumps(tender), capture_output=True, text=True)
    assert done.returncode in (0, 1), done.stderr
    report = {}
    for section in done.stdout.split("\n\n"):
        title, *lines = section.splitlines()
        report[title] = [re.split(r"  +", line.strip()) for line in lines]
    return done.returncode, report


def number(cell):
    return Fraction(cell.replace(",", ""))


def last_reached(tiers, amount, field, otherwise):
    reached = [tier for tier in tiers if tier["from"] <= amount]
    return max(reached, key=lambda tier: tier["from"])[field] if reached else otherwise


def audit_order(supplier, rows):
    """Returns the units of each part and the total, having checked every figure."""
    bought, goods, freight = {}, 0, supplier.get("freight", 0)
    for name, *cells in rows:
        if name not in supplier["quotes"]:
            continue
        quote = supplier["quotes"][name]
        packs, pack_size = map(number, cells[0].split(" x "))
        units = bought[name] = number(cells[1])
        assert pack_size == quote.get("pack_size", 1) and units == packs * pack_size
        assert quote.get("minimum_units", 0) <= units <= quote["capacity"]
        price = last_reached(quote.get("breaks", []), units, "price", quote["price"])
        line_goods = Fraction(math.floor(units * price * 100 + Fraction(1, 2)), 100)
        line_freight = packs * quote.get("freight_per_pack", 0)
        assert list(map(number, cells[2:])) == [price, line_goods, line_freight]
        goods += line_goods
        freight += line_freight

    assert goods >= supplier.get("minimum_order", 0)
    percent = last_reached(supplier.get("discounts", []), goods, "percent", 0)
    total = goods - Fraction(math.floor(goods * percent), 100) + freight
    assert number(rows[-1][1]) == total
    return bought, total


def audit(tender, steps):
    """Returns the award's cost."""
    code, report = run(tender, steps)
    tender = json.loads(json.dumps(tender), parse_float=Fraction)
    parts, suppliers = tender["parts"], tender["suppliers"]
    orders = []
    for supplier in suppliers:
        rows = report.get("Order from " + supplier["name"])
        orders.append(audit_order(supplier, rows) if rows else ({}, 0))

    lacks, value = [], {}
    for part in parts:
        name, need = part["name"], part["need"]
        quotes = [supplier["quotes"].get(name, {}) for supplier in suppliers]
        value[name] = min((quote["price"] for quote in quotes if quote), default=0)
        units = [bought.get(name, 0) for bought, _ in orders]
        assert "share_cap" not in part or max(units) * 100 <= need * part["share_cap"]
        if sum(units) < need:
            lacks.append(f"{name}: the need is uncovered by {int(need - sum(units)):,}")
        for supplier, quote, given in zip(suppliers, quotes, units):
            short = math.ceil(Fraction(need * quote.get("promised_share", 0), 100) - given)
            if short > 0:
                lacks.append(f"{name}: the contract with {supplier['name']} is short by {short:,}")
        if part.get("critical") and sum(given * 10 >= need for given in units) < 2:
            lacks.append(f"{name}: there's no second source")

    stated = [re.sub(" units?$", "", row[0]) for row in report.get("What this award lacks", [])]
    assert stated == lacks and code == bool(lacks), (stated, lacks)

    all_needs = sum(part["need"] * value[part["name"]] for part in parts)
    for supplier, (bought, _) in zip(suppliers, orders):
        share = sum(units * value[name] for name, units in bought.items()) * 100 / all_needs
        assert "share_cap" not in supplier or share <= supplier["share_cap"]

    cost = sum(total for _, total in orders)
    assert number(report["Totals"][-1][1]) == cost
    return cost


def factory(seed, part_count):
    """Six suppliers, with every kind of term and policy."""
    rng = random.Random(seed)
    parts = [{"name": f"part {p}", "need": int(10 ** rng.uniform(2, 5)),
              "critical": rng.random() < 0.25} for p in range(part_count)]
    for part in rng.sample(parts, part_count // 6):
        part["share_cap"] = rng.choice([40, 60, 80])
    worths = [10 ** rng.uniform(3, 4.7) for _ in parts]

    def quote(need, worth):
        price = round(worth / need * rng.uniform(0.9, 1.1), 4)
        return {"price": price, "capacity": int(need * rng.uniform(0.2, 1.5)),
                "pack_size": rng.choice([1, 10, 12, 50]), "freight_per_pack": rng.choice([0, 0.15]),
                "minimum_units": rng.choice([0, need // 5]),
                "breaks": [{"from": need // 2, "price": round(price * 0.94, 4)}],
                "promised_share": 30 if rng.random() < 0.02 else 0}

    def of_total(low, high):
        return round(sum(worths) * rng.uniform(low, high))

    return {"parts": parts, "suppliers": [
        {"name": f"supplier {s}", "freight": of_total(0, 0.01), "minimum_order": of_total(0, 0.1),
         "share_cap": rng.choice([20, 30, 45]),
         "discounts": [{"from": of_total(0.1, 0.2), "percent": 2.5},
                       {"from": of_total(0.25, 0.4), "percent": 6}],
         "quotes": {part["name"]: quote(part["need"], worth)
                    for part, worth in zip(parts, worths) if rng.random() < 0.8}}
        for s in range(6)]}


def extremes():
    """The largest quantities beside the largest prices, close to the limit on their worth."""
    most = 10 ** 12
    dust = {"price": 0.0001, "capacity": most}
    gold = {"price": 10 ** 9, "capacity": 30_000, "breaks": [{"from": 20_000, "price": 0.0001}]}
    return {
        "parts": [{"name": "dust", "need": most, "critical": True},
                  {"name": "gold", "need": 30_000, "share_cap": 99.99}],
        "suppliers": [
            {"name": "a", "freight": most, "minimum_order": most, "share_cap": 60,
             "discounts": [{"from": most, "percent": 100}], "quotes": {"dust": dust, "gold": gold}},
            {"name": "b", "quotes": {"dust": {**dust, "pack_size": most, "promised_share": 100},
                                     "gold": gold}}]}


def check_against_exact_answer(seed):
    """With only freight to tie the parts together, the best cost can be worked out exactly."""
    rng = random.Random(seed)
    parts = [{"name": f"part {p}", "need": rng.randint(10, 40)} for p in range(60)]
    suppliers = [{"name": f"supplier {s}", "freight": rng.randint(500, 5000), "quotes": {
        part["name"]: {"price": rng.randint(90, 110), "capacity": rng.randint(10, 45),
                       "pack_size": rng.randint(2, 7),
                       "breaks": [{"from": rng.randint(10, 45), "price": rng.randint(75, 90)}]}
        for part in parts}} for s in range(6)]

    def with_quote(costs, quote):  # costs[n] is the least that it costs to get n units or more.
        offers = [(units, units * last_reached(quote["breaks"], units, "price", quote["price"]))
                  for units in range(0, quote["capacity"] + 1, quote["pack_size"])]
        return [min(costs[max(0, n - units)] + cost for units, cost in offers)
                for n in range(len(costs))]

    def best(rest, tables):
        if not rest:
            return sum(costs[-1] for costs in tables)
        used = [with_quote(costs, rest[0]["quotes"][part["name"]])
                for costs, part in zip(tables, parts)]
        return min(best(rest[1:], tables), rest[0]["freight"] + best(rest[1:], used))

    exact = best(suppliers, [[0] + [math.inf] * part["need"] for part in parts])
    assert audit({"parts": parts, "suppliers": suppliers}, 5_000_000) == exact


if __name__ == "__main__":
    audit(factory(1, 500), 10_000_000)
    for seed in range(20):
        audit(factory(seed, 12), 10 ** (seed % 6))
    audit(extremes(), 1_000_000)
    for seed in range(4):
        check_against_exact_answer(seed)
