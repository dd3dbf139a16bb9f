#!/usr/bin/env python3
"""Makes up large tenders, each with an award that a buyer could work out, and asks for one as good.

With --long, as slow/large_tenders.sh runs it, they have up to 2,000 parts and the default budget.
"""
import itertools
import math
import random
import sys

from support.audit import audit_all, rank
from support.program import DEFAULT_STEPS
from support.rules import last_reached, lifted
from support.tenders import supplier, tender


def cheapest_first(terms, chosen):
    """Buys each part from the cheapest of these suppliers, and returns the rough cost and the orders.

    It knows only of prices, capacities, freight, second sources and contracts for a whole need.
    A gap costs infinitely much.
    """
    suppliers = terms["suppliers"]
    orders, cost = [{} for _ in suppliers], sum(suppliers[s].get("freight", 0) for s in chosen)
    for part in terms["parts"]:
        name, left = part["name"], part["need"]
        most = left - math.ceil(left / 10) if part.get("critical") else left
        bidders = [s for s, bidder in enumerate(suppliers) if name in bidder["quotes"]]
        bidders = [s for s in bidders if suppliers[s]["quotes"][name].get("promised_share")] or bidders
        for price, s in sorted((suppliers[s]["quotes"][name]["price"], s) for s in bidders if s in chosen):
            if units := min(left, most, suppliers[s]["quotes"][name]["capacity"]):
                orders[s][name], left, cost = units, left - units, cost + units * price
        if left:
            return math.inf, orders
    return cost, orders


def best_of_few(terms, most):
    sets = [chosen for size in range(1, most + 1)
            for chosen in itertools.combinations(range(len(terms["suppliers"])), size)]
    return min((cheapest_first(terms, chosen) for chosen in sets), key=lambda found: found[0])[1]


def near(rng, price, spread):
    return round(price * rng.uniform(1 - spread, 1 + spread), 2)


def dear_freight(rng, count):
    """Freight outweighs the gaps between prices. Something calls for two suppliers, or nothing does."""
    reason = rng.choice(["none", "critical", "capacity", "quotes", "caps", "minimums"])
    needs = [rng.randint(2, 20) * 10 for _ in range(count)]
    prices, spread = [rng.uniform(5, 50) for _ in needs], rng.choice([0.005, 0.02])
    total = sum(need * price for need, price in zip(needs, prices))

    def quote(s, p):
        if reason == "quotes" and p % 7 == s:
            return None
        return {"price": near(rng, prices[p], spread),
                "capacity": needs[p] * (6 if reason == "capacity" and p % 3 == 0 else 10) // 10}

    suppliers = [supplier(f"s{s}", count, lambda p: quote(s, p),
                          freight=round(total * rng.uniform(0.02, 0.04)))
                 for s in range(rng.randint(4, 7))]
    wants_two = reason in ("critical", "caps", "minimums")
    terms = tender(count, suppliers, lambda p: {"need": needs[p], "critical": wants_two and p == 0})
    orders = best_of_few(terms, 2)
    for bidder in suppliers:
        if reason == "caps":
            bidder["share_cap"] = 75
        if reason == "minimums":
            bidder["minimum_order"] = round(total * 0.25)
    return terms, orders


def dear_freight_tight_caps(rng, count):
    """Any two suppliers could share every need evenly, with little or no room to spare in their caps."""
    needs = [rng.randint(2, 20) * 10 for _ in range(count)]
    prices, cap = [rng.uniform(5, 50) for _ in needs], rng.choice([50, 52])
    total = sum(need * price for need, price in zip(needs, prices))
    suppliers = [supplier(f"s{s}", count, lambda p: {
        "price": near(rng, prices[p], 0.01), "capacity": needs[p] // rng.choice([1, 2])},
        freight=round(total * 0.03), share_cap=cap) for s in range(6)]
    halves = {f"p{p}": need // 2 for p, need in enumerate(needs)}
    terms = tender(count, suppliers, lambda p: {"need": needs[p], "critical": rng.random() < 0.1})
    return terms, [halves, halves, {}, {}, {}, {}]


def with_minimums(rng, terms, orders):
    """Sets each minimum order at or just under the planted goods."""
    for bidder, bought in zip(terms["suppliers"], orders):
        goods = 0
        for name, units in bought.items():
            quote = bidder["quotes"][name]
            goods += units * last_reached(quote.get("breaks", []), units, "price", quote["price"])
        bidder["minimum_order"] = math.floor(goods * rng.choice([0.97, 0.99, 0.999]))
    return terms, orders


def depend_on(rng, terms, s, bought):
    """Makes a contract, or else a need, depend on supplier s."""
    name = rng.choice(list(bought))
    if rng.random() < 0.6:
        terms["suppliers"][s]["quotes"][name]["promised_share"] = 50
    else:
        for other in terms["suppliers"][:s] + terms["suppliers"][s + 1:]:
            if name in other["quotes"]:
                other["quotes"][name]["capacity"] = terms["parts"][int(name[1:])]["need"] - bought[name]


def minimum_past_breaks(rng, count):
    """Whole needs reach price breaks, and so fall short of the minimum. There may be no other bidder."""
    needs, packs = [rng.randint(2, 20) * 100 for _ in range(count)], rng.choice([[1], [1, 5, 10]])
    prices = [rng.uniform(5, 50) for _ in needs]

    def with_breaks(p):
        tiers = [(needs[p] // 4, 0.98), (needs[p] * rng.choice([19, 20, 20]) // 20, rng.uniform(0.6, 0.85))]
        return {"price": round(prices[p], 2), "capacity": needs[p], "pack_size": rng.choice(packs),
                "breaks": [{"from": units, "price": round(prices[p] * rate, 2)} for units, rate in tiers]}

    suppliers = [supplier("Bell", count, with_breaks)] + [
        supplier(f"s{s}", count, lambda p: {"price": near(rng, 0.8 * prices[p], 0.1), "capacity": needs[p]})
        for s in range(rng.choice([0, 1, 1, 5]))]
    terms, orders = tender(count, suppliers, lambda p: {"need": needs[p]}), [{} for _ in suppliers]
    share = rng.choice([0.3, 0.7, 1])
    for need, (name, quote) in zip(needs, suppliers[0]["quotes"].items()):
        below = (quote["breaks"][1]["from"] - 1) // quote["pack_size"] * quote["pack_size"]
        orders[0][name] = below if rng.random() < share else need
        if len(suppliers) > 1 and orders[0][name] < need:
            orders[1][name] = need - orders[0][name]
    depend_on(rng, terms, 0, orders[0])
    with_minimums(rng, terms, orders[:1])
    return terms, orders


def only_bidder_past_breaks(rng, count):
    """Some lines have to stop short of their breaks, and those that leave the least uncovered should."""
    needs = [rng.randint(2, 20) * 100 for _ in range(count)]
    prices = [round(rng.uniform(5, 50), 2) for _ in needs]
    tiers = [need if p % 2 else need * 19 // 20 for p, need in enumerate(needs)]
    bell = supplier("Bell", count, lambda p: {
        "price": prices[p], "capacity": needs[p],
        "breaks": [{"from": tiers[p], "price": round(0.7 * prices[p], 2)}]})
    bought = {f"p{p}": need - p % 2 for p, need in enumerate(needs)}
    return with_minimums(rng, tender(count, [bell], lambda p: {"need": needs[p]}), [bought])


def minimums_under_limit(rng, count):
    """A part may have one supplier, and each reaches its minimum only by the parts that it's dear for."""
    needs = [rng.randint(2, 20) * 10 for _ in range(count)]
    prices, spread = [rng.uniform(5, 50) for _ in needs], rng.choice([0.03, 0.2])
    suppliers = [supplier(f"s{s}", count, lambda p: {
        "price": near(rng, prices[p], spread), "capacity": needs[p]}) for s in range(rng.randint(2, 5))]
    terms = tender(count, suppliers, lambda p: {"need": needs[p]}, max_suppliers_per_part=1)
    orders = [{} for _ in suppliers]
    for p, need in enumerate(needs):
        dearest = max(range(len(suppliers)), key=lambda s: suppliers[s]["quotes"][f"p{p}"]["price"])
        orders[p if p < len(suppliers) else dearest][f"p{p}"] = need
    for s, bought in enumerate(orders):
        depend_on(rng, terms, s, bought)
    return with_minimums(rng, terms, orders)


def minimums_under_caps(rng, count):
    """A capped supplier reaches its minimum only by the parts that it's dearest for, beside their value."""
    needs = [rng.randint(2, 20) * 10 for _ in range(count)]
    values, capped = [round(rng.uniform(5, 50), 2) for _ in needs], rng.randint(1, 3)
    suppliers = [supplier(f"s{s}", count, lambda p: {
        "price": round(values[p] * rng.uniform(1, 1.3), 2), "capacity": needs[p]}) for s in range(capped)]
    suppliers.append(supplier("Acme", count, lambda p: {"price": values[p], "capacity": needs[p]}))
    terms = tender(count, suppliers, lambda p: {"need": needs[p]})
    total, left, orders = sum(need * value for need, value in zip(needs, values)), set(range(count)), []
    for bidder in suppliers[:capped]:
        own = sorted(left, key=lambda p: -bidder["quotes"][f"p{p}"]["price"] / values[p])[:count // 4]
        left -= set(own)
        bidder["share_cap"] = math.ceil(10_000 * sum(needs[p] * values[p] for p in own) / total + 0.01) / 100
        bidder["quotes"][f"p{rng.choice(own)}"]["promised_share"] = 50
        orders.append({f"p{p}": needs[p] for p in own})
    with_minimums(rng, terms, orders)
    return terms, orders + [{f"p{p}": needs[p] for p in left}]


def check(kind, seeds, sizes, steps):
    cases = [kind(random.Random(seed), sizes[seed % len(sizes)]) for seed in seeds]
    awards = audit_all((terms, steps, seed) for seed, (terms, _) in zip(seeds, cases))
    misses = []
    for seed, (terms, orders), award in zip(seeds, cases, awards):
        found, planted = rank(terms, award.orders), rank(terms, orders)
        if found > planted:
            misses.append((seed, *map(float, found), float(planted[3])))
    assert not misses, (kind.__name__, len(misses), misses)


def sole_reason(rng, count, reason):
    """One of many policies is the only reason to pay Cole's freight. Returns the tender and its row."""
    needs = [rng.randint(2, 20) * 10 for _ in range(count)]
    prices = [rng.uniform(5, 50) for _ in needs]
    total = sum(need * price for need, price in zip(needs, prices))
    suppliers = [supplier(name, count, lambda p: {"price": near(rng, prices[p], 0.02), "capacity": needs[p]},
                          freight=round(total * rng.uniform(*freight)))
                 for name, freight in [("Acme", (0, 0.01)), ("Bell", (0, 0.01)), ("Cole", (0.03, 0.05)),
                                       ("Dale", (0.03, 0.05)), ("Eden", (0, 0.02))]]
    terms = tender(count, suppliers, lambda p: {"need": needs[p], "critical": p > 1 and rng.random() < 0.25})
    part, (acme, bell, cole, dale, eden) = terms["parts"][0], (bidder["quotes"] for bidder in suppliers)
    dale["p1"]["promised_share"] = rng.choice([0, 100])
    del dale["p0"], eden["p0"]
    if reason == "Contract with Cole":
        cole["p0"]["promised_share"] = 30
    elif reason == "Limit on suppliers":
        part["max_suppliers"] = 1
        acme["p0"]["capacity"] = bell["p0"]["capacity"] = needs[0] // 2
    else:
        del bell["p0"]
        part.update({"critical": True} if reason == "Second source" else {"share_cap": 60})
    return terms, f"{reason} for p0"


def check_figures(seeds, sizes, steps):
    """A policy adds at least the difference from the best award that the buyer can find without it."""
    reasons = ["Contract with Cole", "Second source", "Share cap", "Limit on suppliers"]
    cases = [sole_reason(random.Random(seed), sizes[seed % len(sizes)], reasons[seed % 4]) for seed in seeds]
    awards = audit_all((terms, steps, seed) for seed, (terms, _) in zip(seeds, cases))
    misses = []
    for seed, (terms, policy), award in zip(seeds, cases, awards):
        for row in [policy, "All of these together"]:
            relaxed = lifted(terms, row)
            saving = award.cost - rank(relaxed, best_of_few(relaxed, 4))[3]
            if award.added[row] < (0, 0, 0, saving):
                misses.append((seed, row, float(award.added[row][3]), float(saving)))
    assert not misses, (len(misses), misses)


def check_short():
    check(dear_freight, range(12), [300, 600], 5_000_000)
    check(dear_freight_tight_caps, range(8), [200, 400], 5_000_000)
    check(only_bidder_past_breaks, range(8), [60, 600], 5_000_000)
    for kind in [minimum_past_breaks, minimums_under_limit, minimums_under_caps]:
        check(kind, range(12), [10, 60, 200], 5_000_000)
    check_figures(range(12), [60, 200, 400], 5_000_000)


def check_long():
    seeds, sizes = range(100, 112), [30, 1000, 2000]
    for kind in [dear_freight, dear_freight_tight_caps]:
        check(kind, seeds, sizes, DEFAULT_STEPS)
    check_figures(seeds, sizes, DEFAULT_STEPS)
    for kind in [minimum_past_breaks, only_bidder_past_breaks, minimums_under_limit, minimums_under_caps]:
        check(kind, seeds, [30, 500, 1000], DEFAULT_STEPS)


if __name__ == "__main__":
    if sys.argv[1:] == ["--long"]:
        check_long()
    else:
        check_short()
