#!/usr/bin/env python3
"""Makes up large tenders, each with an award that a buyer could work out, and asks for one as good."""
import itertools
import json
import math
import random
from fractions import Fraction

from audit import check_limits, needs_table, order_table, totals_table
from by_hand import supplier, tender
from policy_costs import audit_all, gaps


def rank(terms, orders):
    """Also checks that the orders could be placed."""
    terms = json.loads(json.dumps(terms), parse_float=Fraction)
    totals = [order_table(bidder, terms["parts"], bought)[1] if bought else 0
              for bidder, bought in zip(terms["suppliers"], orders)]
    check_limits(terms, orders)
    totals_table(terms, orders, totals)
    needs_table(terms, orders)
    return *gaps(terms, orders), sum(totals)


def cheapest_first(terms, chosen):
    """Buys each part from the cheapest of these suppliers, and returns the rough cost and the orders.

    It knows only of prices, capacities, freight and second sources. A shortage costs infinitely much.
    """
    suppliers = terms["suppliers"]
    orders, cost = [{} for _ in suppliers], sum(suppliers[s].get("freight", 0) for s in chosen)
    for part in terms["parts"]:
        name, left = part["name"], part["need"]
        most = left - math.ceil(left / 10) if part.get("critical") else left
        for price, s in sorted((suppliers[s]["quotes"][name]["price"], s)
                               for s in chosen if name in suppliers[s]["quotes"]):
            if units := min(left, most, suppliers[s]["quotes"][name]["capacity"]):
                orders[s][name], left, cost = units, left - units, cost + units * price
        if left:
            return math.inf, orders
    return cost, orders


def best_of_few(terms, most):
    sets = [chosen for size in range(1, most + 1)
            for chosen in itertools.combinations(range(len(terms["suppliers"])), size)]
    return min((cheapest_first(terms, chosen) for chosen in sets), key=lambda found: found[0])[1]


def near(rng, price, spread):
    return round(price * rng.uniform(1 - spread, 1 + spread), 2)


def dear_freight(rng, count):
    """Freight outweighs the gaps between prices. Something calls for two suppliers, or nothing does."""
    reason = rng.choice(["none", "critical", "capacity", "quotes", "caps", "minimums"])
    needs = [rng.randint(2, 20) * 10 for _ in range(count)]
    prices, spread = [rng.uniform(5, 50) for _ in needs], rng.choice([0.005, 0.02])
    total = sum(need * price for need, price in zip(needs, prices))

    def quote(s, p):
        if reason == "quotes" and p % 7 == s:
            return None
        return {"price": near(rng, prices[p], spread),
                "capacity": needs[p] * (6 if reason == "capacity" and p % 3 == 0 else 10) // 10}

    suppliers = [supplier(f"s{s}", count, lambda p: quote(s, p),
                          freight=round(total * rng.uniform(0.02, 0.04)))
                 for s in range(rng.randint(4, 7))]
    terms = tender(count, suppliers,
                   lambda p: {"need": needs[p], "critical": reason in ("critical", "caps", "minimums") and p == 0})
    orders = best_of_few(terms, 2)
    for bidder in suppliers:
        if reason == "caps":
            bidder["share_cap"] = 75
        if reason == "minimums":
            bidder["minimum_order"] = round(total * 0.25)
    return terms, orders


def check(kind, seeds, sizes, steps):
    cases = [kind(random.Random(seed), sizes[seed % len(sizes)]) for seed in seeds]
    awards = audit_all((terms, steps, seed) for seed, (terms, _) in zip(seeds, cases))
    misses = []
    for seed, (terms, orders), award in zip(seeds, cases, awards):
        found, planted = rank(terms, award.orders), rank(terms, orders)
        if found > planted:
            misses.append((seed, *map(float, found), float(planted[3])))
    assert not misses, (kind.__name__, len(misses), misses)


if __name__ == "__main__":
    check(dear_freight, range(12), [300, 600], 5_000_000)
