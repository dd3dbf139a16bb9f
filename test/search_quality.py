#!/usr/bin/env python3
"""Checks the award against an exact answer on 60 parts, and against the split by tight caps."""
import math
import random

from support.audit import audit, lacks
from support.program import DEFAULT_STEPS
from support.rules import last_reached


def check_sixty_parts(seed):
    """With only freight to tie the parts together, the best cost can be worked out exactly."""
    rng = random.Random(seed)
    parts = [{"name": f"part {p}", "need": rng.randint(10, 40)} for p in range(60)]
    suppliers = [{"name": f"supplier {s}", "freight": rng.randint(500, 5000), "quotes": {
        part["name"]: {"price": rng.randint(90, 110), "capacity": rng.randint(10, 45),
                       "pack_size": rng.randint(2, 7),
                       "breaks": [{"from": rng.randint(10, 45), "price": rng.randint(75, 90)}]}
        for part in parts}} for s in range(6)]

    def with_quote(costs, quote):  # costs[n] is the least that it costs to get n units or more.
        offers = [(units, units * last_reached(quote["breaks"], units, "price", quote["price"]))
                  for units in range(0, quote["capacity"] + 1, quote["pack_size"])]
        return [min(costs[max(0, n - units)] + cost for units, cost in offers)
                for n in range(len(costs))]

    def best(rest, tables):
        if not rest:
            return sum(costs[-1] for costs in tables)
        used = [with_quote(costs, rest[0]["quotes"][part["name"]])
                for costs, part in zip(tables, parts)]
        return min(best(rest[1:], tables), rest[0]["freight"] + best(rest[1:], used))

    exact = best(suppliers, [[0] + [math.inf] * part["need"] for part in parts])
    assert audit({"parts": parts, "suppliers": suppliers}, 5_000_000).cost == exact


def check_tight_caps(caps, need, gears, pumps, most):
    """The caps add up to 100%, and `most` is what the split by caps costs."""
    suppliers = [{"name": f"supplier {s}", "share_cap": cap,
                  "quotes": {"Gear": {"price": gear, "capacity": need},
                             "Pump": {"price": pump, "capacity": need}}}
                 for s, (cap, gear, pump) in enumerate(zip(caps, gears, pumps))]
    tender = {"parts": [{"name": name, "need": need} for name in ("Gear", "Pump")],
              "suppliers": suppliers}
    award = audit(tender, DEFAULT_STEPS)
    assert not any(lacks(tender, award.orders)) and award.cost <= most


if __name__ == "__main__":
    gears = [7.13, 7.63, 8.13, 8.63, 9.13]
    check_tight_caps([20] * 5, 100, gears, [42.4, 42.9, 43.4, 43.9, 41.9], 5103)
    check_tight_caps([40, 30, 20, 10], 1000, gears, [42.4, 42.9, 43.4, 41.9], 50_330)
    for seed in range(4):
        check_sixty_parts(seed)
