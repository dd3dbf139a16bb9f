#!/usr/bin/env python3
"""Compares the award under limits with the best from trying each allowed set of suppliers in turn.

Run it as `PROGRAM=tmp/main slow/panels.py`. It takes about ten minutes, and prints a line for each run.
Every set gets a short search, and the best four then get the whole default budget.
"""
import copy
import itertools
import os
import random
import sys

sys.path.insert(0, os.path.join(os.path.dirname(__file__), "../test"))
from support.audit import audit_all
from support.program import DEFAULT_STEPS
from support.rules import gaps
from support.tenders import factory

LIMITS = [{"max_suppliers": 3}, {"max_suppliers": 2}, {"max_suppliers": 4},
          {"max_suppliers": 3, "max_suppliers_per_part": 2, "smallest_share": 10},
          {"max_suppliers": 3, "max_suppliers_per_part": 1},
          {"max_suppliers": 4, "max_suppliers_per_part": 2, "smallest_share": 5},
          {"max_suppliers": 5}]


def roomy(seed, part_count):
    """Many sets of suppliers could serve this in full, so the choice among them is one of cost."""
    rng, tender = random.Random(seed), factory(seed, part_count)
    for supplier in tender["suppliers"]:
        supplier["share_cap"] = rng.choice([35, 45, 60, 100, 100])
    for part in tender["parts"]:
        part.pop("share_cap", None)
        name = part["name"]
        quotes = [each["quotes"][name] for each in tender["suppliers"] if name in each["quotes"]]
        for supplier in tender["suppliers"] if quotes else []:
            quote = supplier["quotes"].setdefault(name, dict(rng.choice(quotes)))
            quote.update(capacity=int(part["need"] * rng.uniform(0.8, 3)) + 50, promised_share=0)
    return tender


def restricted(tender, chosen):
    """A cap of 0 keeps the others out, and leaves the parts' values and the contracts as they were."""
    tender = copy.deepcopy(tender)
    del tender["max_suppliers"]
    for s, supplier in enumerate(tender["suppliers"]):
        if s not in chosen:
            supplier["share_cap"] = 0
    return tender


def ranks(tender, runs):
    return [(*gaps(tender, award.orders), award.cost) for award in audit_all(runs)]


def best_of_each_set(tender):
    sets = [restricted(tender, chosen) for size in range(1, tender["max_suppliers"] + 1)
            for chosen in itertools.combinations(range(6), size)]
    rough = ranks(tender, ((each, 1_500_000) for each in sets))
    best_sets = sorted(range(len(sets)), key=rough.__getitem__)[:4]
    return min(rough + ranks(tender, ((sets[at], DEFAULT_STEPS) for at in best_sets)))


if __name__ == "__main__":
    cases = itertools.product([roomy, factory], enumerate(LIMITS * 2))
    for make, (seed, limits) in cases:
        tender = {**make(seed, [40, 200, 100, 200][seed % 4]), **limits}
        best = best_of_each_set(tender)
        for own in ranks(tender, ((tender, DEFAULT_STEPS, attempt) for attempt in range(2))):
            wider = [mine - theirs for mine, theirs in zip(own, best[:3])]
            excess = float(own[3] / best[3] - 1)
            print(make.__name__, len(tender["parts"]), list(limits.values()),
                  f"gaps {best[:3]} {wider}, cost {excess:+.2%}", flush=True)
            assert excess <= 0.005

            # Where caps leave needs uncovered, even two searches of the same set differ by this much.
            assert wider <= [0, 0, 0] or (wider[0] == 0 and wider[1] <= best[1] * 0.001 and best[1])
