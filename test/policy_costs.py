#!/usr/bin/env python3
"""Checks what each policy is said to add, on tenders of 40 parts with the default budget.

With --record, it writes best_known.json again from far longer searches, which takes some minutes.
"""
import json
import os
import sys

from support.audit import audit_all
from support.exact import check_against_exact_answers
from support.program import DEFAULT_STEPS
from support.tenders import factory, loosely_tied

BEST_KNOWN = os.path.join(os.path.dirname(__file__), "best_known.json")


def check_loosely_tied():
    misses = check_against_exact_answers([loosely_tied(seed) for seed in range(4)], margin=0.0005)

    # On twelve such tenders, about one figure in a hundred missed. These four have 83.
    assert len(misses) <= 2, misses


def check_against_best_known():
    """Suppliers' caps and discounts tie the parts tightly, and no exact answer is within reach."""
    with open(BEST_KNOWN) as file:
        known = json.load(file)
    awards = audit_all((factory(best["seed"], 40), DEFAULT_STEPS) for best in known)
    errors, overlooked = [], []  # An error is a percentage of the total.
    for best, award in zip(known, awards):
        assert abs(award.cost / best["cost"] - 1) <= 0.002, (float(award.cost), best["cost"])
        assert list(award.added) == list(best["added"])
        for policy, (*added_gaps, cost) in best["added"].items():
            *said_gaps, said = award.added[policy]
            assert said_gaps == added_gaps, (policy, said_gaps, added_gaps)
            errors.append(abs(said - cost) * 100 / best["cost"])
            if said == 0 and cost * 100 / best["cost"] > 0.02:
                overlooked.append(policy)

    # Each limit is just above the worst of eight seeds, so a change that only reshuffles the random
    # numbers should pass. One that gives the policies' searches a tenth of the steps doesn't.
    assert sum(errors) / len(errors) <= 0.035, sum(errors) / len(errors)
    assert max(errors) <= 0.8, max(errors)
    assert len(overlooked) <= 5, overlooked


def record_best_known():
    """Takes the best award, and each policy's best alternative, from four long searches."""
    known = []
    for seed in range(1, 5):
        awards = audit_all((factory(seed, 40), 250_000_000, attempt) for attempt in range(4))
        cost = min(award.cost for award in awards)
        added = {policy: max((*award.added[policy][:3], award.added[policy][3] + cost - award.cost)
                             for award in awards) for policy in awards[0].added}
        rows = ",\n".join(f'  "{policy}": {[*map(int, figures[:3]), float(figures[3])]}'
                          for policy, figures in added.items())
        known.append(f'{{"seed": {seed}, "cost": {float(cost)}, "added": {{\n{rows}}}}}')
    with open(BEST_KNOWN, "w") as file:
        file.write("[" + ",\n ".join(known) + "]\n")


if __name__ == "__main__":
    if sys.argv[1:] == ["--record"]:
        record_best_known()
    else:
        check_loosely_tied()
        check_against_best_known()
