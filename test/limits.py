#!/usr/bin/env python3
"""Checks how good an award is under limits, and what each is said to add, with the default budget."""
import json
import os

from support.audit import audit_all, lacks
from support.exact import best_rank
from support.program import DEFAULT_STEPS
from support.rules import gaps, lifted
from support.tenders import loosely_tied


def check_example():
    with open(os.path.join(os.path.dirname(__file__), "../examples/factory.json")) as file:
        example = {**json.load(file), "max_suppliers_per_part": 2, "smallest_share": 10}
    most_cents = {4: 186_021_80, 3: 188_839_25}
    awards = audit_all(({**example, "max_suppliers": limit}, DEFAULT_STEPS) for limit in most_cents)
    for award, most in zip(awards, most_cents.values()):
        assert not any(lacks(example, award.orders)) and award.cost * 100 <= most, float(award.cost)


def check_against_exact_answers():
    own_limits = {**loosely_tied(3), "max_suppliers": 4, "max_suppliers_per_part": 1}
    for part in own_limits["parts"][::4]:
        part["max_suppliers"] = 3
    tenders = [
        {**loosely_tied(0), "max_suppliers": 3},
        {**loosely_tied(1), "max_suppliers": 2, "smallest_share": 30},
        {**loosely_tied(2), "max_suppliers_per_part": 2, "smallest_share": 10},
        own_limits,
        {**loosely_tied(4, 200), "max_suppliers": 3, "max_suppliers_per_part": 1},
        {**loosely_tied(5, 200), "max_suppliers": 4, "max_suppliers_per_part": 2, "smallest_share": 20}]
    for tender, award in zip(tenders, audit_all((tender, DEFAULT_STEPS) for tender in tenders)):
        assert (*gaps(tender, award.orders), award.cost) == best_rank(tender)
        for policy, said in award.added.items():
            relaxed = lifted(tender, policy)
            own = (*gaps(relaxed, award.orders), award.cost)
            exact = tuple(a - b for a, b in zip(own, best_rank(relaxed)))
            assert said[:3] == exact[:3], (policy, said, exact)
            assert 0 <= exact[3] - said[3] <= award.cost * 0.001, (policy, said, exact)


if __name__ == "__main__":
    check_example()
    check_against_exact_answers()
