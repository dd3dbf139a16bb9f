#!/usr/bin/env python3
"""Checks how good an award is under limits, and what each is said to add, with the default budget."""
from support.audit import audit_all, lacks
from support.exact import check_against_exact_answers
from support.program import DEFAULT_STEPS
from support.tenders import example, loosely_tied


def check_example():
    terms = {**example(), "max_suppliers_per_part": 2, "smallest_share": 10}
    most_cents = {4: 186_021_80, 3: 188_839_25}
    awards = audit_all(({**terms, "max_suppliers": limit}, DEFAULT_STEPS) for limit in most_cents)
    for award, most in zip(awards, most_cents.values()):
        assert not any(lacks(terms, award.orders)) and award.cost * 100 <= most, float(award.cost)


def check_loosely_tied():
    own_limits = {**loosely_tied(3), "max_suppliers": 4, "max_suppliers_per_part": 1}
    for part in own_limits["parts"][::4]:
        part["max_suppliers"] = 3
    tenders = [
        {**loosely_tied(0), "max_suppliers": 3},
        {**loosely_tied(1), "max_suppliers": 2, "smallest_share": 30},
        {**loosely_tied(2), "max_suppliers_per_part": 2, "smallest_share": 10},
        own_limits,
        {**loosely_tied(4, 200), "max_suppliers": 3, "max_suppliers_per_part": 1},
        {**loosely_tied(5, 200), "max_suppliers": 4, "max_suppliers_per_part": 2, "smallest_share": 20}]
    check_against_exact_answers(tenders, margin=0.001)


if __name__ == "__main__":
    check_example()
    check_loosely_tied()
