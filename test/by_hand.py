#!/usr/bin/env python3
"""Checks awards and figures against ones that the buyer worked out by hand, with the default budget.

With --long, as slow/large_tenders.sh runs it, each case is tried on three seeds.
"""
import sys

from support.audit import audit_all, lacks
from support.program import DEFAULT_STEPS
from support.tenders import supplier, tender


def complete(tender, most, steps=DEFAULT_STEPS):
    """A case is a tender, a budget, and a test of the audited report."""
    return tender, steps, lambda award: not any(lacks(tender, award.orders)) and award.cost <= most


def minimum_cases():
    def acme(count, first=0):
        return supplier("Acme", count, lambda p: p >= first and {"price": 9})

    def bell(count, promised=50):
        return supplier("Bell", count, lambda p: {
            "price": 10, "breaks": [{"from": 100, "price": 8}], "promised_share": promised * (p == 0)},
            minimum_order=850 * count)

    def uneven(name, count, even, odd, promised_part, **terms):
        return supplier(name, count, lambda p: {
            "price": odd if p % 2 else even, "promised_share": 50 * (p == promised_part)}, **terms)

    yield complete(tender(8, [acme(8), bell(8)]), 6980)
    yield complete(tender(200, [acme(200), bell(200)]), 170_540)
    yield tender(8, [bell(8)]), DEFAULT_STEPS, lambda award: (
        award.cost == 6970 and sorted(award.orders[0].values()) == [99] * 3 + [100] * 5)
    yield complete(tender(8, [acme(8, first=1), bell(8, promised=0)]), 6980)
    yield complete(tender(60, [uneven("Acme", 60, 8, 10, 1, minimum_order=28_800),
                               uneven("Bell", 60, 10, 8, 0, minimum_order=28_800)],
                          max_suppliers_per_part=1), 60_000)
    yield complete(tender(200, [uneven("Acme", 200, 10, 10, None),
                                uneven("Bell", 200, 10, 12, 1, minimum_order=69_000, share_cap=30)]),
                   212_000)


def freight_cases():
    def dear_freight(count, first_part):
        suppliers = [supplier(f"s{s}", count, lambda p: {"price": 10 if p % 6 == s else 10.1},
                              freight=30 * count) for s in range(6)]
        return tender(count, suppliers, lambda p: first_part if p == 0 else {})

    yield complete(dear_freight(300, {"share_cap": 100}), 311_500)
    yield complete(dear_freight(300, {"share_cap": 100}), 311_500, steps=1000)
    yield complete(dear_freight(600, {}), 623_000)
    yield complete(dear_freight(1200, {"critical": True}), 1_280_001)


def cover_cases():
    def limited(count, bidders, limit, quotes):
        return tender(count, [supplier(f"s{s}", count, lambda p: quotes(s, p) and {"price": 10})
                              for s in range(bidders)], max_suppliers=limit)

    terms = limited(200, 8, 3, lambda s, p: p % 3 == s if s < 3 else p * s % 17 < 9)
    terms, steps, is_complete = complete(terms, 200_000)
    yield terms, steps, lambda award: is_complete(award) and award.added == {
        "Limit on suppliers in all": (0, 0, 0, 0)}

    # The last five suppliers each quote twice as many parts as the others, but none of p0 to p4.
    terms = limited(5000, 10, 5, lambda s, p: p % 5 == s if s < 5 else p >= 5 and (p // 5 + s) % 5 < 2)
    yield complete(terms, 5_000_000)


def figure_cases():
    def one_contract(count):
        return tender(count, [
            supplier("Acme", count, lambda p: {"price": 10}),
            supplier("Bell", count, lambda p: {"price": 10.05}),
            supplier("Cole", count, lambda p: {"price": 9.9, "promised_share": 30 * (p == 0)},
                     freight=50 * count)], lambda p: {"critical": 0 < p <= count // 4})

    contract = "Contract with Cole for p0"
    yield one_contract(200), DEFAULT_STEPS, lambda award: (
        award.cost == 208_050 and award.added[contract] == (0, 0, 0, 8025)
        and award.added["All of these together"] == (0, 0, 0, 8050))
    yield one_contract(60), DEFAULT_STEPS, lambda award: award.added[contract] == (0, 0, 0, 2407.5)


def check(seeds):
    runs = [(f"{cases.__name__} {at}", *case, seed)
            for cases in [minimum_cases, freight_cases, cover_cases, figure_cases]
            for at, case in enumerate(cases()) for seed in seeds]
    awards = audit_all((tender, steps, seed) for _, tender, steps, _, seed in runs)
    misses = [(name, seed, float(award.cost))
              for (name, _, _, is_right, seed), award in zip(runs, awards) if not is_right(award)]
    assert not misses, misses


if __name__ == "__main__":
    check(seeds=[0, 1, 2] if sys.argv[1:] == ["--long"] else [0])
