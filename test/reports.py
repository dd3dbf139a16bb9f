#!/usr/bin/env python3
"""Audits the report on large, odd and extreme tenders, with budgets from one step up."""
from support.audit import audit
from support.tenders import example, extremes, factory, with_decoys, with_limits

if __name__ == "__main__":
    audit(factory(1, 500), 10_000_000)
    for seed in range(20):
        audit(factory(seed, 12), 10 ** (seed % 6))
        audit(with_decoys(seed), 10_000)
    for seed, share in enumerate([0, 0.01, 12.5, 35, 50, 100] * 3):
        tender = {**factory(seed, 12), "second_source_share": share}
        tender["parts"][0].update(need=0, critical=True)
        audit(tender, 10 ** (2 + seed // 6))
    audit(example(), 100_000)
    audit(extremes(), 1_000_000)
    audit({**with_limits(0, factory(1, 500)), "max_suppliers": 4}, 10_000_000)
    for seed in range(60):
        audit(with_limits(seed, factory(seed, 12)), 10 ** (seed % 6), seed)
        audit(with_limits(seed, with_decoys(seed)), 10_000, seed)
        audit(with_limits(seed, extremes()), 10_000, seed)
