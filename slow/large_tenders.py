#!/usr/bin/env python3
"""Runs the buyer's cases on three seeds, and planted tenders of up to 2,000 parts, with the default budget.

Run it as `PROGRAM=tmp/main slow/large_tenders.py`. It takes about five minutes.
"""
import os
import sys

sys.path.insert(0, os.path.join(os.path.dirname(__file__), "../test"))
import by_hand
import planted
from policy_costs import DEFAULT_STEPS

if __name__ == "__main__":
    by_hand.check(seeds=[0, 1, 2])
    seeds, sizes = range(100, 112), [30, 1000, 2000]
    for kind in [planted.dear_freight, planted.dear_freight_tight_caps]:
        planted.check(kind, seeds, sizes, DEFAULT_STEPS)
    planted.check_figures(seeds, sizes, DEFAULT_STEPS)
    for kind in [planted.minimum_past_breaks, planted.only_bidder_past_breaks,
                 planted.minimums_under_limit, planted.minimums_under_caps]:
        planted.check(kind, seeds, [30, 500, 1000], DEFAULT_STEPS)
