#!/usr/bin/env python3
"""Checks what each policy is said to add, on tenders of 40 parts with the default budget.

With --record, it writes best_known.json again from far longer searches, which takes some minutes.
"""
import copy
import functools
import itertools
import json
import math
import os
import random
import sys
from concurrent.futures import ThreadPoolExecutor

from audit import audit, factory, is_source, last_reached, part_limit, policies, promised_units

DEFAULT_STEPS = 20_000_000
BEST_KNOWN = os.path.join(os.path.dirname(__file__), "best_known.json")


def audit_all(runs):
    with ThreadPoolExecutor(4) as pool:
        return list(pool.map(lambda arguments: audit(*arguments), runs))


def lifted(tender, policy):
    relaxed = copy.deepcopy(tender)
    for record, field in policies(relaxed)[policy]:
        del record[field]
    for part, before in zip(relaxed["parts"], tender["parts"]):
        if "max_suppliers" in before and "max_suppliers" not in part:
            part["max_suppliers"] = math.inf  # It's free of the general limit too.
        elif "max_suppliers_per_part" in relaxed and part.get("critical") != before.get("critical"):
            part["max_suppliers"] = part_limit(tender, before)
    return relaxed


def loosely_tied(seed, part_count=40):
    """Only freight ties the parts together, so the best award can be worked out exactly."""
    rng = random.Random(seed)
    parts = [{"name": f"part {p}", "need": rng.randint(10, 40), "critical": rng.random() < 0.25}
             for p in range(part_count)]
    for part in rng.sample(parts, 8):
        part["share_cap"] = rng.choice([20, 40, 60, 80])
    return {"second_source_share": 25, "parts": parts, "suppliers": [
        {"name": f"supplier {s}", "freight": rng.randint(500, 5000), "quotes": {
            part["name"]: {"price": rng.randint(90, 110), "capacity": rng.randint(10, 45),
                           "pack_size": rng.randint(2, 7), "minimum_units": rng.choice([0, 8]),
                           "breaks": [{"from": rng.randint(10, 45), "price": rng.randint(75, 90)}],
                           "promised_share": 30 if s < 3 and rng.random() < 0.04 else 0}
            for part in parts}} for s in range(6)]}


def best_rank(tender):
    """The best (units owed, units uncovered, missing sources, cost) of a loosely tied tender."""
    suppliers = tender["suppliers"]
    by_part = [best_splits(json.dumps([tender["second_source_share"], tender.get("smallest_share", 0),
                                       part_limit(tender, part), part,
                                       [supplier["quotes"][part["name"]] for supplier in suppliers]]))
               for part in tender["parts"]]
    choices = list(itertools.product([False, True], repeat=len(suppliers)))
    freights = [sum(supplier["freight"] for supplier, is_used in zip(suppliers, used) if is_used)
                for used in choices]
    return min(tuple(map(sum, zip((0, 0, 0, freight), *splits)))
               for used, freight, *splits in zip(choices, freights, *by_part)
               if sum(used) <= tender.get("max_suppliers", math.inf))


@functools.cache  # Lifting a policy leaves most parts as they were.
def best_splits(terms):
    """Returns one part's best rank for each choice of the suppliers that may be used."""
    source_share, smallest_share, max_lines, part, quotes = json.loads(terms)
    need, tender = part["need"], {"second_source_share": source_share}

    def with_quote(table, quote, is_used):  # It maps (units, sources, lines) to the least (owed, cost).
        most = quote["capacity"]
        if "share_cap" in part:
            most = min(most, need * part["share_cap"] // 100)
        after = {}
        for units in range(0, most + 1 if is_used else 1, quote["pack_size"]):
            if 0 < units < max(quote["minimum_units"], need * smallest_share / 100):
                continue
            short = max(0, promised_units(part, quote) - units)
            goods = units * last_reached(quote["breaks"], units, "price", quote["price"])
            counts = bool(part.get("critical")) and is_source(tender, part, units)
            new_line = units > 0 and max_lines < len(quotes)
            for (bought, sources, lines), (owed, cost) in table.items():
                if lines + new_line > max_lines:
                    continue
                state = min(need, bought + units), min(2, sources + counts), lines + new_line
                rank = owed + short, cost + goods
                after[state] = min(rank, after.get(state, rank))
        return after

    tables = [{(0, 0, 0): (0, 0)}]
    for quote in quotes:
        tables = [with_quote(table, quote, is_used) for table in tables for is_used in (False, True)]
    wanted = 2 if part.get("critical") else 0
    return [min((owed, need - bought, wanted - sources, cost)
                for (bought, sources, _), (owed, cost) in table.items()) for table in tables]


def gaps(tender, orders):
    owed = uncovered = missing = 0
    for part in tender["parts"]:
        units = [bought.get(part["name"], 0) for bought in orders]
        owed += sum(max(0, promised_units(part, supplier["quotes"].get(part["name"], {})) - given)
                    for supplier, given in zip(tender["suppliers"], units))
        uncovered += max(0, part["need"] - sum(units))
        if part.get("critical"):
            missing += max(0, 2 - sum(is_source(tender, part, given) for given in units))
    return owed, uncovered, missing


def check_against_exact_answers():
    tenders = [loosely_tied(seed) for seed in range(4)]
    misses = []
    for tender, award in zip(tenders, audit_all((tender, DEFAULT_STEPS) for tender in tenders)):
        assert (*gaps(tender, award.orders), award.cost) == best_rank(tender)
        for policy, said in award.added.items():
            relaxed = lifted(tender, policy)
            own = (*gaps(relaxed, award.orders), award.cost)
            exact = tuple(a - b for a, b in zip(own, best_rank(relaxed)))
            assert said[:3] == exact[:3], (policy, said, exact)
            assert 0 <= exact[3] - said[3] <= award.cost * 0.0005, (policy, said, exact)
            if said != exact:
                misses.append(policy)

    # On twelve such tenders, about one figure in a hundred missed. These four have 83.
    assert len(misses) <= 2, misses


def check_against_best_known():
    """Suppliers' caps and discounts tie the parts tightly, and no exact answer is within reach."""
    with open(BEST_KNOWN) as file:
        known = json.load(file)
    awards = audit_all((factory(best["seed"], 40), DEFAULT_STEPS) for best in known)
    errors, overlooked = [], []  # An error is a percentage of the total.
    for best, award in zip(known, awards):
        assert abs(award.cost / best["cost"] - 1) <= 0.002, (float(award.cost), best["cost"])
        assert list(award.added) == list(best["added"])
        for policy, (*added_gaps, cost) in best["added"].items():
            *said_gaps, said = award.added[policy]
            assert said_gaps == added_gaps, (policy, said_gaps, added_gaps)
            errors.append(abs(said - cost) * 100 / best["cost"])
            if said == 0 and cost * 100 / best["cost"] > 0.02:
                overlooked.append(policy)

    # Each limit is just above the worst of eight seeds, so a change that only reshuffles the random
    # numbers should pass. One that gives the policies' searches a tenth of the steps doesn't.
    assert sum(errors) / len(errors) <= 0.035, sum(errors) / len(errors)
    assert max(errors) <= 0.8, max(errors)
    assert len(overlooked) <= 5, overlooked


def record_best_known():
    """Takes the best award, and each policy's best alternative, from four long searches."""
    known = []
    for seed in range(1, 5):
        awards = audit_all((factory(seed, 40), 250_000_000, attempt) for attempt in range(4))
        cost = min(award.cost for award in awards)
        added = {policy: max((*award.added[policy][:3], award.added[policy][3] + cost - award.cost)
                             for award in awards) for policy in awards[0].added}
        rows = ",\n".join(f'  "{policy}": {[*map(int, figures[:3]), float(figures[3])]}'
                          for policy, figures in added.items())
        known.append(f'{{"seed": {seed}, "cost": {float(cost)}, "added": {{\n{rows}}}}}')
    with open(BEST_KNOWN, "w") as file:
        file.write("[" + ",\n ".join(known) + "]\n")


if __name__ == "__main__":
    if sys.argv[1:] == ["--record"]:
        record_best_known()
    else:
        check_against_exact_answers()
        check_against_best_known()
