"""Works out the very best award for a tender from `tenders.loosely_tied`, to judge the program's by."""
import functools
import itertools
import json
import math

from .audit import audit_all
from .program import DEFAULT_STEPS
from .rules import gaps, is_source, last_reached, lifted, part_limit, promised_units


def best_rank(tender):
    """The best (units owed, units uncovered, missing sources, cost) of a loosely tied tender."""
    suppliers = tender["suppliers"]
    by_part = [best_splits(json.dumps([tender["second_source_share"], tender.get("smallest_share", 0),
                                       part_limit(tender, part), part,
                                       [supplier["quotes"][part["name"]] for supplier in suppliers]]))
               for part in tender["parts"]]
    choices = list(itertools.product([False, True], repeat=len(suppliers)))
    freights = [sum(supplier["freight"] for supplier, is_used in zip(suppliers, used) if is_used)
                for used in choices]
    return min(tuple(map(sum, zip((0, 0, 0, freight), *splits)))
               for used, freight, *splits in zip(choices, freights, *by_part)
               if sum(used) <= tender.get("max_suppliers", math.inf))


@functools.cache  # Lifting a policy leaves most parts as they were.
def best_splits(terms):
    """Returns one part's best rank for each choice of the suppliers that may be used."""
    source_share, smallest_share, max_lines, part, quotes = json.loads(terms)
    need, tender = part["need"], {"second_source_share": source_share}

    def with_quote(table, quote, is_used):  # It maps (units, sources, lines) to the least (owed, cost).
        most = quote["capacity"]
        if "share_cap" in part:
            most = min(most, need * part["share_cap"] // 100)
        after = {}
        for units in range(0, most + 1 if is_used else 1, quote["pack_size"]):
            if 0 < units < max(quote["minimum_units"], need * smallest_share / 100):
                continue
            short = max(0, promised_units(part, quote) - units)
            goods = units * last_reached(quote["breaks"], units, "price", quote["price"])
            counts = bool(part.get("critical")) and is_source(tender, part, units)
            new_line = units > 0 and max_lines < len(quotes)
            for (bought, sources, lines), (owed, cost) in table.items():
                if lines + new_line > max_lines:
                    continue
                state = min(need, bought + units), min(2, sources + counts), lines + new_line
                rank = owed + short, cost + goods
                after[state] = min(rank, after.get(state, rank))
        return after

    tables = [{(0, 0, 0): (0, 0)}]
    for quote in quotes:
        tables = [with_quote(table, quote, is_used) for table in tables for is_used in (False, True)]
    wanted = 2 if part.get("critical") else 0
    return [min((owed, need - bought, wanted - sources, cost)
                for (bought, sources, _), (owed, cost) in table.items()) for table in tables]


def check_against_exact_answers(tenders, margin):
    """Each award has to be the best there is, and each policy's gaps exact.

    A policy's cost may be too low by `margin` times the total. Returns the policies that are low at all.
    """
    misses = []
    for tender, award in zip(tenders, audit_all((tender, DEFAULT_STEPS) for tender in tenders)):
        assert (*gaps(tender, award.orders), award.cost) == best_rank(tender)
        for policy, said in award.added.items():
            relaxed = lifted(tender, policy)
            own = (*gaps(relaxed, award.orders), award.cost)
            exact = tuple(a - b for a, b in zip(own, best_rank(relaxed)))
            assert said[:3] == exact[:3], (policy, said, exact)
            assert 0 <= exact[3] - said[3] <= award.cost * margin, (policy, said, exact)
            if said != exact:
                misses.append(policy)
    return misses
