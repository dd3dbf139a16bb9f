#!/usr/bin/env python3
"""Checks that no policy is said to cost less than the buyer could see for herself that it does.

It tries handing each printed line to another supplier. If only one policy forbids that, the policy
costs at least what it would save. This needs no best award to compare with, so it works at any size.
"""
import itertools
import math
from collections import namedtuple
from fractions import Fraction

from support.audit import audit_all, lacks
from support.program import DEFAULT_STEPS
from support.rules import in_fractions, last_reached, lifted, unit_value
from support.tenders import factory

# The sums for one line, or for a whole order. `value` is what counts toward a supplier's cap.
Sums = namedtuple("Sums", "units goods freight value")


def line_sums(quote, units, value):
    price = last_reached(quote["breaks"], units, "price", quote["price"])
    return Sums(units, Fraction(math.floor(units * price * 100 + Fraction(1, 2)), 100),
                units // quote["pack_size"] * quote["freight_per_pack"], units * value)


def bill(supplier, order, all_needs):
    """An order that breaks the supplier's minimum or its cap costs infinitely much."""
    if order.units == 0:
        return 0
    cap = supplier.get("share_cap", math.inf)
    if order.goods < supplier["minimum_order"] or order.value * 100 > all_needs * cap:
        return math.inf
    rate = last_reached(supplier["discounts"], order.goods, "percent", 0)
    discount = Fraction(math.floor(order.goods * rate), 100)
    return order.goods - discount + order.freight + supplier["freight"]


def only_part(tender, part):
    name = part["name"]
    return {"parts": [part], "suppliers": [
        {**supplier, "quotes": {name: supplier["quotes"][name]} if name in supplier["quotes"] else {}}
        for supplier in tender["suppliers"]]}


def transfers(tender, split):
    """Yields each way to hand over one line that serves a one-part tender in full."""
    [part] = tender["parts"]
    for giver, taker in itertools.permutations(range(len(split)), 2):
        quote = tender["suppliers"][taker]["quotes"].get(part["name"])
        wanted = part["need"] - (sum(split) - split[giver] - split[taker])
        if not quote or split[giver] == 0 or wanted <= 0:
            continue
        moved = list(split)
        moved[giver], moved[taker] = 0, wanted + -wanted % quote["pack_size"]
        is_allowed = (quote["minimum_units"] <= moved[taker] <= quote["capacity"]
                      and max(moved) * 100 <= part["need"] * part.get("share_cap", math.inf))
        if is_allowed and not any(lacks(tender, [{part["name"]: units} for units in moved])):
            yield moved


def understated(tender, award):
    """Yields each policy that's said to cost too little, with its figure and a plain saving."""
    tender = in_fractions(tender)
    parts, suppliers = {part["name"]: part for part in tender["parts"]}, tender["suppliers"]
    values = {name: unit_value(tender, part) for name, part in parts.items()}
    all_needs = sum(part["need"] * values[name] for name, part in parts.items())

    def sums(s, name, units):
        return line_sums(suppliers[s]["quotes"][name], units, values[name]) if units else (0,) * 4

    orders = [Sums(*map(sum, zip((0,) * 4, *(sums(s, *line) for line in bought.items()))))
              for s, bought in enumerate(award.orders)]

    def savings(terms, name):
        """Maps each lawful transfer of a one-part tender to what it saves."""
        split, found = [bought.get(name, 0) for bought in award.orders], {}
        for moved in transfers(terms, split):
            saving = 0
            for s, supplier in enumerate(terms["suppliers"]):
                if moved[s] != split[s]:
                    change = zip(orders[s], sums(s, name, split[s]), sums(s, name, moved[s]))
                    after = Sums(*(total - old + new for total, old, new in change))
                    saving += bill(supplier, orders[s], all_needs) - bill(supplier, after, all_needs)
            if saving > -math.inf:
                found[tuple(moved)] = saving
        return found

    def forbidden_savings(policy, name):
        terms = only_part(tender, parts[name])
        return [saving for moved, saving in savings(lifted(terms, policy), name).items()
                if saving > 0 and moved not in savings(terms, name)]

    assert sum(bill(*pair, all_needs) for pair in zip(suppliers, orders)) == award.cost
    for policy, (*added_gaps, said) in award.added.items():
        if policy == "All of these together" or any(added_gaps):
            continue
        names = [policy.partition(" for ")[2]] if " for " in policy else parts
        plain = max((saving for name in names for saving in forbidden_savings(policy, name)), default=0)
        if plain > said:
            yield policy, float(said), float(plain)


if __name__ == "__main__":
    tenders = [factory(seed, size) for seed, size in enumerate([40, 100, 100, 200, 200, 200, 200, 500])]
    awards = audit_all((tender, DEFAULT_STEPS) for tender in tenders)
    misses = [miss for tender, award in zip(tenders, awards) for miss in understated(tender, award)]
    assert not misses, (len(misses), sorted(misses, key=lambda miss: miss[1] - miss[2])[:3])
