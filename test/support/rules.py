"""The rules of a tender, from the words of README.md and NOTES.md. It shares nothing with the program.

`orders` has a dictionary for each supplier, from a part's name to its units.
"""
import copy
import json
import math
from fractions import Fraction


def in_fractions(tender):
    """A copy whose decimals are exact, so that its sums can be checked to the cent."""
    return json.loads(json.dumps(tender), parse_float=Fraction)


def last_reached(tiers, amount, field, otherwise):
    reached = [tier for tier in tiers if tier["from"] <= amount]
    return max(reached, key=lambda tier: tier["from"])[field] if reached else otherwise


def unit_value(tender, part):
    """The list price of the middle unit, among the cheapest that are on offer for the need."""
    quotes = [supplier["quotes"].get(part["name"]) for supplier in tender["suppliers"]]
    offers = sorted((quote["price"], units) for quote in filter(None, quotes)
                    if (units := quote["capacity"] - quote["capacity"] % quote.get("pack_size", 1))
                    and units >= quote.get("minimum_units", 0))
    left = Fraction(min(part["need"], sum(units for _, units in offers)), 2)
    for price, units in offers:
        left -= units
        if left <= 0:
            return price
    return 0


def part_limit(tender, part):
    general = tender.get("max_suppliers_per_part", math.inf)
    return part.get("max_suppliers", 2 if general == 1 and part.get("critical") else general)


def promised_units(part, quote):
    return math.ceil(Fraction(part["need"] * quote.get("promised_share", 0), 100))


def is_source(tender, part, units):
    return units > 0 and units * 100 >= part["need"] * tender.get("second_source_share", 10)


def gaps(tender, orders):
    owed = uncovered = missing = 0
    for part in tender["parts"]:
        units = [bought.get(part["name"], 0) for bought in orders]
        owed += sum(max(0, promised_units(part, supplier["quotes"].get(part["name"], {})) - given)
                    for supplier, given in zip(tender["suppliers"], units))
        uncovered += max(0, part["need"] - sum(units))
        if part.get("critical"):
            missing += max(0, 2 - sum(is_source(tender, part, given) for given in units))
    return owed, uncovered, missing


def policies(tender):
    """Maps each row of the policies' table to the fields that it lifts, as (record, field) pairs."""
    found = {}
    for supplier in tender["suppliers"]:
        if "share_cap" in supplier:
            found[f"Share cap on {supplier['name']}"] = [(supplier, "share_cap")]
        for name in (part["name"] for part in tender["parts"]):
            quote = supplier["quotes"].get(name, {})
            if quote.get("promised_share"):
                found[f"Contract with {supplier['name']} for {name}"] = [(quote, "promised_share")]
    for part in tender["parts"]:
        if "share_cap" in part:
            found[f"Share cap for {part['name']}"] = [(part, "share_cap")]
        if part.get("critical"):
            found[f"Second source for {part['name']}"] = [(part, "critical")]
        if "max_suppliers" in part:
            found[f"Limit on suppliers for {part['name']}"] = [(part, "max_suppliers")]
    for name, field in [("Limit on suppliers in all", "max_suppliers"),
                        ("Limit on suppliers per part", "max_suppliers_per_part"),
                        ("Smallest share", "smallest_share")]:
        if tender.get(field):
            found[name] = [(tender, field)]
    if len(found) > 1:
        found["All of these together"] = sum(found.values(), [])
    return found


def lifted(tender, policy):
    relaxed = copy.deepcopy(tender)
    for record, field in policies(relaxed)[policy]:
        del record[field]
    for part, before in zip(relaxed["parts"], tender["parts"]):
        if "max_suppliers" in before and "max_suppliers" not in part:
            part["max_suppliers"] = math.inf  # It's free of the general limit too.
        elif "max_suppliers_per_part" in relaxed and part.get("critical") != before.get("critical"):
            part["max_suppliers"] = part_limit(tender, before)
    return relaxed
