"""Made-up tenders, as the dictionaries that the program reads as JSON."""
import json
import os
import random


def example():
    with open(os.path.join(os.path.dirname(__file__), "../../examples/factory.json")) as file:
        return json.load(file)


def supplier(name, part_count, quote, **terms):
    """`quote` gives the terms for a part's number, or none. A capacity is 100 unless it says otherwise."""
    return {"name": name, **terms, "quotes": {
        f"p{p}": {"capacity": 100, **quote(p)} for p in range(part_count) if quote(p)}}


def tender(part_count, suppliers, part=lambda p: {}, **limits):
    parts = [{"name": f"p{p}", "need": 100, **part(p)} for p in range(part_count)]
    return {"parts": parts, "suppliers": suppliers, **limits}


def factory(seed, part_count):
    """Six suppliers, with every kind of term and policy."""
    rng = random.Random(seed)
    parts = [{"name": f"part {p}", "need": int(10 ** rng.uniform(2, 5)),
              "critical": rng.random() < 0.25} for p in range(part_count)]
    for part in rng.sample(parts, part_count // 6):
        part["share_cap"] = rng.choice([40, 60, 80])
    worths = [10 ** rng.uniform(3, 4.7) for _ in parts]

    def quote(need, worth):
        price = round(worth / need * rng.uniform(0.9, 1.1), 4)
        return {"price": price, "capacity": int(need * rng.uniform(0.2, 1.5)),
                "pack_size": rng.choice([1, 10, 12, 50]), "freight_per_pack": rng.choice([0, 0.15]),
                "minimum_units": rng.choice([0, need // 5]),
                "breaks": [{"from": need // 2, "price": round(price * 0.94, 4)}],
                "promised_share": 30 if rng.random() < 0.02 else 0}

    def of_total(low, high):
        return round(sum(worths) * rng.uniform(low, high))

    return {"parts": parts, "suppliers": [
        {"name": f"supplier {s}", "freight": of_total(0, 0.01), "minimum_order": of_total(0, 0.1),
         "share_cap": rng.choice([20, 30, 45]),
         "discounts": [{"from": of_total(0.1, 0.2), "percent": 2.5},
                       {"from": of_total(0.25, 0.4), "percent": 6}],
         "quotes": {part["name"]: quote(part["need"], worth)
                    for part, worth in zip(parts, worths) if rng.random() < 0.8}}
        for s in range(6)]}


def with_decoys(seed):
    """Many quotes are far too cheap or too dear, and offer little or nothing."""
    rng, tender = random.Random(seed), factory(seed, 12)
    for supplier in tender["suppliers"]:
        for part in rng.sample(tender["parts"], 7):
            supplier["quotes"][part["name"]] = {
                "price": rng.choice([0.0001, 0.01, 0.01, 900]),
                "capacity": rng.choice([0, 1, 9, part["need"] // 2, (part["need"] + 1) // 2]),
                "pack_size": rng.choice([1, 1, 5, 10]), "minimum_units": rng.choice([0, 5, 6])}
    return tender


def with_limits(seed, tender):
    """Sets about two thirds of the limits, and some parts' own."""
    rng = random.Random(seed)
    for part in tender["parts"]:
        if rng.random() < 0.2:
            part["max_suppliers"] = rng.randint(2 if part.get("critical") else 1, 4)
    limits = {"max_suppliers": rng.randint(1, 7), "max_suppliers_per_part": rng.randint(1, 3),
              "smallest_share": rng.choice([0, 0.01, 5, 12.5, 40, 100])}
    return {**tender, **{field: limit for field, limit in limits.items() if rng.random() < 0.7}}


def extremes():
    """The largest quantities beside the largest prices, close to the limit on their worth."""
    most = 10 ** 12
    dust = {"price": 0.0001, "capacity": most}
    gold = {"price": 10 ** 9, "capacity": 30_000, "breaks": [{"from": 20_000, "price": 0.0001}]}
    return {
        "parts": [{"name": "dust", "need": most, "critical": True},
                  {"name": "gold", "need": 30_000, "share_cap": 99.99}],
        "suppliers": [
            {"name": "a", "freight": most, "minimum_order": most, "share_cap": 60,
             "discounts": [{"from": most, "percent": 100}], "quotes": {"dust": dust, "gold": gold}},
            {"name": "b", "quotes": {"dust": {**dust, "pack_size": most, "promised_share": 100},
                                     "gold": gold}}]}


def loosely_tied(seed, part_count=40):
    """Only freight ties the parts together, so the best award can be worked out exactly."""
    rng = random.Random(seed)
    parts = [{"name": f"part {p}", "need": rng.randint(10, 40), "critical": rng.random() < 0.25}
             for p in range(part_count)]
    for part in rng.sample(parts, 8):
        part["share_cap"] = rng.choice([20, 40, 60, 80])
    return {"second_source_share": 25, "parts": parts, "suppliers": [
        {"name": f"supplier {s}", "freight": rng.randint(500, 5000), "quotes": {
            part["name"]: {"price": rng.randint(90, 110), "capacity": rng.randint(10, 45),
                           "pack_size": rng.randint(2, 7), "minimum_units": rng.choice([0, 8]),
                           "breaks": [{"from": rng.randint(10, 45), "price": rng.randint(75, 90)}],
                           "promised_share": 30 if s < 3 and rng.random() < 0.04 else 0}
            for part in parts}} for s in range(6)]}
