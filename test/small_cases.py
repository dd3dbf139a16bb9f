#!/usr/bin/env python3
"""Shows some rules that could surprise a buyer, each on a tiny tender with the default budget."""
from support.audit import POLICIES, audit
from support.program import DEFAULT_STEPS, call, run


def part(name, need=100, **terms):
    return {"name": name, "need": need, **terms}


def quote(price, capacity=100, **terms):
    return {"price": price, "capacity": capacity, **terms}


def check(tender, code, orders, cost, steps=DEFAULT_STEPS):
    """Returns the report's tables, by their headings."""
    award = audit(tender, steps)
    printed_code, report = run(tender, steps)
    assert (printed_code, award.orders, award.cost) == (code, orders, cost), (printed_code, award)
    return dict(report)


def a_wider_gap_can_be_a_contracts():
    tender = {"max_suppliers": 1, "parts": [part("Motor"), part("Gear")], "suppliers": [
        {"name": "Acme", "quotes": {"Motor": quote(100, promised_share=30),
                                    "Gear": quote(10, promised_share=30)}},
        {"name": "Bell", "quotes": {"Motor": quote(90), "Gear": quote(9, promised_share=40)}}]}
    tables = check(tender, 1, [{"Motor": 100, "Gear": 100}, {}], 11_000)
    assert tables["What this award lacks"] == [["Gear: the contract with Bell is short by 40 units"]]
    note = "units short of contracts +10, without it, a wider gap on "
    assert tables[POLICIES][1:] == [
        ["Contract with Acme for Motor", "1,100.00", note + "Gear"],
        ["Contract with Acme for Gear", "1,100.00", note + "Motor"],
        ["Contract with Bell for Gear", "0.00"],
        ["Limit on suppliers in all", "770.00", "units short of contracts +40"],
        ["All of these together", "1,100.00"]]


def one_suppliers_award_needs_no_steps():
    tender = {"parts": [part("Gear", 95), part("Motor", 5), part("Pump", 0)], "suppliers": [
        {"name": "Acme", "freight": 50,
         "quotes": {"Gear": quote(10, pack_size=10), "Motor": quote(100, minimum_units=20)}},
        {"name": "Bell", "quotes": {"Gear": quote(9)}}]}
    tables = check(tender, 0, [{"Gear": 100, "Motor": 20}, {}], 3050, steps=0)
    assert "This is the best found in 0 steps. A better award may exist." in tables
    check(tender, 0, [{"Motor": 20}, {"Gear": 95}], 2905)


def even_a_cap_of_100_forbids_rounding_up():
    tender = {"parts": [part("Gear", 95, share_cap=100)],
              "suppliers": [{"name": "Acme", "quotes": {"Gear": quote(10, pack_size=10)}}]}
    tables = check(tender, 1, [{"Gear": 90}], 900)
    assert tables["What this award lacks"] == [["Gear: the need is uncovered by 5 units"]]
    assert tables[POLICIES][1:] == [["Share cap for Gear", "-100.00", "uncovered units +5"]]


def a_contract_is_honored_even_with_surplus():
    tender = {"parts": [part("Gear")], "suppliers": [
        {"name": "Acme", "quotes": {"Gear": quote(10)}},
        {"name": "Bell", "quotes": {"Gear": quote(12, 200, minimum_units=150, promised_share=10)}}]}
    tables = check(tender, 0, [{}, {"Gear": 150}], 1800)
    assert tables["Needs"] == [["Part", "Need", "Bought", "Surplus", "Uncovered"],
                               ["Gear", "100", "150", "50", "0"]]
    assert tables[POLICIES][1:] == [["Contract with Bell for Gear", "800.00"]]


def the_csv_doesnt_point_surplus_out():
    tender = {"parts": [part("Gear", 101), part("Motor", 0)], "suppliers": [
        {"name": "Acme", "quotes": {"Gear": quote(10)}},
        {"name": "Bell", "minimum_order": 5000, "quotes": {"Gear": quote(11), "Motor": quote(100)}}]}
    rows = ("supplier,kind,part,packs,units,price,amount\n"
            "Acme,goods,Gear,1,1,10.0000,10.00\n"
            "Bell,goods,Gear,100,100,11.0000,1100.00\n"
            "Bell,goods,Motor,39,39,100.0000,3900.00\n")
    assert call(tender, "--csv") == (0, rows, "")


def a_null_limit_or_cap_isnt_set():
    plain = {"parts": [part("Gear")], "suppliers": [{"name": "Acme", "quotes": {"Gear": quote(10, 60)}},
                                                    {"name": "Bell", "quotes": {"Gear": quote(12)}}]}
    nulls = {"max_suppliers": None, "max_suppliers_per_part": None,
             "parts": [part("Gear", max_suppliers=None, share_cap=None)],
             "suppliers": [{**supplier, "share_cap": None} for supplier in plain["suppliers"]]}
    assert POLICIES not in check(plain, 0, [{"Gear": 60}, {"Gear": 40}], 1080)
    assert call(nulls) == call(plain)


if __name__ == "__main__":
    a_wider_gap_can_be_a_contracts()
    one_suppliers_award_needs_no_steps()
    even_a_cap_of_100_forbids_rounding_up()
    a_contract_is_honored_even_with_surplus()
    the_csv_doesnt_point_surplus_out()
    a_null_limit_or_cap_isnt_set()
