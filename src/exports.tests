import csv as standard_csv
import ./bids { Quote, Supplier }
import ./plans
import ./tenders { Part }

// Returns the text that follows the header.
fn rows_for(tender_json: Str) -> Text {
  tender = tenders.from_json(tender_json)
  text = csv(tender, plans.make(tender, 10_000))
  text.strip_prefix("supplier,kind,part,packs,units,price,amount\n") else panic("it has no header")
}

test "suppliers come in the file's order, and one that gets nothing has no rows" {
  rows = rows_for(`
    {"parts": [{"name": "Gear", "need": 100}],
     "suppliers": [
      {"name": "Bell", "quotes": {"Gear": {"price": 12, "capacity": 100}}},
      {"name": "Cole", "freight": 50, "quotes": {"Gear": {"price": 15, "capacity": 100}}},
      {"name": "Acme", "quotes": {"Gear": {"price": 10, "capacity": 60}}}
    ]}
    `)
  expect rows == """
    Bell,goods,Gear,40,40,12.0000,480.00
    Acme,goods,Gear,60,60,10.0000,600.00

    """
}

test "goods come in the order of the parts, and then the discount and all the freight" {
  rows = rows_for(`
    {"parts": [{"name": "Bolt", "need": 12000}, {"name": "Motor", "need": 10}],
     "suppliers": [
      {"name": "Acme", "freight": 900, "discounts": [{"from": 2000, "percent": 5}],
       "quotes": {"Motor": {"price": 118, "capacity": 100, "pack_size": 6},
                  "Bolt": {"price": 0.09, "capacity": 20000, "pack_size": 500,
                           "freight_per_pack": 1.20, "breaks": [{"from": 10000, "price": 0.085}]}}}
    ]}
    `)
  expect rows == """
    Acme,goods,Bolt,24,12000,0.0850,1020.00
    Acme,goods,Motor,2,12,118.0000,1416.00
    Acme,discount,,,,,-121.80
    Acme,freight,,,,,928.80

    """
}

fn washers(price: Str, percent: Str) -> Text {
  rows_for("""
    \{"parts": [\{"name": "Washer", "need": 3}],
     "suppliers": [\{"name": "Acme", "discounts": [\{"from": 0.10, "percent": {percent}}],
                    "quotes": \{"Washer": \{"price": {price}, "capacity": 100}}}]}
    """)
}

test "a discount has a row only if it comes to a cent" {
  expect washers("0.035", "2") == "Acme,goods,Washer,3,3,0.0350,0.11\n"
  expect washers("0.035", "10") == "Acme,goods,Washer,3,3,0.0350,0.11\nAcme,discount,,,,,-0.01\n"
}

test "goods that round to 0.00 are still ordered" {
  rows = rows_for(`
    {"parts": [{"name": "Shim", "need": 3}],
     "suppliers": [{"name": "Acme", "quotes": {"Shim": {"price": 0.0001, "capacity": 3}}}]}
    `)
  expect rows == "Acme,goods,Shim,3,3,0.0001,0.00\n"
}

test "a name with a comma or a double quote is quoted" {
  rows = rows_for(`
    {"parts": [{"name": "Pipe 1/2\"", "need": 5}, {"name": "Écrou M8", "need": 2}],
     "suppliers": [
      {"name": "Bell, Sons & Co", "freight": 7,
       "quotes": {"Pipe 1/2\"": {"price": 2, "capacity": 100},
                  "Écrou M8": {"price": 1250.50, "capacity": 100}}}
    ]}
    `)
  expect rows.lines() == [
    `"Bell, Sons & Co",goods,"Pipe 1/2""",5,5,2.0000,10.00`,
    `"Bell, Sons & Co",goods,Écrou M8,2,2,1250.5000,2501.00`,
    `"Bell, Sons & Co",freight,,,,,7.00`,
  ]
}

test "if nothing is ordered, there's only the header" {
  rows = rows_for(`
    {"parts": [{"name": "Gear", "need": 0}],
     "suppliers": [
      {"name": "Acme", "freight": 50, "quotes": {"Gear": {"price": 10, "capacity": 100}}}
    ]}
    `)
  expect rows == ""
}

// The supplier and the part both have this name.
fn one_unit_of(name: Str) -> Text {
  quotes = Map<Text, Quote>.of_pairs([(name, Quote { price: 1, capacity: 1 })])
  tender = Tender.new([Part { name, need: 1 }], [Supplier { name, quotes }])
  csv(tender, plans.make(tender, 100))
}

test "no other name is quoted or changed" {
  name = each(" Gear ", "=1+1", "-5", "O'Neil; Sons", `a\b`, "\u{feff}Gear", "007")
  expect one_unit_of(name) == "{header}{name},goods,{name},1,1,1.0000,1.00\n"
}

test "any name that's accepted reads back as it was spelled" (start: Text, end: Text) {
  name = "{start}{each("", ",", `"`, `","`, `""`)}{end}"
  text = one_unit_of(name) catch :bad_name { return }
  expected: List<Text> = [name, "goods", name, "1", "1", "1.0000", "1.00"]
  expect standard_csv.rows(text, ',')[1..] == [expected]
}
