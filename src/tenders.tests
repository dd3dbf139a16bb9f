import ./amounts { UnitMoney }

const bolts = `{"name": "bolt", "need": 100}`

fn with_quotes(quotes: Str, parts: Str = bolts) -> Tender {
  from_json(
    `{"parts": [` + parts + `], "suppliers": [{"name": "Acme", "quotes": {` + quotes + `}}]}`
  )
}

test "a part is valued where its quotes reach half of the need, or half of what they offer" {
  (need, value) = each((0, 2), (8, 2), (9, 3), (14, 3), (15, 5), (1000, 5))
  tender = from_json(
    `{"parts": [{"name": "bolt", "need": ` + "{need}" + `}, {"name": "nut", "need": 7}],` + `
      "suppliers": [
        {"name": "Acme", "quotes": {"bolt": {"price": 3, "capacity": 3, "minimum_units": 3}}},
        {"name": "Bell", "quotes": {"bolt": {"price": 2, "capacity": 7, "pack_size": 4}}},
        {"name": "Cole", "quotes": {"bolt": {"price": 9, "capacity": 1}}},
        {"name": "Dale", "quotes": {"bolt": {"price": 5, "capacity": 8}}},
        {"name": "Eden", "quotes": {"bolt": {"price": 1, "capacity": 0}}}
      ]}
      `
  )
  expect tender.parts.map(part => tender.unit_value(part)) == [value * 10_000, 0]
  expect tender.value_of_needs() == need * value * 10_000
}

test "names have to be distinct, and quotes have to be for listed parts" {
  expect with_quotes("", bolts + `, {"name": "Bolt ", "need": 1}`) fails :repeated_name("Bolt ")
  expect with_quotes("", `{"name": " ", "need": 1}`) fails :bad_name
  expect with_quotes("", `{"name": "a\nTotal 0", "need": 1}`) fails :bad_name
  expect with_quotes(`"nut": {"price": 1, "capacity": 1}`) fails :unknown_part("Acme", "nut")

  acme = Supplier { name: "Acme", quotes: Map() }
  expect Tender.new([], [acme, acme]) fails :repeated_name("Acme")
}

test "a tender whose sums could overflow is refused" {
  expect with_quotes(`"bolt": {"price": 100, "capacity": 999999999900}`).parts.size == 1
  expect with_quotes(`"bolt": {"price": 100, "capacity": 999999999901}`) fails :too_large
  expect with_quotes(
    `"bolt": {"price": 1, "capacity": 1000, "freight_per_pack": 1000000000000}`
  ) fails :too_large
}

test "a need counts toward that limit at its part's value, and not at a token quote's price" {
  bidders = [("Acme", 1, 1), ("Bell", 1_000_000_000, 2)].map(((name, price, capacity)) => Supplier {
    name,
    quotes: Map.of_pairs([("bolt", Quote { price: UnitMoney(price), capacity })]),
  })

  expect Tender.new([Part { name: "bolt", need: 99_997 }], bidders).value_of_needs() > 0
  expect Tender.new([Part { name: "bolt", need: 99_998 }], bidders) fails :too_large
}

fn parts_with_limits(general: SupplierLimit?) -> Tender {
  parts: List<Part> = [
    Part { name: "plain", need: 1 },
    Part { name: "critical", need: 1, is_critical: true },
    Part { name: "higher", need: 1, is_critical: true, max_suppliers: 5 },
    Part { name: "lower", need: 1, max_suppliers: 1 },
  ]

  Tender.new(parts, [], limits: Limits { max_suppliers_per_part: general })
}

test "a part's own limit replaces the general one, which lets a critical part have two" {
  expect parts_with_limits(none).part_limits == [none, none, 5, 1]
  expect parts_with_limits(1).part_limits == [1, 2, 5, 1]
  expect parts_with_limits(3).part_limits == [3, 3, 5, 1]
}
