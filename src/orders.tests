import ./bids { Discount, PriceBreak, Quote }

fn order_of(bolts: Int, nuts: Int, gears: Int = 0) -> Order {
  bolt = Quote {
    price: 2,
    capacity: 1020,
    pack_size: 50,
    minimum_units: 100,
    breaks: [PriceBreak { from: 500, price: 1.9 }],
    freight_per_pack: 1.5,
  }

  acme = Supplier {
    name: "Acme",
    quotes: Map.of_pairs([("bolt", bolt), ("nut", Quote { price: 0.5, capacity: 1000 })]),
    freight: 40,
    minimum_order: 250,
    discounts: [Discount { from: 1000, percent: 5 }],
  }

  parts = ["bolt", "nut", "gear"].map(name => Part { name, need: 1000 })
  price(acme, parts, [bolts, nuts, gears])
}

test "the discount is on the goods after price breaks, and not on the freight" {
  order = order_of(500, 100)
  expect order.goods == 1000 and order.discount == 50 and order.freight == 55
  expect order.total() == 1005
}

test "neither freight nor list prices help to reach a discount" {
  expect order_of(500, 99).discount == 0
}

test "an empty order costs nothing, whatever the minimum and the freight" {
  expect order_of(0, 0).total() == 0 and not order_of(0, 0).is_placed()
}

test "an order is taken right up to each limit" {
  expect order_of(1000, 1000).goods == 2400
  expect order_of(100, 100).goods == 250
}

test "an order that the supplier wouldn't take is refused" {
  expect order_of(510, 0) fails :not_whole_packs("bolt")
  expect order_of(1050, 0) fails :over_capacity("bolt")
  expect order_of(each(50, -50), 1000) fails :below_minimum_units("bolt")
  expect order_of(500, 0, gears: 1) fails :not_quoted("gear")
  expect order_of(100, 99) fails :below_minimum_order
}
