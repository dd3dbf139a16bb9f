fn washers() -> Quote {
  Quote {
    price: 0.0125,
    capacity: 9000,
    breaks: [PriceBreak { from: 5000, price: 0.01 }, PriceBreak { from: 1000, price: 0.012 }],
  }
}

test "a price break begins at its threshold, and covers every unit" {
  expect washers().unit_price(999) == 0.0125
  expect washers().unit_price(1000) == 0.012
  expect washers().goods(4999) == 59.99
  expect washers().goods(5000) == 50
}

test "half a cent rounds up" {
  expect washers().goods(1) == 0.01
  expect washers().goods(2) == 0.03
}

test "a discount isn't given one cent below its threshold" {
  supplier = Supplier {
    name: "Acme",
    quotes: Map(),
    discounts: [Discount { from: 5000, percent: 4.5 }, Discount { from: 1000, percent: 2 }],
  }

  expect supplier.discount(999.99) == 0
  expect supplier.discount(1000) == 20
  expect supplier.discount(4999.99) == 99.99
  expect supplier.discount(5000) == 225
}

test "a tier that's worse than a lower one, or that contradicts an equal one, is refused" {
  expect prices_only_fall(2, washers().breaks)
  expect not prices_only_fall(2, [PriceBreak { from: 10, price: 3 }])
  expect not prices_only_fall(2, [
    PriceBreak { from: 10, price: 1 },
    PriceBreak { from: each(10, 20), price: 1.5 },
  ])
  expect not discounts_only_grow([
    Discount { from: 10, percent: 2 },
    Discount { from: each(10, 20), percent: 1 },
  ])
}
