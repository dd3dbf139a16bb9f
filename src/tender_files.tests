test "a quote needs only a price and a capacity" {
  tender = with_quotes(`"bolt": {"price": 0.125, "capacity": 500}`)
  quote = try tender.suppliers[0].quotes.get("bolt")
  expect quote.price == 0.125 and quote.pack_size == 1 and quote.promised_share == 0
  expect tender.source_share == 10
}

test "a field that's misspelled, repeated or out of range is refused" {
  quote = each(
    `{"price": 1, "capacity": 1, "promised": 30}`,
    `{"price": 1, "capacity": 1}, "bolt": {"price": 2, "capacity": 1}`,
    `{"price": 0, "capacity": 1}`,
    `{"price": 0.00015, "capacity": 1}`,
    `{"price": 1, "capacity": -1}`,
    `{"price": 1, "capacity": 1, "pack_size": 0}`,
    `{"price": 1, "capacity": 1, "promised_share": 100.01}`,
    `{"price": 1, "capacity": 1, "breaks": [{"from": 5, "price": 2}]}`,
  )
  expect with_quotes(`"bolt": ` + quote) fails :bad_quote("bolt", _)
}

test "of several mistakes, the one that's described is the one whose part is named" {
  bad = `{"price": 0, "capacity": 1}`
  expect with_quotes(`"nut": ` + bad + `, "bolt": null`) fails :bad_quote("nut", _)
  expect with_quotes(`"nut": ` + bad + `}, "quotes": {"bolt": null`) fails :bad_quote("nut", _)
  expect with_quotes(`"nut": ` + bad + `, "bolt": {"\ud800": 1}`) fails :bad_quote(
    "nut",
    json.Error { path: "suppliers[0].quotes.nut.price", .. },
  )
  expect with_quotes(`"bolt": ` + bad, `{"name": "bolt"}`) fails json.Error {
    path: "parts[0].need",
    ..,
  }
}

test "a bad quote's part is named even if the file has escapes in its fields' names" {
  expect from_json(
    `{"parts": [], "suppliers": [{"name": "Acme", "qu\u006ftes": {"M8.5": {}}}]}`
  ) fails :bad_quote("M8.5", _)
}
