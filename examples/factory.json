{
  "second_source_share": 15,
  "parts": [
    {"name": "M8 bolt", "need": 120000},
    {"name": "Bearing", "need": 9000, "critical": true},
    {"name": "Shaft seal", "need": 18000, "share_cap": 70},
    {"name": "Motor", "need": 750, "critical": true},
    {"name": "Housing", "need": 2400}
  ],
  "suppliers": [
    {
      "name": "Ashby", "freight": 900, "share_cap": 45,
      "discounts": [{"from": 40000, "percent": 2}, {"from": 70000, "percent": 5}],
      "quotes": {
        "M8 bolt": {"price": 0.085, "capacity": 200000, "pack_size": 500, "freight_per_pack": 1.2},
        "Bearing": {"price": 4.1, "capacity": 8000, "pack_size": 50,
                    "breaks": [{"from": 5000, "price": 3.85}]},
        "Motor": {"price": 118, "capacity": 700, "pack_size": 6, "freight_per_pack": 14},
        "Housing": {"price": 15.4, "capacity": 3000, "pack_size": 24}
      }
    },
    {
      "name": "Brandt", "freight": 1400, "minimum_order": 15000,
      "discounts": [{"from": 50000, "percent": 3.5}],
      "quotes": {
        "Bearing": {"price": 4.25, "capacity": 12000, "pack_size": 100, "minimum_units": 1000},
        "Shaft seal": {"price": 0.94, "capacity": 20000, "pack_size": 250},
        "Motor": {"price": 126, "capacity": 500, "pack_size": 10,
                  "breaks": [{"from": 300, "price": 121.5}]}
      }
    },
    {
      "name": "Corvo", "freight": 250,
      "quotes": {
        "M8 bolt": {"price": 0.092, "capacity": 150000, "pack_size": 1000,
                    "breaks": [{"from": 50000, "price": 0.084}, {"from": 125000, "price": 0.078}]},
        "Shaft seal": {"price": 0.81, "capacity": 25000, "pack_size": 200, "freight_per_pack": 3}
      }
    },
    {
      "name": "Dalton", "freight": 400,
      "quotes": {
        "Shaft seal": {"price": 0.99, "capacity": 9000, "pack_size": 100},
        "Housing": {"price": 17.25, "capacity": 2000, "pack_size": 20, "promised_share": 30}
      }
    },
    {
      "name": "Eastgate", "freight": 3200, "minimum_order": 25000, "share_cap": 25,
      "quotes": {
        "Bearing": {"price": 3.6, "capacity": 6000, "pack_size": 500, "freight_per_pack": 60},
        "Motor": {"price": 109, "capacity": 240, "pack_size": 40, "freight_per_pack": 220},
        "Housing": {"price": 13.9, "capacity": 1200, "pack_size": 120, "freight_per_pack": 95}
      }
    },
    {
      "name": "Fenwick",
      "quotes": {
        "M8 bolt": {"price": 0.11, "capacity": 500000, "pack_size": 100},
        "Bearing": {"price": 4.8, "capacity": 4000, "pack_size": 10},
        "Motor": {"price": 139, "capacity": 200}
      }
    }
  ]
}
