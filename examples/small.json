{
  "parts": [
    {"name": "Gear", "need": 1000, "critical": true},
    {"name": "Seal", "need": 500}
  ],
  "suppliers": [
    {"name": "Acme", "freight": 50, "quotes": {
      "Gear": {"price": 10, "capacity": 2000, "pack_size": 100},
      "Seal": {"price": 2, "capacity": 1000}}},
    {"name": "Bell", "quotes": {
      "Gear": {"price": 11, "capacity": 2000},
      "Seal": {"price": 2.5, "capacity": 1000, "promised_share": 20}}}
  ]
}
