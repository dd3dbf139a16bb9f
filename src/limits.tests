// What the command awards under each limit: the smallest share, per part, and in all.
import server/scenarios { run_command }
import ./inputs { field, file, motors_and_frames, part, quote, supplier, three_bids_for_gears }
import ./main { expect_report, last_without_warning, warning, with_tool }

fn gears_in_packs(bells_capacity: Int) -> Text {
  acme = supplier("Acme", [quote("Gear", 10, capacity: 116)])
  bell = supplier("Bell", [quote("Gear", 12, bells_capacity, `"pack_size": 4`)])
  file([part("Gear", need: 121)], [acme, bell], `"smallest_share": 10`)
}

test "a line is raised to the smallest share, or left out if it can't be" with scenarios {
  with_tool(() => {
    expect_report(gears_in_packs(100), 0, [
      "Gear 105 x 1 105 10.0000 1,050.00 0.00",
      "Gear 4 x 4 16 12.0000 192.00 0.00",
      "Total 1,242.00",
      "Smallest share 16.00",
      last_without_warning,
    ])
    expect_report(gears_in_packs(12), 1, [
      "Gear 116 x 1 116 10.0000 1,160.00 0.00",
      "Total 1,160.00",
      "Gear: the need is uncovered by 5 units",
      "Smallest share -66.00 uncovered units +5",
      last_without_warning,
    ])
  })
}

test "a smallest share of 0 changes nothing" with scenarios {
  with_tool(() => {
    expect run_command("- --steps 500", input: motors_and_frames(terms: `"smallest_share": 0`))
      == run_command("- --steps 500", input: motors_and_frames())
  })
}

const acme_and_cole: List<Str> = [
  "Gear 60 x 1 60 10.0000 600.00 0.00",
  "Gear 40 x 1 40 12.0000 480.00 0.00",
  "Total 1,080.00",
]

test "a part goes to no more suppliers than the limit per part" with scenarios {
  with_tool(() => {
    expect_report(
      three_bids_for_gears(`"max_suppliers_per_part": 2`),
      0,
      acme_and_cole + ["Limit on suppliers per part 30.00", last_without_warning],
    )
    expect_report(three_bids_for_gears(`"max_suppliers_per_part": 1`), 0, [
      "Gear 100 x 1 100 12.0000 1,200.00 0.00",
      "Total 1,200.00",
      "Limit on suppliers per part 150.00",
      last_without_warning,
    ])
  })
}

test "a part's own limit replaces the general one, and has its own row" with scenarios {
  input = three_bids_for_gears(`"max_suppliers_per_part": 1`, `"max_suppliers": 2`)
  with_tool(
    () => expect_report(
      input,
      0,
      acme_and_cole + [
        "Limit on suppliers for Gear 30.00",
        "Limit on suppliers per part 0.00",
        "All of these together 30.00",
        warning,
      ],
    )
  )
}

test "a limit of 1 per part lets a critical part have two, even with that lifted" with scenarios {
  input = three_bids_for_gears(`"max_suppliers_per_part": 1`, `"critical": true`)
  with_tool(
    () => expect_report(
      input,
      0,
      acme_and_cole + [
        "Second source for Gear 0.00",
        "Limit on suppliers per part 30.00",
        "All of these together 30.00",
        warning,
      ],
    )
  )
}

// Acme may be promised some of the pumps, and Cole some of the gears.
fn three_bids_for_both(limit: Int, acmes_pumps: Int = 0, coles_gears: Int = 0) -> Text {
  acmes_pump = quote("Pump", 24, terms: field("promised_share", acmes_pumps))
  coles_gear = quote("Gear", 15, terms: field("promised_share", coles_gears))
  suppliers: List<Text> = [
    supplier("Acme", [quote("Gear", 10), acmes_pump]),
    supplier("Bell", [quote("Gear", 11), quote("Pump", 21)]),
    supplier("Cole", [coles_gear, quote("Pump", 20)]),
  ]

  file([part("Gear"), part("Pump")], suppliers, field("max_suppliers", limit))
}

test "the best single supplier needn't be one of the best two" with scenarios {
  limit = each(2, 3, 1000)
  with_tool(() => {
    expect_report(three_bids_for_both(1), 0, [
      "Bell 3,200.00 100.00%",
      "Total 3,200.00",
      "Limit on suppliers in all 200.00",
      last_without_warning,
    ])
    expect_report(three_bids_for_both(limit), 0, [
      "Acme 1,000.00 33.34%",
      "Cole 2,000.00 66.67%",
      "Total 3,000.00",
      "Limit on suppliers in all 0.00",
      warning,
    ])
  })
}

test "a supplier with a contract counts toward the limit, which never gives way" with scenarios {
  with_tool(() => {
    expect_report(three_bids_for_both(1, coles_gears: 10), 0, [
      "Cole 3,500.00 100.00%",
      "Total 3,500.00",
      "Contract with Cole for Gear 300.00",
      "Limit on suppliers in all 450.00",
      "All of these together 500.00",
      last_without_warning,
    ])
    expect_report(three_bids_for_both(1, acmes_pumps: 30, coles_gears: 10), 1, [
      "Acme 3,400.00 100.00%",
      "Total 3,400.00",
      "Gear: the contract with Cole is short by 10 units",
      "Contract with Cole for Gear 0.00",
      warning,
    ])
  })
}

test "a limit of 1 in all leaves a critical part without a second source" with scenarios {
  input = three_bids_for_gears(`"max_suppliers": 1`, `"critical": true`)
  with_tool(() => expect_report(input, 1, [
    "Cole 1,200.00 100.00%",
    "Total 1,200.00",
    "Gear: there's no second source",
    "Limit on suppliers in all 150.00 missing sources +1",
    warning,
  ]))
}
