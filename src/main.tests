// These tests run the real main on a simulated machine.
import json
import server/scenarios { CommandResult, run_command }
import ./amounts { UnitMoney }
import ./inputs { field, file, motors_and_frames, part, quote, supplier, three_bids_for_gears }

const factory: [u8] = embed "../examples/factory.json"

fn with_tool(scene: fn()) {
  scenarios.run(main, autostart: false, () => {
    scenarios.write_file("factory.json", factory)
    scene()
  })
}

fn refusal(message: Str) -> CommandResult {
  CommandResult { exit_code: 2, stderr: "award: {message}\n" }
}

test "prints the library's plan, for the budget and seed that are given" with scenarios {
  tender = tenders.from_json(factory)
  expected = reports.text(tender, plans.make(tender, 5000, 7))
  with_tool(() => {
    expect run_command("factory.json --steps 5000 --seed 7") == CommandResult { stdout: expected }
  })
}

test "an award that falls short is printed, and exits with 1" with scenarios {
  with_tool(() => {
    outcome = run_command("-", input: file([part("gear", need: 3)], []))
    expect outcome.exit_code == 1
      and outcome.stdout.contains("gear: the need is uncovered by 3 units")
  })
}

test "bad input exits with 2, and says where the mistake is" with scenarios {
  with_tool(() => {
    expect run_command("x") == refusal(`"x": no such file or folder`)
    expect run_command("factory.json --steps -1").exit_code == 2

    text = factory.utf8() else panic("the example is text")
    expect run_command("-", input: text.replace(`"need": 750`, `"need": -750`))
      == refusal(`"parts[3].need": must be 0 to 1000000000000`)
    expect run_command("-", input: text.replace(`"name": "Motor"`, `"name": "Engine"`))
      == refusal(`Ashby quotes for "Motor", which isn't in the parts`)
    expect run_command("-", input: text.replace(`"name": "Corvo"`, `"name": "ashby"`))
      == refusal(`"ashby" is listed twice`)
    expect run_command("-", input: text.replace(`"name": "Corvo"`, `"name": ""`))
      == refusal("a name is blank, or has a control character in it")
    expect run_command("-", input: text.replace(`"need": 750`, `"need": 1000000000000`))
      == refusal("the needs and capacities together are worth over 100,000,000,000,000")
  })
}

test "a refusal names the part whose quote is wrong, in a file of one line" with scenarios {
  gear = each(
    `{"price": -1, "capacity": 10}`,
    `{"price": 1}`,
    `{"price": 1, "capacity": 10, "pack": 5}`,
    `{"price": 1, "capacity": 10, "breaks": [{"from": 5, "price": 2}]}`,
  )
  acme = supplier("Acme", [quote("Seal", 1, capacity: 10), field("Gear", gear)])
  input = file([part("Seal", need: 10), part("Gear", need: 10)], [acme])
  with_tool(() => {
    outcome = run_command("-", input: input)
    expect outcome.exit_code == 2 and outcome.stdout == "" and outcome.stderr.lines().size == 1
    expect outcome.stderr.contains("Gear") and not outcome.stderr.contains("Seal")
  })
}

// Each has a different kind of mistake. NAME stands for the quote's own key.
const bad_quotes: List<Text> = [
  `{"price": 0, "capacity": 1}`,
  `{"price": 0.00015, "capacity": 1}`,
  `{"price": "low", "capacity": 1}`,
  `{"price": 1, "capacity": 1.0}`,
  `{"price": 1, "capacity": null}`,
  `{"price": 1, "capacity": 1, "promised_share": 101}`,
  `{"capacity": 1}`,
  `{"price": 1, "capacity": 1, "price": 1}`,
  `{"price": 1, "capacity": 1, "a\nb\u001b": 1}`,
  `{"price": 1, "capacity": 1, "\ud800": 1}`,
  `{"price": 1, "capacity": 1, "breaks": null}`,
  `{"price": 1, "capacity": 1, "breaks": [{"from": 5}]}`,
  `{"price": 1, "capacity": 1, "breaks": [{"from": 5, "from": 5, "price": 1}]}`,
  `{"price": 1, "capacity": 1, "breaks": [{"from": 5, "price": 2}]}`,
  `{"price": 1, "capacity": 1, "breaks": ` + "[".repeat(20_000) + "]".repeat(20_000) + "}",
  `{"price": 1, "capacity": 1}, NAME: {"price": 1, "capacity": 1}`,
  `null`,
  `[]`,
]

test "any mistake in any quote is refused with its part's whole name, on one safe line" (
  bidder: u8,
  position: u8,
  name_end: Text,
  padding: u8,
  is_on_one_line: Bool,
) with scenarios {
  // Many programs write a letter such as this one as an escape.
  name = "Gear {"ä".repeat(padding)}{name_end}"
  key = json.quote(name).replace("ä", `\u00e4`)
  line_break = if is_on_one_line { "" } else { "\n" }
  good = List.filled_by(3, p => quote("Seal {p}", 1, capacity: 1))
  with_tool(() => {
    for bad in bad_quotes {
      var quotes = List.filled(12, good)
      quotes[bidder % 12].insert(position % 4, "{key}: {bad.replace("NAME", key)}")
      input = file([], quotes.map(own => supplier("Acme", own.map(it => line_break + it))))

      outcome = run_command("-", input: input)
      line = outcome.stderr.trim_suffix("\n")
      expect outcome.exit_code == 2 and not line.char_list().any(c => c.is_unsafe_to_print())
      expect line.contains("\"{system.unquoted_line(name)}\"".replace("\t", `\x09`))
      expect name.contains("Seal") or not line.contains("Seal")
    }
  })
}

test "no character in a quote's key can make a refusal unsafe to print" with scenarios {
  var name = ""
  for code in 0..0x2100 { name.push_char(try Char.of(u32(code))) }
  terms = each(`{}`, `{"price": 1, "capacity": 1}`)  // The second is only for an unknown part.
  input = file([], [supplier("Acme", [field(name, terms)])])
  with_tool(() => {
    outcome = run_command("-", input: input)
    expect outcome.exit_code == 2
    expect outcome.stderr.char_list().filter(c => c.is_unsafe_to_print()) == ['\n']
  })
}

test "damaged input is either refused or planned" (position: u16, new_byte: u8?) {
  var input = copy factory
  index = Int(position) % input.size
  if new_byte is some(byte) { input[index] = byte } else { input.truncate(index) }
  tender = tenders.from_json(input) catch _ { return }
  expect reports.text(tender, plans.make(tender, 500)).contains("Totals")
}

// Runs the command, and checks its exit code and that it prints these lines, apart from their
// spacing. The last of them has to end the report.
fn expect_report(input: Str, exit_code: u8, lines: [Str]) {
  outcome = run_command("- --steps 50000", input: input)
  printed = outcome.stdout.lines().map(line => line.words().list().join(" "))
  for line in lines { expect printed.has(line) }
  expect outcome.exit_code == exit_code
  expect outcome.stdout.ends_with("{lines[lines.size - 1]}\n")
}

const last_without_warning = "This is the best found in 50,000 steps. A better award may exist."
const warning = "A policy shown at 0.00 may still have a cost: no saving was found without it."

test "a low quote that can't be bought from doesn't defeat a cap" with scenarios {
  low = each(
    quote("Motor", 1, capacity: 0),
    quote("Motor", 1, capacity: 9, terms: `"pack_size": 10`),
    quote("Motor", 1, capacity: 9, terms: `"pack_size": 5, "minimum_units": 6`),
  )
  with_tool(() => expect_report(motors_and_frames([low]), 0, [
    "Motor 6 x 1 6 100.0000 600.00 0.00",
    "Motor 4 x 1 4 110.0000 440.00 0.00",
    "Frame 10 x 1 10 100.0000 1,000.00 0.00",
    "Acme 600.00 30.00% 30%",
    "Bell 1,440.00 70.00%",
    "Total 2,040.00",
    "Share cap on Acme 40.00",
    last_without_warning,
  ]))
}

test "nor does a low quote for a single unit" with scenarios {
  with_tool(() => expect_report(motors_and_frames([quote("Motor", 1, capacity: 1)]), 0, [
    "Motor 6 x 1 6 100.0000 600.00 0.00",
    "Motor 3 x 1 3 110.0000 330.00 0.00",
    "Motor 1 x 1 1 1.0000 1.00 0.00",
    "Total 1,931.00",
    "Share cap on Acme 30.00",
    last_without_warning,
  ]))
}

test "a low quote sets a part's value once it offers half of the need" with scenarios {
  with_tool(() => {
    expect_report(motors_and_frames([quote("Motor", 50, capacity: 4)]), 0, [
      "Motor 4 x 1 4 50.0000 200.00 0.00",
      "Acme 600.00 30.00% 30%",
      "Total 1,800.00",
      "Share cap on Acme 0.00",
      warning,
    ])
    expect_report(motors_and_frames([quote("Motor", 50, capacity: 5)]), 0, [
      "Motor 5 x 1 5 50.0000 250.00 0.00",
      "Acme 500.00 16.67% 30%",
      "Total 1,750.00",
      "Share cap on Acme 0.00",
      warning,
    ])
  })
}

test "a dear part that nobody can deliver doesn't loosen a cap" with scenarios {
  input = motors_and_frames([quote("Pump", 1000, capacity: 0)], [part("Pump", need: 10)])
  with_tool(() => expect_report(input, 1, [
    "Motor 6 x 1 6 100.0000 600.00 0.00",
    "Total 2,040.00",
    "Pump: the need is uncovered by 10 units",
    last_without_warning,
  ]))
}

// Each bid is a cap, and the prices of a gear and a pump.
fn gears_and_pumps(need: Int, bids: [(Int, UnitMoney, UnitMoney)]) -> Text {
  var suppliers = List<Text>()
  for s, (cap, gear, pump) in bids {
    quotes: List<Text> = [quote("Gear", gear, need), quote("Pump", pump, need)]
    suppliers.push(supplier("{s}", quotes, field("share_cap", cap)))
  }

  file([part("Gear", need), part("Pump", need)], suppliers)
}

test "caps that add up to 100% leave no need uncovered" with scenarios {
  five = gears_and_pumps(100, [
    (20, 7.13, 42.40),
    (20, 7.63, 42.90),
    (20, 8.13, 43.40),
    (20, 8.63, 43.90),
    (20, 9.13, 41.90),
  ])
  four = gears_and_pumps(1000, [
    (40, 7.13, 42.40),
    (30, 7.63, 42.90),
    (20, 8.13, 43.40),
    (10, 8.63, 41.90),
  ])

  with_tool(() => {
    for (input, most) in [(five, 5103.0), (four, 50_330.0)] {
      outcome = run_command("- --steps 50000", input: input)
      expect outcome.exit_code == 0 and outcome.stdout.contains("Every need is covered")
      totals = outcome.stdout.cut_text("Totals").1 else panic("a report has totals")
      total = totals.cut_text("Total ").1?.words().first()?.replace(",", "").to_float()
      expect total is some(cost) and cost <= most
    }
  })
}

fn gears_in_packs(bells_capacity: Int) -> Text {
  acme = supplier("Acme", [quote("Gear", 10, capacity: 116)])
  bell = supplier("Bell", [quote("Gear", 12, bells_capacity, `"pack_size": 4`)])
  file([part("Gear", need: 121)], [acme, bell], `"smallest_share": 10`)
}

test "a line is raised to the smallest share, or left out if it can't be" with scenarios {
  with_tool(() => {
    expect_report(gears_in_packs(100), 0, [
      "Gear 105 x 1 105 10.0000 1,050.00 0.00",
      "Gear 4 x 4 16 12.0000 192.00 0.00",
      "Total 1,242.00",
      "Smallest share 16.00",
      last_without_warning,
    ])
    expect_report(gears_in_packs(12), 1, [
      "Gear 116 x 1 116 10.0000 1,160.00 0.00",
      "Total 1,160.00",
      "Gear: the need is uncovered by 5 units",
      "Smallest share -66.00 uncovered units +5",
      last_without_warning,
    ])
  })
}

test "a quote that the smallest share keeps out still sets its part's value" with scenarios {
  low = quote("Motor", 50, capacity: 5)
  input = motors_and_frames([low], acmes_cap: 35, terms: `"smallest_share": 60`)
  with_tool(() => expect_report(input, 0, [
    "Motor 10 x 1 10 100.0000 1,000.00 0.00",
    "Acme 1,000.00 33.34% 35%",
    "Bell 1,000.00 66.67%",
    "Cole 0.00 0.00%",
    "Total 2,000.00",
    "Share cap on Acme 0.00",
    "Smallest share 250.00",
    "All of these together 250.00",
    warning,
  ]))
}

test "a smallest share has to be a percentage" with scenarios {
  input = motors_and_frames(terms: field("smallest_share", each("-1", "100.01", "0.001")))
  with_tool(() => {
    outcome = run_command("-", input: input)
    expect outcome.exit_code == 2 and outcome.stderr.starts_with(`award: "smallest_share": `)
  })
}

test "a smallest share of 0 changes nothing" with scenarios {
  with_tool(() => {
    expect run_command("- --steps 500", input: motors_and_frames(terms: `"smallest_share": 0`))
      == run_command("- --steps 500", input: motors_and_frames())
  })
}

const acme_and_cole: List<Str> = [
  "Gear 60 x 1 60 10.0000 600.00 0.00",
  "Gear 40 x 1 40 12.0000 480.00 0.00",
  "Total 1,080.00",
]

test "a part goes to no more suppliers than the limit per part" with scenarios {
  with_tool(() => {
    expect_report(
      three_bids_for_gears(`"max_suppliers_per_part": 2`),
      0,
      acme_and_cole + ["Limit on suppliers per part 30.00", last_without_warning],
    )
    expect_report(three_bids_for_gears(`"max_suppliers_per_part": 1`), 0, [
      "Gear 100 x 1 100 12.0000 1,200.00 0.00",
      "Total 1,200.00",
      "Limit on suppliers per part 150.00",
      last_without_warning,
    ])
  })
}

test "a part's own limit replaces the general one, and has its own row" with scenarios {
  input = three_bids_for_gears(`"max_suppliers_per_part": 1`, `"max_suppliers": 2`)
  with_tool(
    () => expect_report(
      input,
      0,
      acme_and_cole + [
        "Limit on suppliers for Gear 30.00",
        "Limit on suppliers per part 0.00",
        "All of these together 30.00",
        warning,
      ],
    )
  )
}

test "a limit of 1 per part lets a critical part have two, even with that lifted" with scenarios {
  input = three_bids_for_gears(`"max_suppliers_per_part": 1`, `"critical": true`)
  with_tool(
    () => expect_report(
      input,
      0,
      acme_and_cole + [
        "Second source for Gear 0.00",
        "Limit on suppliers per part 30.00",
        "All of these together 30.00",
        warning,
      ],
    )
  )
}

test "a limit on suppliers has to be a whole number, 1 or more" with scenarios {
  limit = each("0", "-1", "1.5", `"2"`, "true")
  (path, input) = each(
    ("max_suppliers", three_bids_for_gears(field("max_suppliers", limit))),
    ("max_suppliers_per_part", three_bids_for_gears(field("max_suppliers_per_part", limit))),
    ("parts[0].max_suppliers", three_bids_for_gears(gear_terms: field("max_suppliers", limit))),
  )
  with_tool(() => {
    outcome = run_command("-", input: input)
    expect outcome.exit_code == 2 and outcome.stderr.starts_with("award: \"{path}\": ")
  })
}

test "a critical part whose own limit is 1 is refused by name" with scenarios {
  input = three_bids_for_gears(gear_terms: `"critical": true, "max_suppliers": 1`)
  with_tool(() => {
    expect run_command("-", input: input)
      == refusal(`"Gear" is critical, so its max_suppliers can't be 1`)
  })
}

// Acme may be promised some of the pumps, and Cole some of the gears.
fn three_bids_for_both(limit: Int, acmes_pumps: Int = 0, coles_gears: Int = 0) -> Text {
  acmes_pump = quote("Pump", 24, terms: field("promised_share", acmes_pumps))
  coles_gear = quote("Gear", 15, terms: field("promised_share", coles_gears))
  suppliers: List<Text> = [
    supplier("Acme", [quote("Gear", 10), acmes_pump]),
    supplier("Bell", [quote("Gear", 11), quote("Pump", 21)]),
    supplier("Cole", [coles_gear, quote("Pump", 20)]),
  ]

  file([part("Gear"), part("Pump")], suppliers, field("max_suppliers", limit))
}

test "the best single supplier needn't be one of the best two" with scenarios {
  limit = each(2, 3, 1000)
  with_tool(() => {
    expect_report(three_bids_for_both(1), 0, [
      "Bell 3,200.00 100.00%",
      "Total 3,200.00",
      "Limit on suppliers in all 200.00",
      last_without_warning,
    ])
    expect_report(three_bids_for_both(limit), 0, [
      "Acme 1,000.00 33.34%",
      "Cole 2,000.00 66.67%",
      "Total 3,000.00",
      "Limit on suppliers in all 0.00",
      warning,
    ])
  })
}

test "a supplier with a contract counts toward the limit, which never gives way" with scenarios {
  with_tool(() => {
    expect_report(three_bids_for_both(1, coles_gears: 10), 0, [
      "Cole 3,500.00 100.00%",
      "Total 3,500.00",
      "Contract with Cole for Gear 300.00",
      "Limit on suppliers in all 450.00",
      "All of these together 500.00",
      last_without_warning,
    ])
    expect_report(three_bids_for_both(1, acmes_pumps: 30, coles_gears: 10), 1, [
      "Acme 3,400.00 100.00%",
      "Total 3,400.00",
      "Gear: the contract with Cole is short by 10 units",
      "Contract with Cole for Gear 0.00",
      warning,
    ])
  })
}

test "a limit of 1 in all leaves a critical part without a second source" with scenarios {
  input = three_bids_for_gears(`"max_suppliers": 1`, `"critical": true`)
  with_tool(() => expect_report(input, 1, [
    "Cole 1,200.00 100.00%",
    "Total 1,200.00",
    "Gear: there's no second source",
    "Limit on suppliers in all 150.00 missing sources +1",
    warning,
  ]))
}

test "--csv prints just the library's CSV, for the budget and seed that are given" with scenarios {
  tender = tenders.from_json(factory)
  (steps, seed) = each((300, u64(0)), (300, u64(7)), (5000, u64(7)))
  expected = CommandResult { stdout: exports.csv(tender, plans.make(tender, steps, seed)) }
  text = factory.utf8() else panic("the example is text")
  with_tool(() => {
    expect run_command("factory.json --csv --steps {steps} --seed {seed}") == expected
    expect run_command("--csv - --steps {steps} --seed {seed}", input: text) == expected
  })
}

test "with --csv, what the award lacks goes to standard error" with scenarios {
  acme = supplier("Acme", [quote("Gear", 10, capacity: 60, terms: `"promised_share": 75`)])
  input = file([part("Gear", terms: `"critical": true`)], [acme])
  with_tool(() => {
    expect run_command("- --csv --steps 1000", input: input) == CommandResult {
      exit_code: 1,
      stdout: "supplier,kind,part,packs,units,price,amount\nAcme,goods,Gear,60,60,10.0000,600.00\n",
      stderr: """
        What this award lacks
          Gear: the need is uncovered by 40 units
          Gear: the contract with Acme is short by 15 units
          Gear: there's no second source

        """,
    }

    expect run_command("- --steps 1000", input: input).stderr == ""
  })
}

test "with --csv, bad input is refused without even the header" with scenarios {
  input = file([part("Gear", need: -1)], [])
  with_tool(() => {
    expect run_command("- --csv", input: input)
      == refusal(`"parts[0].need": must be 0 to 1000000000000`)
  })
}

test "a row says so when its saving comes from giving up another second source" with scenarios {
  parts = ["Motor", "Gear"].map(name => part(name, terms: `"critical": true`))
  acme = supplier("Acme", [quote("Motor", 100), quote("Gear", 10)])
  bell = supplier("Bell", [quote("Motor", 300, terms: `"promised_share": 10`)])
  cole = supplier("Cole", [quote("Gear", 11)])
  input = file(parts, [acme, bell, cole], `"max_suppliers": 2`)
  with_tool(() => expect_report(input, 1, [
    "Total 13,000.00",
    "Gear: there's no second source",
    "Contract with Bell for Motor 1,990.00 without it, a wider gap on Motor",
    "Second source for Motor 0.00",
    "Second source for Gear 0.00",
    "Limit on suppliers in all -10.00 missing sources +1",
    "All of these together 2,000.00",
    warning,
  ]))
}

test "a row says so when its saving comes from leaving another need uncovered" with scenarios {
  (gears, row) = each(
    (100, "49,800.00 without it, a wider gap on Motor"),
    (101, "49,798.00 uncovered units +1, without it, a wider gap on Motor"),
  )
  acme = supplier("Acme", [quote("Motor", 500, terms: `"promised_share": 50`)])
  bell = supplier("Bell", [quote("Gear", 2, capacity: gears)])
  input = file([part("Motor"), part("Gear", need: gears)], [acme, bell], `"max_suppliers": 1`)
  with_tool(() => expect_report(input, 1, [
    "Contract with Acme for Motor {row}",
    "Limit on suppliers in all -{2 * gears}.00 uncovered units +{gears}",
    "All of these together -{2 * gears}.00 uncovered units +{gears}",
    last_without_warning,
  ]))
}
