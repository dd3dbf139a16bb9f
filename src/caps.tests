// What the command awards under suppliers' caps, and how it values the parts for them.
import server/scenarios { run_command }
import ./amounts { UnitMoney }
import ./inputs { field, file, motors_and_frames, part, quote, supplier }
import ./main { expect_report, last_without_warning, warning, with_tool }

test "a low quote that can't be bought from doesn't defeat a cap" with scenarios {
  low = each(
    quote("Motor", 1, capacity: 0),
    quote("Motor", 1, capacity: 9, terms: `"pack_size": 10`),
    quote("Motor", 1, capacity: 9, terms: `"pack_size": 5, "minimum_units": 6`),
  )
  with_tool(() => expect_report(motors_and_frames([low]), 0, [
    "Motor 6 x 1 6 100.0000 600.00 0.00",
    "Motor 4 x 1 4 110.0000 440.00 0.00",
    "Frame 10 x 1 10 100.0000 1,000.00 0.00",
    "Acme 600.00 30.00% 30%",
    "Bell 1,440.00 70.00%",
    "Total 2,040.00",
    "Share cap on Acme 40.00",
    last_without_warning,
  ]))
}

test "nor does a low quote for a single unit" with scenarios {
  with_tool(() => expect_report(motors_and_frames([quote("Motor", 1, capacity: 1)]), 0, [
    "Motor 6 x 1 6 100.0000 600.00 0.00",
    "Motor 3 x 1 3 110.0000 330.00 0.00",
    "Motor 1 x 1 1 1.0000 1.00 0.00",
    "Total 1,931.00",
    "Share cap on Acme 30.00",
    last_without_warning,
  ]))
}

test "a low quote sets a part's value once it offers half of the need" with scenarios {
  with_tool(() => {
    expect_report(motors_and_frames([quote("Motor", 50, capacity: 4)]), 0, [
      "Motor 4 x 1 4 50.0000 200.00 0.00",
      "Acme 600.00 30.00% 30%",
      "Total 1,800.00",
      "Share cap on Acme 0.00",
      warning,
    ])
    expect_report(motors_and_frames([quote("Motor", 50, capacity: 5)]), 0, [
      "Motor 5 x 1 5 50.0000 250.00 0.00",
      "Acme 500.00 16.67% 30%",
      "Total 1,750.00",
      "Share cap on Acme 0.00",
      warning,
    ])
  })
}

test "a dear part that nobody can deliver doesn't loosen a cap" with scenarios {
  input = motors_and_frames([quote("Pump", 1000, capacity: 0)], [part("Pump", need: 10)])
  with_tool(() => expect_report(input, 1, [
    "Motor 6 x 1 6 100.0000 600.00 0.00",
    "Total 2,040.00",
    "Pump: the need is uncovered by 10 units",
    last_without_warning,
  ]))
}

test "a quote that the smallest share keeps out still sets its part's value" with scenarios {
  low = quote("Motor", 50, capacity: 5)
  input = motors_and_frames([low], acmes_cap: 35, terms: `"smallest_share": 60`)
  with_tool(() => expect_report(input, 0, [
    "Motor 10 x 1 10 100.0000 1,000.00 0.00",
    "Acme 1,000.00 33.34% 35%",
    "Bell 1,000.00 66.67%",
    "Cole 0.00 0.00%",
    "Total 2,000.00",
    "Share cap on Acme 0.00",
    "Smallest share 250.00",
    "All of these together 250.00",
    warning,
  ]))
}

// Each bid is a cap, and the prices of a gear and a pump.
fn gears_and_pumps(need: Int, bids: [(Int, UnitMoney, UnitMoney)]) -> Text {
  var suppliers = List<Text>()
  for s, (cap, gear, pump) in bids {
    quotes: List<Text> = [quote("Gear", gear, need), quote("Pump", pump, need)]
    suppliers.push(supplier("{s}", quotes, field("share_cap", cap)))
  }

  file([part("Gear", need), part("Pump", need)], suppliers)
}

test "caps that add up to 100% leave no need uncovered" with scenarios {
  five = gears_and_pumps(100, [
    (20, 7.13, 42.40),
    (20, 7.63, 42.90),
    (20, 8.13, 43.40),
    (20, 8.63, 43.90),
    (20, 9.13, 41.90),
  ])
  four = gears_and_pumps(1000, [
    (40, 7.13, 42.40),
    (30, 7.63, 42.90),
    (20, 8.13, 43.40),
    (10, 8.63, 41.90),
  ])

  with_tool(() => {
    for (input, most) in [(five, 5103.0), (four, 50_330.0)] {
      outcome = run_command("- --steps 50000", input: input)
      expect outcome.exit_code == 0 and outcome.stdout.contains("Every need is covered")
      totals = outcome.stdout.cut_text("Totals").1 else panic("a report has totals")
      total = totals.cut_text("Total ").1?.words().first()?.replace(",", "").to_float()
      expect total is some(cost) and cost <= most
    }
  })
}
