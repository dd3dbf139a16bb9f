// These tests run the real main on a simulated machine, and check what it prints and where. So do
// refusals.tests, caps.tests, limits.tests and wider_gaps.tests, which share the helpers here.
import server/scenarios { CommandResult, run_command }
import ./inputs { file, part, quote, supplier }

pub const factory: [u8] = embed "../examples/factory.json"

pub fn with_tool(scene: fn()) {
  scenarios.run(main, autostart: false, () => {
    scenarios.write_file("factory.json", factory)
    scene()
  })
}

// Runs the command, and checks its exit code and that it prints these lines, apart from their
// spacing. The last of them has to end the report.
pub fn expect_report(input: Str, exit_code: u8, lines: [Str]) {
  outcome = run_command("- --steps 50000", input: input)
  printed = outcome.stdout.lines().map(line => line.words().list().join(" "))
  for line in lines { expect printed.has(line) }
  expect outcome.exit_code == exit_code
  expect outcome.stdout.ends_with("{lines[lines.size - 1]}\n")
}

pub const last_without_warning = "This is the best found in 50,000 steps. A better award may exist."
pub const warning = "A policy shown at 0.00 may still have a cost: no saving was found without it."

test "prints the library's plan, for the budget and seed that are given" with scenarios {
  tender = tenders.from_json(factory)
  expected = reports.text(tender, plans.make(tender, 5000, 7))
  with_tool(() => {
    expect run_command("factory.json --steps 5000 --seed 7") == CommandResult { stdout: expected }
  })
}

test "an award that falls short is printed, and exits with 1" with scenarios {
  with_tool(() => {
    outcome = run_command("-", input: file([part("gear", need: 3)], []))
    expect outcome.exit_code == 1
      and outcome.stdout.contains("gear: the need is uncovered by 3 units")
  })
}

test "--csv prints just the library's CSV, for the budget and seed that are given" with scenarios {
  tender = tenders.from_json(factory)
  (steps, seed) = each((300, u64(0)), (300, u64(7)), (5000, u64(7)))
  expected = CommandResult { stdout: exports.csv(tender, plans.make(tender, steps, seed)) }
  text = factory.utf8() else panic("the example is text")
  with_tool(() => {
    expect run_command("factory.json --csv --steps {steps} --seed {seed}") == expected
    expect run_command("--csv - --steps {steps} --seed {seed}", input: text) == expected
  })
}

test "with --csv, what the award lacks goes to standard error" with scenarios {
  acme = supplier("Acme", [quote("Gear", 10, capacity: 60, terms: `"promised_share": 75`)])
  input = file([part("Gear", terms: `"critical": true`)], [acme])
  with_tool(() => {
    expect run_command("- --csv --steps 1000", input: input) == CommandResult {
      exit_code: 1,
      stdout: "supplier,kind,part,packs,units,price,amount\nAcme,goods,Gear,60,60,10.0000,600.00\n",
      stderr: """
        What this award lacks
          Gear: the need is uncovered by 40 units
          Gear: the contract with Acme is short by 15 units
          Gear: there's no second source

        """,
    }

    expect run_command("- --steps 1000", input: input).stderr == ""
  })
}
