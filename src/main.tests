// These tests run the real main on a simulated machine.
import json
import server/scenarios { CommandResult, run_command }

const factory: [u8] = embed "../examples/factory.json"

fn with_tool(scene: fn()) {
  scenarios.run(main, autostart: false, () => {
    scenarios.write_file("factory.json", factory)
    scene()
  })
}

fn refusal(message: Str) -> CommandResult {
  CommandResult { exit_code: 2, stderr: "award: {message}\n" }
}

test "prints the library's plan, for the budget and seed that are given" with scenarios {
  tender = tenders.from_json(factory)
  expected = reports.text(tender, plans.make(tender, 5000, 7))
  with_tool(() => {
    expect run_command("factory.json --steps 5000 --seed 7") == CommandResult { stdout: expected }
  })
}

test "an award that falls short is printed, and exits with 1" with scenarios {
  with_tool(() => {
    outcome = run_command("-", input: `{"parts": [{"name": "gear", "need": 3}], "suppliers": []}`)
    expect outcome.exit_code == 1
      and outcome.stdout.contains("gear: the need is uncovered by 3 units")
  })
}

test "bad input exits with 2, and says where the mistake is" with scenarios {
  with_tool(() => {
    expect run_command("x") == refusal(`"x": no such file or folder`)
    expect run_command("factory.json --steps -1").exit_code == 2

    text = factory.utf8() else panic("the example is text")
    expect run_command("-", input: text.replace(`"need": 750`, `"need": -750`))
      == refusal(`"parts[3].need": must be 0 to 1000000000000`)
    expect run_command("-", input: text.replace(`"name": "Motor"`, `"name": "Engine"`))
      == refusal(`Ashby quotes for "Motor", which isn't in the parts`)
    expect run_command("-", input: text.replace(`"name": "Corvo"`, `"name": "ashby"`))
      == refusal(`"ashby" is listed twice`)
    expect run_command("-", input: text.replace(`"name": "Corvo"`, `"name": ""`))
      == refusal("a name is blank, or has a control character in it")
    expect run_command("-", input: text.replace(`"need": 750`, `"need": 1000000000000`))
      == refusal("the needs and capacities together are worth over 100,000,000,000,000")
  })
}

test "a refusal names the part whose quote is wrong, in a file of one line" with scenarios {
  gear = each(
    `{"price": -1, "capacity": 10}`,
    `{"price": 1}`,
    `{"price": 1, "capacity": 10, "pack": 5}`,
    `{"price": 1, "capacity": 10, "breaks": [{"from": 5, "price": 2}]}`,
  )
  input = `{"parts": [{"name": "Seal", "need": 10}, {"name": "Gear", "need": 10}], "suppliers": `
    + `[{"name": "Acme", "quotes": {"Seal": {"price": 1, "capacity": 10}, "Gear": `
    + gear
    + `}}]}`
  with_tool(() => {
    outcome = run_command("-", input: input)
    expect outcome.exit_code == 2 and outcome.stdout == "" and outcome.stderr.lines().size == 1
    expect outcome.stderr.contains("Gear") and not outcome.stderr.contains("Seal")
  })
}

// Each has a different kind of mistake. NAME stands for the quote's own key.
const bad_quotes: List<Text> = [
  `{"price": 0, "capacity": 1}`,
  `{"price": 0.00015, "capacity": 1}`,
  `{"price": "low", "capacity": 1}`,
  `{"price": 1, "capacity": 1.0}`,
  `{"price": 1, "capacity": null}`,
  `{"price": 1, "capacity": 1, "promised_share": 101}`,
  `{"capacity": 1}`,
  `{"price": 1, "capacity": 1, "price": 1}`,
  `{"price": 1, "capacity": 1, "a\nb\u001b": 1}`,
  `{"price": 1, "capacity": 1, "\ud800": 1}`,
  `{"price": 1, "capacity": 1, "breaks": null}`,
  `{"price": 1, "capacity": 1, "breaks": [{"from": 5}]}`,
  `{"price": 1, "capacity": 1, "breaks": [{"from": 5, "from": 5, "price": 1}]}`,
  `{"price": 1, "capacity": 1, "breaks": [{"from": 5, "price": 2}]}`,
  `{"price": 1, "capacity": 1, "breaks": ` + "[".repeat(20_000) + "]".repeat(20_000) + "}",
  `{"price": 1, "capacity": 1}, NAME: {"price": 1, "capacity": 1}`,
  `null`,
  `[]`,
]

test "any mistake in any quote is refused with its part's whole name, on one safe line" (
  supplier: u8,
  position: u8,
  name_end: Text,
  padding: u8,
  is_on_one_line: Bool,
) with scenarios {
  // Many programs write a letter such as this one as an escape.
  name = "Gear {"ä".repeat(padding)}{name_end}"
  key = json.quote(name).replace("ä", `\u00e4`)
  comma = if is_on_one_line { ", " } else { ",\n" }
  good = List.filled_by(3, p => `"Seal ` + "{p}" + `": {"price": 1, "capacity": 1}`)
  with_tool(() => {
    for bad in bad_quotes {
      var quotes = List.filled(12, good)
      quotes[supplier % 12].insert(position % 4, "{key}: {bad.replace("NAME", key)}")
      suppliers = quotes.map(own => `{"name": "Acme", "quotes": {` + own.join(comma) + "}}")
      input = `{"parts": [], "suppliers": [` + suppliers.join(comma) + "]}"

      outcome = run_command("-", input: input)
      line = outcome.stderr.trim_suffix("\n")
      expect outcome.exit_code == 2 and not line.char_list().any(c => c.is_unsafe_to_print())
      expect line.contains("\"{system.unquoted_line(name)}\"")
      expect name.contains("Seal") or not line.contains("Seal")
    }
  })
}

test "damaged input is either refused or planned" (position: u16, new_byte: u8?) {
  var input = copy factory
  index = Int(position) % input.size
  if new_byte is some(byte) { input[index] = byte } else { input.truncate(index) }
  tender = tenders.from_json(input) catch _ { return }
  expect reports.text(tender, plans.make(tender, 500)).contains("Totals")
}
