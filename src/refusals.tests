// What the command does with bad input.
import json
import system
import server/scenarios { CommandResult, run_command }
import ./inputs { field, file, motors_and_frames, part, quote, supplier, three_bids_for_gears }
import ./main { factory, with_tool }
import ./plans
import ./reports
import ./tenders

fn refusal(message: Str) -> CommandResult {
  CommandResult { exit_code: 2, stderr: "award: {message}\n" }
}

test "bad input exits with 2, and says where the mistake is" with scenarios {
  with_tool(() => {
    expect run_command("x") == refusal(`"x": no such file or folder`)
    expect run_command("factory.json --steps -1").exit_code == 2

    text = factory.utf8() else panic("the example is text")
    expect run_command("-", input: text.replace(`"need": 750`, `"need": -750`))
      == refusal(`"parts[3].need": must be 0 to 1000000000000`)
    expect run_command("-", input: text.replace(`"name": "Motor"`, `"name": "Engine"`))
      == refusal(`Ashby quotes for "Motor", which isn't in the parts`)
    expect run_command("-", input: text.replace(`"name": "Corvo"`, `"name": "ashby"`))
      == refusal(`"ashby" is listed twice`)
    expect run_command("-", input: text.replace(`"name": "Corvo"`, `"name": ""`))
      == refusal("a name is blank, or has a control character in it")
    expect run_command("-", input: text.replace(`"need": 750`, `"need": 1000000000000`))
      == refusal("the needs and capacities together are worth over 100,000,000,000,000")
  })
}

test "with --csv, bad input is refused without even the header" with scenarios {
  input = file([part("Gear", need: -1)], [])
  with_tool(() => {
    expect run_command("- --csv", input: input)
      == refusal(`"parts[0].need": must be 0 to 1000000000000`)
  })
}

test "a smallest share has to be a percentage" with scenarios {
  input = motors_and_frames(terms: field("smallest_share", each("-1", "100.01", "0.001")))
  with_tool(() => {
    outcome = run_command("-", input: input)
    expect outcome.exit_code == 2 and outcome.stderr.starts_with(`award: "smallest_share": `)
  })
}

test "a limit on suppliers has to be a whole number, 1 or more" with scenarios {
  limit = each("0", "-1", "1.5", `"2"`, "true")
  (path, input) = each(
    ("max_suppliers", three_bids_for_gears(field("max_suppliers", limit))),
    ("max_suppliers_per_part", three_bids_for_gears(field("max_suppliers_per_part", limit))),
    ("parts[0].max_suppliers", three_bids_for_gears(gear_terms: field("max_suppliers", limit))),
  )
  with_tool(() => {
    outcome = run_command("-", input: input)
    expect outcome.exit_code == 2 and outcome.stderr.starts_with("award: \"{path}\": ")
  })
}

test "a critical part whose own limit is 1 is refused by name, even if unneeded" with scenarios {
  terms = `"critical": true, "max_suppliers": 1`
  input = each(three_bids_for_gears(gear_terms: terms), file([part("Gear", 0, terms)], []))
  with_tool(() => {
    expect run_command("-", input: input)
      == refusal(`"Gear" is critical, so its max_suppliers can't be 1`)
  })
}

test "a refusal names the part whose quote is wrong, in a file of one line" with scenarios {
  gear = each(
    `{"price": -1, "capacity": 10}`,
    `{"price": 1}`,
    `{"price": 1, "capacity": 10, "pack": 5}`,
    `{"price": 1, "capacity": 10, "breaks": [{"from": 5, "price": 2}]}`,
  )
  acme = supplier("Acme", [quote("Seal", 1, capacity: 10), field("Gear", gear)])
  input = file([part("Seal", need: 10), part("Gear", need: 10)], [acme])
  with_tool(() => {
    outcome = run_command("-", input: input)
    expect outcome.exit_code == 2 and outcome.stdout == "" and outcome.stderr.lines().size == 1
    expect outcome.stderr.contains("Gear") and not outcome.stderr.contains("Seal")
  })
}

// Each has a different kind of mistake. NAME stands for the quote's own key.
const bad_quotes: List<Text> = [
  `{"price": 0, "capacity": 1}`,
  `{"price": 0.00015, "capacity": 1}`,
  `{"price": "low", "capacity": 1}`,
  `{"price": 1, "capacity": 1.0}`,
  `{"price": 1, "capacity": null}`,
  `{"price": 1, "capacity": 1, "promised_share": 101}`,
  `{"capacity": 1}`,
  `{"price": 1, "capacity": 1, "price": 1}`,
  `{"price": 1, "capacity": 1, "a\nb\u001b": 1}`,
  `{"price": 1, "capacity": 1, "\ud800": 1}`,
  `{"price": 1, "capacity": 1, "breaks": null}`,
  `{"price": 1, "capacity": 1, "breaks": [{"from": 5}]}`,
  `{"price": 1, "capacity": 1, "breaks": [{"from": 5, "from": 5, "price": 1}]}`,
  `{"price": 1, "capacity": 1, "breaks": [{"from": 5, "price": 2}]}`,
  `{"price": 1, "capacity": 1, "breaks": ` + "[".repeat(20_000) + "]".repeat(20_000) + "}",
  `{"price": 1, "capacity": 1}, NAME: {"price": 1, "capacity": 1}`,
  `null`,
  `[]`,
]

test "any mistake in any quote is refused with its part's whole name, on one safe line" (
  bidder: u8,
  position: u8,
  name_end: Text,
  padding: u8,
  is_on_one_line: Bool,
) with scenarios {
  // Many programs write a letter such as this one as an escape.
  name = "Gear {"ä".repeat(padding)}{name_end}"
  key = json.quote(name).replace("ä", `\u00e4`)
  line_break = if is_on_one_line { "" } else { "\n" }
  good = List.filled_by(3, p => quote("Seal {p}", 1, capacity: 1))
  with_tool(() => {
    for bad in bad_quotes {
      var quotes = List.filled(12, good)
      quotes[bidder % 12].insert(position % 4, "{key}: {bad.replace("NAME", key)}")
      input = file([], quotes.map(own => supplier("Acme", own.map(it => line_break + it))))

      outcome = run_command("-", input: input)
      line = outcome.stderr.trim_suffix("\n")
      expect outcome.exit_code == 2 and not line.char_list().any(c => c.is_unsafe_to_print())
      expect line.contains("\"{system.unquoted_line(name)}\"".replace("\t", `\x09`))
      expect name.contains("Seal") or not line.contains("Seal")
    }
  })
}

test "no character in a quote's key can make a refusal unsafe to print" with scenarios {
  var name = ""
  for code in 0..0x2100 { name.push_char(try Char.of(u32(code))) }
  terms = each(`{}`, `{"price": 1, "capacity": 1}`)  // The second is only for an unknown part.
  input = file([], [supplier("Acme", [field(name, terms)])])
  with_tool(() => {
    outcome = run_command("-", input: input)
    expect outcome.exit_code == 2
    expect outcome.stderr.char_list().filter(c => c.is_unsafe_to_print()) == ['\n']
  })
}

test "damaged input is either refused or planned" (position: u16, new_byte: u8?) {
  var input = copy factory
  index = Int(position) % input.size
  if new_byte is some(byte) { input[index] = byte } else { input.truncate(index) }
  tender = tenders.from_json(input) catch _ { return }
  expect reports.text(tender, plans.make(tender, 500)).contains("Totals")
}
