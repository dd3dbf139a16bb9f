// The command's note on a policy's figure that comes from giving something up.
import server/scenarios
import ./inputs { file, part, quote, supplier }
import ./main { expect_report, last_without_warning, warning, with_tool }

test "a row says so when its saving comes from giving up another second source" with scenarios {
  parts = ["Motor", "Gear"].map(name => part(name, terms: `"critical": true`))
  acme = supplier("Acme", [quote("Motor", 100), quote("Gear", 10)])
  bell = supplier("Bell", [quote("Motor", 300, terms: `"promised_share": 10`)])
  cole = supplier("Cole", [quote("Gear", 11)])
  input = file(parts, [acme, bell, cole], `"max_suppliers": 2`)
  with_tool(() => expect_report(input, 1, [
    "Total 13,000.00",
    "Gear: there's no second source",
    "Contract with Bell for Motor 1,990.00 without it, a wider gap on Motor",
    "Second source for Motor 0.00",
    "Second source for Gear 0.00",
    "Limit on suppliers in all -10.00 missing sources +1",
    "All of these together 2,000.00",
    warning,
  ]))
}

test "a row says so when its saving comes from leaving another need uncovered" with scenarios {
  (gears, row) = each(
    (100, "49,800.00 without it, a wider gap on Motor"),
    (101, "49,798.00 uncovered units +1, without it, a wider gap on Motor"),
  )
  acme = supplier("Acme", [quote("Motor", 500, terms: `"promised_share": 50`)])
  bell = supplier("Bell", [quote("Gear", 2, capacity: gears)])
  input = file([part("Motor"), part("Gear", need: gears)], [acme, bell], `"max_suppliers": 1`)
  with_tool(() => expect_report(input, 1, [
    "Contract with Acme for Motor {row}",
    "Limit on suppliers in all -{2 * gears}.00 uncovered units +{gears}",
    "All of these together -{2 * gears}.00 uncovered units +{gears}",
    last_without_warning,
  ]))
}
