import ./awards
import ./samples { limited_tender, small_tender }

test "any budget is kept, and a sketch could be placed" (seed: u64, steps: u8) {
  tender = each(small_tender(seed, 4, 4), limited_tender(seed, 4, 4))
  sketched = find(tender, Int(steps) * 4, seed)
  expect sketched.steps_used <= Int(steps) * 4
  if sketched.best is some(units) { expect awards.check(tender, units).quantities() == units }
}
