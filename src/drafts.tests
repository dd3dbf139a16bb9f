import ./samples { limited_tender, small_tender }

test "the running totals agree with the check after every change" (
  seed: u64,
  changes: List<(u8, u8)>,
) {
  tender = each(small_tender(seed, 3, 3), limited_tender(seed, 3, 3))
  var draft = Draft.new(tender)
  if draft.offers.is_empty() { return }

  for (choice, amount) in changes {
    at = Int(choice) % draft.offers.size
    offer = draft.offers[at]
    units = Int(amount) % 32
    draft.set(at, if amount < 128 { offer.at_least(units) } else { offer.at_most(units) })

    award = awards.check(tender, draft.quantities()) catch breach {
      expect breach is :over_supplier_cap(_)
        | :refused(_, :below_minimum_order)
        | :over_own_limit(_)
        | :over_limit_per_part(_)
        | :over_limit_in_all
      expect not draft.is_lawful()
      continue
    }

    expect draft.is_lawful() and draft.rank() == award.rank()
  }
}

test "undo goes back to what was last kept" (seed: u64) {
  var draft = Draft.new(small_tender(seed, 3, 3))
  for at in 0..draft.offers.size { draft.set(at, draft.offers[at].least) }
  draft.keep()
  kept = (draft.quantities(), draft.rank())

  draft.copy_all(List.filled(3, List.filled(3, 100)))
  expect draft.offers.all(offer => offer.units == offer.most)
  draft.undo()
  expect (draft.quantities(), draft.rank()) == kept
}
