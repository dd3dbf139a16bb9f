import ./samples

test "lifting a policy leaves the others as they were" (seed: u64) {
  tender = each(samples.small_tender(seed, 4, 4), samples.limited_tender(seed, 4, 4))
  policies = tender.policies()
  for lifted in policies {
    expect tender.without([lifted]).policies() == policies.filter(policy => policy != lifted)
  }

  expect tender.without(policies).policies().is_empty()
}

test "lifting a limit frees just its own parts, and lifting a second source changes no limit" {
  tender = parts_with_limits(1)
  expect tender.without([:own_limit(2)]).part_limits == [1, 2, none, 1]
  expect tender.without([:limit_per_part]).part_limits == [none, none, 5, 1]
  expect tender.without([:second_source(1), :second_source(2)]).part_limits == [1, 2, 5, 1]
  expect tender.without(tender.policies()).part_limits == [none, none, none, none]
}
