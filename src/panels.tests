test "a change drops a supplier, adds one, or does both" {
  panel = Panel.of(4, s => s % 2 == 1)
  expect panel.members() == [1, 3] and panel.outsiders() == [0, 2] and panel.size() == 2
  expect panel.after(Change { leaver: 3 }).members() == [1]
  expect panel.after(Change { newcomer: 0 }).members() == [0, 1, 3]
  expect panel.after(Change { leaver: 1, newcomer: 2 }) == Panel.of(4, s => s >= 2)
}
