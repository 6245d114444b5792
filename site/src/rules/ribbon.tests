import ./houses { Night }

expect [0, 1_999, 2_000, 39_999].map(puffs => level_of(puffs)) == [:still, :still, :faint, :faint]
expect [40_000, 129_999, 130_000].map(puffs => level_of(puffs)) == [:steady, :steady, :strong]
expect [219_999, 220_000].map(puffs => level_of(puffs)) == [:strong, :gale]

test "a ribbon points from the open window toward the porch, and is still beyond the window" {
  expect survey(Night.monday.plan(), Subset.of([1]), Subset.of([0, 1, 2]))
    == [Reading { level: :steady, heading: :west }, Reading { level: :still, heading: none }]
}

test "a ribbon in a corridor that runs down the page points downwind" {
  (drawing, first) = ("B\n:\n+\no\n+\nD\nP", Subset.of([0]))
  expect survey(Plan(drawing, :north), first, first)[0].heading == :south
  expect survey(Plan(drawing, :south), first, first)[0].heading == :north
}

test "with one porch open, the levels count windows as their meanings say" {
  // The first door of the Long Gallery is the sheltered porch's, and the last is the windy one's.
  (house, doors) = (Night.wednesday.plan(), Subset.of([0, 1, 2, 3]))
  expect survey(house, Subset.of([6]), doors)[0] == Reading { level: :steady, heading: :east }
  expect survey(house, Subset.of([6, 8]), doors)[0].level == :strong
  expect survey(house, Subset.of([6, 7, 8]), doors)[0].level == :gale
  expect survey(house, Subset.of([0, 11]), doors)[0] == Reading { level: :faint, heading: :west }
}

test "a gale blows from one porch to the other" {
  readings = survey(Night.tuesday.plan(), Subset {}, Subset.of([0, 1, 2, 3]))
  expect readings == List.filled(3, Reading { level: :gale, heading: :east })
}
