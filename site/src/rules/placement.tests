import ./houses { Night }

// Nothing comes between the last two bedrooms, so no test can tell them apart.
const twins = """
    B B B
    : : :
  +o+D+-+
  D
  P
  """

test "a window is never opened beside a twin" (seed: Int) {
  expect choose(Plan(twins, :north), 1, seed) == Subset.of([0])
}

test "both twins may be open, since the ribbon can count them" (seed: Int) {
  expect choose(Plan(twins, :north), 2, seed) == Subset.of([1, 2])
}

expect choose(Plan(twins.replace("o", "-"), :north), 1, 7) is none

test "a difference that only straddles a level's edge isn't plain" {
  link = Plan(twins, :north).links[3]
  draft = Draft { from: link.from, to: link.to, quota: 0, puffs: 39_000 }
  expect not plainly_differ(link, draft, Draft { ..draft, puffs: 41_000 })
  expect plainly_differ(link, draft, Draft { ..draft, puffs: 64_000 })
  expect plainly_differ(link, draft, Draft { ..draft, from: link.to, to: link.from })
}

test "on every night, any sleeper may be the one who left a window open" {
  night = Night.all[each(0..7)]
  house = night.plan()
  choices = all_choices(house, night.open_windows)
  for bedroom in 0..house.bedrooms.size {
    expect choices.any(windows => windows.has(bedroom) and is_fair(house, windows))
  }
}
