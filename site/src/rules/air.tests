import ./houses { Night }

// Along the link is positive, and against it is negative.
fn signed_flow(house: Plan, windows: Subset, doors: Subset) -> List<Int> {
  drafts = flow(house, windows, doors)
  List.filled_by(drafts.size, index => {
    if drafts[index].from == house.links[index].from {
      drafts[index].puffs
    } else {
      -drafts[index].puffs
    }
  })
}

test "air comes in by a windy window, slips under the door and leaves by the porch" {
  // In series, that's 1 / (1/200 + 1 + 1/200 + 1/25) of a window.
  (drawing, first) = ("B\n:\n+\nD\nP", Subset.of([0]))
  expect signed_flow(Plan(drawing, :north), first, first) == [95_238, 95_238, 95_238, 95_238]
  expect signed_flow(Plan(drawing, :south), first, first).all(puffs => puffs == -95_238)
}

test "windows that are all on one side make no draft" {
  house = Night.thursday.plan()
  expect signed_flow(house, Subset.of([0, 2, 5]), Subset.of([0, 1])).all(puffs => puffs == 0)
}

// A second opinion, by Gauss-Jordan elimination on each space's equation of balance.
fn textbook_pressures(house: Plan, widths: [F64]) -> List<F64> {
  count = house.spaces.size
  var rows = List.filled(count, List.filled(count + 1, 0.0))
  for index, link in house.links {
    for (here, there) in [(link.from, link.to), (link.to, link.from)] {
      if here < first_indoor_space { continue }
      rows[here][here] += widths[index]
      rows[here][there] -= widths[index]
    }
  }

  // A tiny leak gives a sealed space a pressure too.
  for space in 0..count {
    rows[space][space] += if space < first_indoor_space { 1.0 } else { 1e-9 }
  }

  rows[windy_side][count] = 1.0
  for pivot in 0..count {
    for row in 0..count {
      factor = if row == pivot { 0.0 } else { rows[row][pivot] / rows[pivot][pivot] }
      for column in 0..=count { rows[row][column] -= factor * rows[pivot][column] }
    }
  }

  List.filled_by(count, space => rows[space][count] / rows[space][space])
}

test "each draft is within a ten-thousandth of a window of the textbook's" (
  night: Night,
  open_windows: u16,
  open_doors: u16,
) {
  (house, windows, doors) =
    (night.plan(), Subset { bits: open_windows }, Subset { bits: open_doors })
  widths = widths_of(house, windows, doors)
  pressures = textbook_pressures(house, widths)
  for index, puffs in signed_flow(house, windows, doors) {
    link = house.links[index]
    expected = widths[index] * (pressures[link.from] - pressures[link.to])
    expect (F64(puffs) / 100_000.0 - expected).abs() < 0.0001
  }
}
