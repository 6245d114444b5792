import ./houses { Night }
import ./placement
import ./subset { ways }

// Along the link is positive, and against it is negative.
fn signed_flow(house: Plan, windows: Subset, doors: Subset) -> List<Int> {
  drafts = flow(house, windows, doors)
  List.filled_by(drafts.size, index => {
    if drafts[index].from == house.links[index].from {
      drafts[index].puffs
    } else {
      -drafts[index].puffs
    }
  })
}

test "air comes in by a windy window, slips under the door and leaves by the porch" {
  // In series, that's 1 / (1/200 + 1 + 1/200 + 1/25) of a window.
  (drawing, first) = ("B\n:\n+\nD\nP", Subset.of([0]))
  expect signed_flow(Plan(drawing, :north), first, first) == [95_238, 95_238, 95_238, 95_238]
  expect signed_flow(Plan(drawing, :south), first, first).all(puffs => puffs == -95_238)
}

test "windows that are all on one side make no draft" {
  house = Night.thursday.plan()
  expect signed_flow(house, Subset.of([0, 2, 5]), Subset.of([0, 1])).all(puffs => puffs == 0)
}

// A second opinion, by Gauss-Jordan elimination on each space's equation of balance.
fn textbook_pressures(house: Plan, widths: [F64]) -> List<F64> {
  count = house.spaces.size
  var rows = List.filled(count, List.filled(count + 1, 0.0))
  for index, link in house.links {
    for (here, there) in [(link.from, link.to), (link.to, link.from)] {
      if here < first_indoor_space { continue }
      rows[here][here] += widths[index]
      rows[here][there] -= widths[index]
    }
  }

  // A tiny leak gives a sealed space a pressure too.
  for space in 0..count {
    rows[space][space] += if space < first_indoor_space { 1.0 } else { 1e-9 }
  }

  rows[windy_side][count] = 1.0
  for pivot in 0..count {
    for row in 0..count {
      factor = if row == pivot { 0.0 } else { rows[row][pivot] / rows[pivot][pivot] }
      for column in 0..=count { rows[row][column] -= factor * rows[pivot][column] }
    }
  }

  List.filled_by(count, space => rows[space][count] / rows[space][space])
}

test "each draft is within a ten-thousandth of a window of the textbook's" (
  night: Night,
  open_windows: u16,
  open_doors: u16,
) {
  (house, windows, doors) =
    (night.plan(), Subset { bits: open_windows }, Subset { bits: open_doors })
  widths = widths_of(house, windows, doors)
  pressures = textbook_pressures(house, widths)
  for index, puffs in signed_flow(house, windows, doors) {
    link = house.links[index]
    expected = widths[index] * (pressures[link.from] - pressures[link.to])
    expect (F64(puffs) / 100_000.0 - expected).abs() < 0.0001
  }
}

// Whether someone could get from the windy side to the sheltered one by what's open.
fn has_way_through(house: Plan, windows: Subset, doors: Subset) -> Bool {
  passable = house.links.filter(link => match link.gap {
    :door(door) => doors.has(door)
    :window(bedroom) => windows.has(bedroom)
    else => true
  })

  var reached = List.filled_by(house.spaces.size, space => space == windy_side), is_growing = true
  while is_growing {
    is_growing = false
    for link in passable {
      if reached[link.from] == reached[link.to] { continue }
      (reached[link.from], reached[link.to], is_growing) = (true, true, true)
    }
  }

  reached[sheltered_side]
}

// This tries all 139,000 states that a night can be in. The narrowest way through a house is under
// two bedroom doors, which lets through just under half a window's worth.
test "air blows through a house exactly when it has a way in and a way out" {
  set_time_limit(240s)
  night = Night.all[each(0..7)]
  house = night.plan()
  for windows in placement.all_choices(house, night.open_windows) {
    for bits in 0..ways(house.doors.size) {
      drafts = flow(house, windows, Subset { bits })
      blown_in = drafts.sum(draft => if draft.from == windy_side { draft.puffs } else { 0 })
      if has_way_through(house, windows, Subset { bits }) {
        expect blown_in >= 45_000
      } else {
        expect drafts.all(draft => draft.puffs == 0)
      }

      expect drafts.all(draft => 0 <= draft.quota - draft.puffs < 10)
    }
  }
}
