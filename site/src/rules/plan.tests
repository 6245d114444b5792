const drawing = """
  B B
  : :
  +o+D+
    : D
    B P
  """

test "a drawing's rooms, doors and hooks are listed in reading order" {
  plan = Plan(drawing, :north)
  expect plan.bedrooms.map(room => room.faces) == [:north, :north, :south]
  expect plan.bedrooms.map(room => plan.spaces[room.hall].spot.column) == [0, 2, 2]
  expect plan.bedrooms.map(room => plan.links[room.opening].gap)
    == [:window(0), :window(1), :window(2)]
  expect plan.porches.map(room => room.faces) == [:south]
  expect plan.doors.map(link => plan.links[link].runs_east()) == [true, false]
  expect plan.hooks.map(link => plan.links[link].spot) == [Spot { column: 1, row: 2 }]
}

test "a window opens on the windy side only if it faces the wind" {
  wind = each(Side.north, Side.south)
  plan = Plan(drawing, wind)
  for room in plan.bedrooms {
    link = plan.links[room.opening]
    outdoors = if room.faces == :north { link.from } else { link.to }
    expect outdoors == if room.faces == wind { windy_side } else { sheltered_side }
  }
}
