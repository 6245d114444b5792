import ../rules/houses { Night }
import ../rules/round
import ../rules/subset { Subset }
import ./layout { Camera }

fn heading_of(arrow: Arrow) -> Text {
  way = arrow.tip - arrow.tail
  if way.y == 0.0 {
    return if way.x > 0.0 { "east" } else { "west" }
  }

  if way.y > 0.0 { "south" } else { "north" }
}

test "arrows run unbroken from outside Ada's window to outside the porch" {
  house = Night.monday.plan()
  drawn = arrows(house, air.flow(house, Subset.of([0]), round.every_door(house)))
  var route: List<Arrow> = [drawn.min_by(arrow => arrow.tail.y) else panic("nothing is drawn")]
  while drawn.first_where(arrow => arrow.tail == route[route.size - 1].tip) is some(next) {
    route.push(next)
  }

  expect route.map(arrow => heading_of(arrow)) == ["south", "south", "west", "south", "south"]
  expect drawn.size == route.size and drawn.all(arrow => arrow.level == :steady)
  for outside in [route[0].tail, route[4].tip] {
    expect not layout.footprint(house).any(area => area.has(outside))
  }
}

test "the arrow at each hook agrees with its reading, and none leaves the picture" (
  night: Night,
  chalk: u16,
  shut_doors: u8,
) {
  (house, windows, doors) = (night.plan(), Subset { bits: chalk }, Subset { bits: ~shut_doors })
  drawn = arrows(house, air.flow(house, windows, doors))
  for hook, reading in ribbon.survey(house, windows, doors) {
    beside = layout.gap_point(house, house.hooks[hook]) + aside
    passing = drawn.first_where(arrow => (arrow.tail + arrow.tip) / 2.0 == beside)
    expect (passing?.level else :still) == reading.level
    expect (passing.map(arrow => heading_of(arrow)) else "") == (reading.heading?.name else "")
  }

  for screen in [Vector(2000.0, 100.0), Vector(100.0, 100.0)] {
    visible = Camera(house, screen).visible_area()
    expect drawn.all(arrow => visible.has(arrow.tail) and visible.has(arrow.tip))
  }
}

expect every level in 1..5 {
  thickness(Level.all[level]) > thickness(Level.all[level - 1])
}
