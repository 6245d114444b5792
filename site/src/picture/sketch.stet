// The imagined air, as arrows in yellow chalk. They hold still, so they can't be taken for snow.
import browser
import ../rules/air { Draft }
import ../rules/plan { Plan }
import ../rules/ribbon { Level }
import ./brush { Pen }
import ./layout
import ./vector { Vector }

const chalk_color = "#fdf29a"

// The arrows keep to one side, since the labels and the ribbons have the middle of the corridor.
const aside = Vector(17.0, 23.0)

data Arrow { tail: Vector, tip: Vector, level: Level }

table thickness(level: Level) -> F64 {
  :still  => 0.0
  :faint  => 2.5
  :steady => 4.5
  :strong => 7.0
  :gale   => 10.0
}

// There's one for each draft that would stir a ribbon, from the space that it leaves to the next.
fn arrows(house: Plan, drafts: [Draft]) -> List<Arrow> {
  var found = List<Arrow>()
  for link, draft in drafts {
    level = ribbon.level_of(draft.puffs)
    if level == :still { continue }
    (tail, tip) = (end_in(house, draft.from, link), end_in(house, draft.to, link))
    found.push(Arrow { tail, tip, level })
  }

  found
}

// Where this link's arrow ends, in one of the two spaces that it joins.
fn end_in(house: Plan, space: Int, link: Int) -> Vector {
  if house.spaces[space].kind == :hall { return layout.point_of(house.spaces[space].spot) + aside }
  ends = house.links[link]
  room = (house.bedrooms + house.porches).first_where(
    other => other.space == ends.from or other.space == ends.to
  ) else panic("this link has no room")
  depth = layout.room_depth + (if room.space == space { -14.0 } else { 40.0 })
  layout.in_room(house, room, depth) + Vector(aside.x, 0.0)
}

pub fn paint(pen: Pen, house: Plan, drafts: [Draft]) {
  for arrow in arrows(house, drafts) {
    (way, width) = (arrow.tip - arrow.tail, thickness(arrow.level))
    brush.placed(pen, arrow.tail, way.y.atan2(way.x), () => {
      // The dark edge keeps it clear of the snow outside.
      paint_arrow(pen, way.length(), width, width + 3.0, "rgb(13 18 38 / 0.55)")
      paint_arrow(pen, way.length(), width, width, chalk_color)
    })
  }
}

// It points along the x axis, and stops short at both ends so that it's clear of the next.
fn paint_arrow(pen: Pen, length: F64, size: F64, width: F64, color: Str) {
  (tip, barb) = (Vector(length - 8.0, 0.0), 7.0 + size)
  pen.set_line_dash([])
  brush.line(
    pen,
    [tip + Vector(-barb, -barb * 0.8), tip, tip + Vector(-barb, barb * 0.8)],
    width,
    color,
  )
  pen.set_line_dash([13.0, 5.0 + size])
  brush.line(pen, [tip, Vector(8.0, 0.0)], width, color)
}
