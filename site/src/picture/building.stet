// The parts of the house that never move: its walls, floors and furniture.
import browser
import ../rules/plan { Plan }
import ./brush { Pen, dot, line, oval, slab }
import ./layout { half_wall, room_depth }
import ./vector { Vector }

pub fn paint(pen: Pen, house: Plan) {
  areas = layout.footprint(house)
  for area in areas { brush.fill(pen, area.grown(half_wall + 2.0), "#8ea3c9") }
  for area in areas { brush.fill(pen, area.grown(half_wall + 0.5), "#161322") }
  paint_corridors(pen, house)
  for index, room in house.bedrooms {
    brush.inside(pen, house, room, () => paint_bedroom(pen, index))
  }

  for room in house.porches { brush.inside(pen, house, room, () => paint_porch(pen)) }
}

// Each layer is laid through the whole house before the next, so the carpet turns its corners.
fn paint_corridors(pen: Pen, house: Plan) {
  layers = [
    (half_wall, "#3d2a24"),
    (8.0, "#573b2b"),
    (20.0, "#1d3a3c"),
    (23.0, "#8d7a48"),
    (24.2, "#21474a"),
  ]
  for (inset, color) in layers {
    for area in layout.corridors(house) { brush.fill(pen, area.grown(-inset), color) }
  }

  for hall in house.spaces.filter(space => space.kind == :hall) {
    center = layout.point_of(hall.spot)
    brush.placed(pen, center, 45.0.to_radians(), () => {
      slab(pen, -7.0, -7.0, 14.0, 14.0, "#46624f")
      slab(pen, -4.0, -4.0, 8.0, 8.0, "#21474a")
    })

    brush.glow(pen, center, 62.0, "255 196 120", 0.14)
  }
}

fn paint_bedroom(pen: Pen, index: Int) {
  shades = ["#70523d", "#684b38", "#77583f"]
  for board in 0..10 {
    x = -55.0 + 11.0 * F64(board)
    slab(pen, x, half_wall, 10.6, 120.0, shades[(board * board + index) % 3], corner: 0.0)
  }

  rug = ["#7d4a52", "#4d6683", "#5e7356", "#8a7048"][index % 4]
  oval(pen, 14.0, 72.0, 23.0, 28.0, rug)
  oval(pen, 14.0, 72.0, 17.0, 22.0, "rgb(255 240 210 / 0.25)")
  oval(pen, 14.0, 72.0, 14.0, 19.0, rug)
  paint_belongings(pen, index)

  // The bed is empty here, since its sleeper is drawn afresh for each frame.
  slab(pen, -52.0, 40.0, 40.0, 82.0, "rgb(0 0 0 / 0.3)", corner: 5.0)
  slab(pen, -53.0, 42.0, 38.0, 80.0, "#3a261d", corner: 4.0)
  slab(pen, -51.0, 45.0, 34.0, 73.0, "#cfc9c0", corner: 4.0)
  slab(pen, -48.0, 99.0, 28.0, 17.0, "#f5f0e6", corner: 6.0)

  // Lamplight shows at the crack under the locked door.
  slab(pen, -18.0, -half_wall, 36.0, 11.5, "#d9a55c", corner: 0.0)
  slab(pen, -18.0, -half_wall, 36.0, 9.5, "#5b3a28", corner: 0.0)
  dot(pen, 11.0, -6.0, 2.0, "#d9b567")
}

fn paint_belongings(pen: Pen, index: Int) {
  slab(pen, 35.0, 86.0, 19.0, 32.0, "#43291e")
  slab(pen, 38.0, 91.0, 12.0, 9.0, ["#b8554d", "#5f8fb8", "#d0ac58"][index % 3], corner: 1.0)
  dot(pen, 44.0, 109.0, 4.0, "#e3d9c2")
  slab(pen, 39.0, 38.0, 15.0, 28.0, if index % 2 == 0 { "#2d4259" } else { "#54302e" })
  for y in [44.0, 60.0] {
    line(pen, [Vector(40.0, y), Vector(53.0, y)], 1.5, "#b3904f")
  }

  oval(pen, -7.0, 92.0, 5.0, 2.4, "#c9a9a0")
  oval(pen, -6.0, 98.0, 5.0, 2.4, "#c9a9a0")
}

// A porch has flagstones, and an archway that's always open to the weather.
fn paint_porch(pen: Pen) {
  slab(pen, -37.0, -half_wall - 1.0, 74.0, 12.0, "#3d2a24", corner: 0.0)
  shades = ["#3f4862", "#48526e", "#394159"]
  for stone in 0..30 {
    (x, y) = (-55.0 + 22.0 * F64(stone % 5), half_wall + 20.0 * F64(stone / 5))
    slab(pen, x + 0.5, y + 0.5, 21.0, 19.0, shades[(stone * stone + stone / 4) % 3])
  }

  slab(pen, -46.0, room_depth + 8.0, 92.0, 20.0, "#62769e", corner: 5.0)
  slab(pen, -39.0, room_depth + 4.0, 78.0, 14.0, "#7c90b7", corner: 4.0)
  slab(pen, -32.0, room_depth - 6.0, 64.0, 14.0, "#66779c", corner: 0.0)
  brush.glow(pen, Vector(0.0, room_depth - 8.0), 58.0, "205 222 250", 0.45)
  for x in [-36.0, 36.0] { dot(pen, x, room_depth, 8.0, "#b9c8e3") }

  slab(pen, -53.0, 36.0, 13.0, 64.0, "#4c3427")
  for pair, color in ["#a8483f", "#c9a23f", "#3f7a5c"] {
    y = 44.0 + 20.0 * F64(pair)
    oval(pen, 46.0, y, 6.0, 2.8, color)
    oval(pen, 45.0, y + 7.0, 6.0, 2.8, color)
  }
}
