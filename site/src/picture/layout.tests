import ../rules/houses { Night }

type Pixels = Int where 1 <= it <= 8000

test "the whole house is on the screen" (night: Night, width: Pixels, height: Pixels) {
  screen = Vector(F64(width), F64(height))
  camera = Camera(night.plan(), screen)
  for area in footprint(night.plan()) {
    for corner in [Vector(area.left(), area.top()), Vector(area.right(), area.bottom())] {
      point = camera.to_screen(corner)
      expect 0.0 < point.x < screen.x and 0.0 < point.y < screen.y
      expect camera.visible_area().has(corner)
    }
  }
}

test "every window and archway opens onto the grounds" (night: Night) {
  house = night.plan()
  for room in house.bedrooms + house.porches {
    expect not footprint(house).any(area => area.has(in_room(house, room, room_depth + 40.0)))
  }
}

test "a phone gets a long house on its side, with north to the right" {
  camera = Camera(Night.wednesday.plan(), Vector(390.0, 600.0))
  expect camera.to_screen(camera.focus + toward(:north)).x > 195.0
  expect not Camera(Night.wednesday.plan(), Vector(900.0, 700.0)).is_turned
}
