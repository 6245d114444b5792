// Where each part of a house is in the picture, and where that is on the screen.
import ../rules/plan { Link, Plan, Room, Side, Spot }
import ./vector { Area, Vector }

pub const room_width = 120.0
pub const room_depth = 130.0
pub const corridor_width = 84.0
pub const half_wall = 5.0

pub fn toward(side: Side) -> Vector {
  Vector(0.0, if side == :north { -1.0 } else { 1.0 })
}

pub fn point_of(spot: Spot) -> Vector {
  Vector(F64(spot.column), F64(spot.row)) * (room_width / 2.0)
}

// The point on a room's center line that's this far in from its door.
pub fn in_room(house: Plan, room: Room, depth: F64) -> Vector {
  point_of(house.spaces[room.hall].spot) + toward(room.faces) * (corridor_width / 2.0 + depth)
}

pub fn room_area(house: Plan, room: Room) -> Area {
  Area { center: in_room(house, room, room_depth / 2.0), width: room_width, height: room_depth }
}

// The middle of a link's door, window or stretch of corridor.
pub fn gap_point(house: Plan, index: Int) -> Vector {
  link = house.links[index]
  room = room_beside(house, link) else return point_of(link.spot)
  in_room(house, room, if room.opening == index { room_depth } else { 0.0 })
}

fn room_beside(house: Plan, link: Link) -> Room? {
  (house.bedrooms + house.porches).first_where(
    room => room.space == link.from or room.space == link.to
  )
}

// The stretches of corridor, each of which covers two halls.
pub fn corridors(house: Plan) -> List<Area> {
  house.links.filter(link => room_beside(house, link) is none).map(link => Area {
    center: point_of(link.spot),
    width: corridor_width + (if link.runs_east() { room_width } else { 0.0 }),
    height: corridor_width + (if link.runs_east() { 0.0 } else { room_width }),
  })
}

// All that's indoors, as far as the middle of the walls.
pub fn footprint(house: Plan) -> List<Area> {
  corridors(house) + (house.bedrooms + house.porches).map(room => room_area(house, room))
}

// The house, with enough of its grounds to show the weather.
fn grounds(house: Plan) -> Area {
  var left = 0.0, right = 0.0, top = 0.0, bottom = 0.0
  for area in footprint(house) {
    (left, right) = (min(left, area.left()), max(right, area.right()))
    (top, bottom) = (min(top, area.top()), max(bottom, area.bottom()))
  }

  center = Vector(left + right, top + bottom) / 2.0
  Area { center, width: right - left + 70.0, height: bottom - top + 120.0 }
}

// On a tall screen the picture is turned, so that north is to the right.
pub data Camera { screen: Vector, focus: Vector, scale: F64, is_turned: Bool }

pub fn Camera.new(house: Plan, screen: Vector) -> Camera {
  shown = grounds(house)
  unturned = min(screen.x / shown.width, screen.y / shown.height)
  turned = min(screen.x / shown.height, screen.y / shown.width)
  is_turned = turned > unturned * 1.1 and screen.y > screen.x
  Camera {
    screen,
    focus: shown.center,
    scale: if is_turned { turned } else { unturned },
    is_turned,
  }
}

pub fn Camera.to_screen(self, point: Vector) -> Vector {
  offset = (point - @focus) * @scale
  @screen / 2.0 + (if @is_turned { offset.turned() } else { offset })
}

// The part of the house and its grounds that the screen shows.
pub fn Camera.visible_area(self) -> Area {
  (width, height) = if @is_turned { (@screen.y, @screen.x) } else { (@screen.x, @screen.y) }
  Area { center: @focus, width: width / @scale, height: height / @scale }
}
