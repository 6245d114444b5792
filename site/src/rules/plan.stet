// A floor plan, as a network of spaces and the links that air can take between them.

// The first two spaces of every plan are the outdoors on either side of the house.
pub const windy_side = 0
pub const sheltered_side = 1
pub const first_indoor_space = 2

pub type Side = north | south

// A character's position in the drawing of a plan.
pub data Spot { column: Int, row: Int }

pub type Kind = outdoors | hall | bedroom | porch
pub data Space { kind: Kind, spot: Spot }

// What air has to get through. A door or a window has its index in the plan's doors or bedrooms.
pub type Gap = corridor | door(Int) | under_door | window(Int) | archway

// A link runs from west to east, or from north to south.
pub data Link { from: Int, to: Int, gap: Gap, spot: Spot }

// A bedroom or a porch. It opens off `hall`, and `opening` is its link with the outdoors.
pub data Room { space: Int, hall: Int, opening: Int, faces: Side }

// `doors` and `hooks` hold indexes of links. Only corridor doors count, since bedrooms are locked.
pub type Plan {
  pub readonly wind: Side,
  pub readonly spaces: List<Space> = [],
  pub readonly links: List<Link> = [],
  pub readonly bedrooms: List<Room> = [],
  pub readonly porches: List<Room> = [],
  pub readonly doors: List<Int> = [],
  pub readonly hooks: List<Int> = [],
}
  claim every link in @hooks {
    0 <= link < @links.size and runs_as_drawn(@spaces, @links[link])
  }

// Which way one space lies from another, in columns to the east and rows to the south.
pub spec fn offset(spaces: [Space], from: Int, to: Int) -> (Int, Int)? {
  (start, end) = (try spaces.get(from), try spaces.get(to))
  (end.spot.column - start.spot.column, end.spot.row - start.spot.row)
}

spec fn runs_as_drawn(spaces: [Space], link: Link) -> Bool {
  offset(spaces, link.from, link.to) == some(if link.runs_east() { (2, 0) } else { (0, 2) })
}

pub fn Link.runs_east(self) -> Bool { @spot.column % 2 == 1 }

// Reads a drawing in which north is up. Its even rows and columns hold the spaces: `+` for a hall,
// `B` for a bedroom and `P` for a porch. Between them are the links: `-` or `|` for bare corridor,
// `o` for corridor with a hook, `D` for a corridor door and `:` for a bedroom's door.
pub fn Plan.new(drawing: Str, wind: Side) -> Plan {
  outdoors = Space { kind: :outdoors, spot: Spot { column: -1, row: -1 } }
  var plan = Plan { wind, spaces: [outdoors, outdoors] }
  for (_, spot) in find_marks(drawing, "+") { plan.spaces.push(Space { kind: :hall, spot }) }
  for (mark, spot) in find_marks(drawing, "BP") {
    plan.spaces.push(Space { kind: if mark == 'B' { :bedroom } else { :porch }, spot })
  }

  for (mark, spot) in find_marks(drawing, "-|oD:") { plan.add_link(mark, spot) }
  for space in 0..plan.spaces.size {
    if plan.spaces[space].kind is :bedroom | :porch { plan.add_room(space) }
  }

  plan
}

fn find_marks(drawing: Str, wanted: Str) -> List<(u8, Spot)> {
  var found = List<(u8, Spot)>()
  for row, line in drawing.lines() {
    for column, mark in line.bytes {
      if wanted.bytes.has(mark) { found.push((mark, Spot { column, row })) }
    }
  }

  found
}

fn Plan.space_at(self, column: Int, row: Int) -> Int {
  @spaces.find_where(space => space.spot == Spot { column, row }) else panic("a link leads nowhere")
}

fn Plan.add_link(edit self, mark: u8, spot: Spot) {
  gap: Gap = match mark {
    'D' => :door(@doors.size)
    ':' => :under_door
    else => :corridor
  }

  (across, down) = (spot.column % 2, spot.row % 2)
  if across + down != 1 { panic("a link isn't between two spaces") }
  from = @space_at(spot.column - across, spot.row - down)
  to = @space_at(spot.column + across, spot.row + down)
  @links.push(Link { from, to, gap, spot })
  if mark == 'D' { @doors.push(@links.size - 1) }
  if mark == 'o' { @hooks.push(@links.size - 1) }
}

// Gives a room its window or its archway, in the wall opposite its door.
fn Plan.add_room(edit self, space: Int) {
  doorway = @links.first_where(link => link.from == space or link.to == space)
    else panic("a room has no door")
  faces: Side = if doorway.from == space { :north } else { :south }
  outdoors = if faces == @wind { windy_side } else { sheltered_side }
  (hall, from, to, row) = match faces {
    :north => (doorway.to, outdoors, space, doorway.spot.row - 2)
    :south => (doorway.from, space, outdoors, doorway.spot.row + 2)
  }

  spot = Spot { column: doorway.spot.column, row }
  room = Room { space, hall, opening: @links.size, faces }
  if @spaces[space].kind == :bedroom {
    @links.push(Link { from, to, gap: :window(@bedrooms.size), spot })
    @bedrooms.push(room)
  } else {
    @links.push(Link { from, to, gap: :archway, spot })
    @porches.push(room)
  }
}
