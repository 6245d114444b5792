// Someone who walks the corridors from hall to hall. Walkers are only scenery, so no move waits for
// one, and doors don't stop them.
import math { pi, tau }
import ../rules/plan { Plan }
import ../rules/round { Move }
import ./layout
import ./vector { Vector }

// `hall` is the one that the walker is in, or is about to reach.
pub type Walker { hall: Int, pub readonly position: Vector, pub readonly facing: F64 = 0.0 }

pub fn Walker.new(house: Plan, hall: Int) -> Walker {
  Walker { hall, position: layout.point_of(house.spaces[hall].spot) }
}

// Where to stand to make this move.
fn hall_for(house: Plan, move: Move) -> Int? {
  link = match move {
    :swing(door) => house.links[try house.doors.get(door)]
    :ribbon(hook) => house.links[try house.hooks.get(hook)]
    :chalk(bedroom) => return house.bedrooms.get(bedroom)?.hall
    else => return none
  }

  if house.spaces[link.from].kind == :hall { link.from } else { link.to }
}

// Goes this much of the way to where the move is made. With nowhere to go, it stops at the next
// hall.
pub fn Walker.attend(edit self, house: Plan, move: Move?, distance: F64) {
  goal = if move is some(made) { hall_for(house, made) } else { none }
  @walk(house, goal else @hall, distance)
}

fn Walker.walk(edit self, house: Plan, goal: Int, distance: F64) {
  if @position == layout.point_of(house.spaces[@hall].spot) {
    if @hall == goal { return }
    @hall = next_hall(house, @hall, goal)
  }

  target = layout.point_of(house.spaces[@hall].spot)
  way = target - @position
  @position = if way.length() <= distance {
    target
  } else {
    @position + way * (distance / way.length())
  }

  turn = (way.y.atan2(way.x) - @facing + pi).floor_mod(tau) - pi
  @facing += turn * min(distance / 25.0, 1.0)
}

// Searches outward from the goal, so the first neighbor of `start` that it meets is the nearest.
fn next_hall(house: Plan, start: Int, goal: Int) -> Int {
  var reached: List<Int> = [goal], searched = 0
  while searched < reached.size {
    hall = reached[searched]
    for link in house.links.filter(link => link.from == hall or link.to == hall) {
      beyond = if link.from == hall { link.to } else { link.from }
      if beyond == start { return hall }
      if house.spaces[beyond].kind == :hall and not reached.has(beyond) { reached.push(beyond) }
    }

    searched += 1
  }

  panic("a house's corridors don't join up")
}

test "a walker goes round by the corridor" {
  house = Plan("+-+\n| |\n+ +", :north)
  var walker = Walker(house, 4)
  for _ in 0..12 {
    walker.walk(house, 5, 40.0)
    expect layout.corridors(house).any(area => area.has(walker.position))
  }

  expect walker.position == Vector(120.0, 120.0)
}
