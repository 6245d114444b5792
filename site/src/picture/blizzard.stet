// The snow outdoors. Each flake's place follows from the time alone, so nothing has to be stored.
import browser
import random
import ../rules/plan { Side }
import ./brush { Pen }
import ./layout
import ./vector { Area, Vector }

// Nearer flakes are fewer, larger and faster.
data Layer { flakes: Int, size: F64, speed: F64, opacity: F64 }

const layers = [
  Layer { flakes: 420, size: 1.3, speed: 120.0, opacity: 0.4 },
  Layer { flakes: 220, size: 2.1, speed: 190.0, opacity: 0.6 },
  Layer { flakes: 70, size: 3.2, speed: 280.0, opacity: 0.8 },
]

pub fn paint(pen: Pen, wind: Side, visible: Area, indoors: [Area], time: F64) {
  var dice = random.new(1)
  for layer in layers {
    pen.stroke_style = "rgb(235 243 255 / {layer.opacity})"
    pen.line_width = layer.size
    pen.begin_path()
    for _ in 0..layer.flakes {
      (lane, pace) = (dice.float(), layer.speed * (0.7 + 0.6 * dice.float()) / visible.height)
      age = (dice.float() + time * pace).floor_mod(1.0)
      (tail, head) =
        (position(wind, visible, lane, age - pace * 0.009), position(wind, visible, lane, age))
      pen.move_to(tail.x, tail.y)
      pen.line_to(head.x, head.y)
    }

    pen.stroke()
  }

  for area in indoors {
    pen.clear_rect(area.left(), area.top(), area.width, area.height)
  }
}

// A flake crosses the picture as its age goes from 0 to 1. It drives in hard from the windy side,
// and then slows and wanders in the shelter of the house.
fn position(wind: Side, visible: Area, lane: F64, age: F64) -> Vector {
  crossed = age * (1.7 - 0.7 * age)
  wander = (age * 11.0 + lane * 700.0).sin() * 16.0 * age * age
  Vector(
    visible.left() + (visible.width + 90.0) * lane + 90.0 * (crossed - 1.0) + wander,
    visible.center.y + layout.toward(wind).y * visible.height * (0.5 - crossed),
  )
}

test "snow blows from the side that the wind is on" {
  visible = Area { center: Vector {}, width: 800.0, height: 600.0 }
  expect position(:north, visible, 0.5, 0.0).y == -300.0
    and position(:north, visible, 0.5, 1.0).y > 299.0
  expect position(:south, visible, 0.5, 0.0).y == 300.0
}
