// How the flakes of a flurry look.
import browser
import math { pi, tau }
import ./brush { Pen }
import ./flurry { Flake }
import ./vector { Vector }

pub fn paint(pen: Pen, flakes: [Flake], time: F64) {
  pen.stroke_style = "rgb(150 205 255 / 0.085)"
  pen.line_width = 9
  for flake in flakes { paint_wake(pen, flake) }

  pen.fill_style = "#f2f8ff"
  pen.stroke_style = "white"
  pen.line_width = 1.1
  for flake in flakes {
    // A flake's phase is random and never changes, so it can set the size too.
    size = flake.phase / tau
    if size > 0.82 {
      paint_crystal(pen, flake.position(), 4.6 * size, flake.turns * time * 2.0)
    } else {
      paint_speck(pen, flake.position(), 0.8 + 1.5 * size)
    }
  }
}

// The wakes are too faint to see one at a time, and add up to a mist where the air runs.
fn paint_wake(pen: Pen, flake: Flake) {
  (head, tail) = (flake.position(), flake.position(ago: 0.24))
  bend = flake.position(ago: 0.12) * 2.0 - (head + tail) / 2.0
  pen.begin_path()
  pen.move_to(head.x, head.y)
  pen.quadratic_curve_to(bend.x, bend.y, tail.x, tail.y)
  pen.stroke()
}

fn paint_speck(pen: Pen, center: Vector, radius: F64) {
  pen.begin_path()
  pen.arc(center.x, center.y, radius, 0, tau)
  pen.fill()
}

fn paint_crystal(pen: Pen, center: Vector, radius: F64, spin: F64) {
  pen.begin_path()
  for spoke in 0..3 {
    angle = spin + F64(spoke) * pi / 3.0
    arm = Vector(angle.cos(), angle.sin()) * radius
    pen.move_to(center.x - arm.x, center.y - arm.y)
    pen.line_to(center.x + arm.x, center.y + arm.y)
  }

  pen.stroke()
}
