// The doors and ribbons. Each is drawn from the middle of its link, with x running along it.
import browser
import math { pi }
import ../rules/ribbon { Heading, Reading }
import ./brush { Pen, line, slab }
import ./vector { Vector }

// `openness` goes from 0, when the two leaves meet, to 1, when they're propped back.
pub fn paint_door(pen: Pen, openness: F64) {
  slab(pen, -3.0, -37.0, 6.0, 74.0, "rgb(0 0 0 / 0.2)", corner: 0.0)
  angle = openness * pi * 0.46
  for side in [-1.0, 1.0] {
    hinge = Vector(0.0, side * 34.0)
    tip = hinge + Vector(angle.sin(), -side * angle.cos()) * 32.0
    line(pen, [hinge, tip], 10.5, "#1a1218")
    line(pen, [hinge, tip], 7.0, "#e6cf9f")
    slab(pen, -6.0, side * 38.0 - 5.0, 12.0, 10.0, "#8f7550")
  }
}

// A reading's level, which is negative if the air runs against the link. Ribbons are drawn from
// this alone, so the picture tells no more than the five levels do.
pub fn pull_of(reading: Reading) -> F64 {
  F64(Int(reading.level)) * (if reading.heading is some(:west | :north) { -1.0 } else { 1.0 })
}

// The cord that's strung across the corridor, for a ribbon to be tied to.
pub fn paint_cord(pen: Pen) {
  line(pen, [Vector(0.0, -37.0), Vector(0.0, 37.0)], 1.2, "rgb(240 205 130 / 0.7)")
  for y in [-37.0, 37.0] { brush.dot(pen, 0.0, y, 2.5, "#e0b866") }
}

// `flutter` is how far the ripples have run, in radians.
pub fn paint_ribbon(pen: Pen, pull: F64, flutter: F64) {
  for (side, color) in [(-1.0, "#d62f45"), (1.0, "#ff5d68")] {
    points = tail(pull, flutter + side, side)
    line(pen, points.map(point => point + Vector(1.5, 3.0)), 5.0, "rgb(0 0 0 / 0.3)")
    for index in 1..points.size {
      twist = (flutter * 0.5 - F64(index) * 0.3 + side).cos().abs()
      line(pen, points[index - 1..index + 1], 3.2 + 3.2 * twist, color)
    }
  }
}

// A ribbon with no reading is only dotted in, or it would be taken for a still one.
pub fn paint_unread_ribbon(pen: Pen) {
  pen.set_line_dash([0.1, 8.0])
  for side in [-1.0, 1.0] { line(pen, tail(0.0, side, side), 5.0, "#ffb8bd") }
}

// One of a ribbon's two tails. It lies slack along the cord until a draft lifts and stretches it.
fn tail(pull: F64, flutter: F64, side: F64) -> List<Vector> {
  strength = pull.abs()
  slack = pi / 2.0 * 0.38.pow(strength)
  along = Vector(slack.cos() * pull.sign(), slack.sin() * side)
  List.filled_by(18, index => {
    part = F64(index) / 17.0
    ripple = (part * (6.0 + 2.0 * strength) - flutter).sin() * part * (3.0 + 1.2 * strength)
    along * (part * (30.0 + 13.0 * strength)) + along.turned() * ripple
  })
}

// Links run east or south, so north and west are against them.
expect Heading.all.map(heading => pull_of(Reading { level: :strong, heading }))
  == [-3.0, 3.0, 3.0, -3.0]

test "a ribbon reaches further downwind at each level" {
  flutter = F64(each(0..7))
  reaches = List.filled_by(9, level => tail(F64(level) - 4.0, flutter, 1.0)[17].x)
  for level in 1..9 { expect reaches[level] > reaches[level - 1] + 8.0 }
  expect reaches[4].abs() <= 3.0
}
