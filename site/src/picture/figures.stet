// The caretaker and the cat, from above. Each is drawn at the origin, facing along x.
import browser
import ./brush { Pen, dot, line, oval }
import ./vector { Vector }

pub fn paint_caretaker(pen: Pen, time: F64) {
  lantern = Vector(17.0, 9.0 + (time * 2.0).sin())
  brush.glow(pen, lantern, 58.0, "255 200 110", 0.42 + 0.03 * (time * 7.0).sin())
  oval(pen, -2.0, 1.0, 10.0, 16.0, "rgb(0 0 0 / 0.3)")
  line(pen, [Vector(0.0, 10.0), lantern], 6.0, "#3c4d7a")
  oval(pen, 0.0, 0.0, 8.5, 14.5, "#465a8e")
  dot(pen, 0.0, 0.0, 8.4, "#d9b04f")
  oval(pen, 6.0, 0.0, 5.0, 5.5, "#3f3a3a")
  dot(pen, 1.0, 0.0, 6.8, "#7d7468")
  dot(pen, 1.0, 0.0, 1.2, "#3f3a3a")
  dot(pen, lantern.x, lantern.y, 5.4, "#5a4020")
  dot(pen, lantern.x, lantern.y, 4.0, "#fff0b8")
}

pub fn paint_cat(pen: Pen, time: F64) {
  (fur, stripe) = ("#ee9d48", "#b5641f")
  tail = List.filled_by(7, joint => {
    Vector(-9.0 - 2.6 * F64(joint), (time * 2.2 - F64(joint) * 0.5).sin() * F64(joint))
  })

  oval(pen, 1.0, 2.0, 14.0, 8.0, "rgb(0 0 0 / 0.3)")
  line(pen, tail, 3.4, fur)
  oval(pen, 0.0, 0.0, 11.5, 6.8, fur)
  for x in [-6.0, -2.0, 2.0] { line(pen, [Vector(x, -4.0), Vector(x, 4.0)], 1.5, stripe) }
  dot(pen, 11.0, 0.0, 6.0, "#f7b566")
  for side in [-1.0, 1.0] {
    line(
      pen,
      [Vector(8.0, side * 2.5), Vector(5.0, side * 7.0), Vector(10.0, side * 5.0)],
      2.0,
      "#fcd39a",
    )
    dot(pen, 13.0, side * 2.5, 1.1, "#23301c")
  }
}

// A glow round the door or hook that the cat has her eye on.
pub fn paint_beacon(pen: Pen, time: F64) {
  brush.glow(pen, Vector {}, 40.0 + 5.0 * (time * 4.0).sin(), "255 205 90", 1.0)
}
