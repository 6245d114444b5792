// What moves in a bedroom. All of it is drawn from the door, with y growing toward the window.
import browser
import ../rules/verdict { Fate }
import ./brush { Pen, dot, line, oval, slab }
import ./layout { half_wall, room_depth }
import ./vector { Vector }

const quilts = ["#b8534f", "#4f7fb5", "#d0a344", "#5d9a72", "#8e68ab"]
const skins = ["#f0c8a4", "#c98f62", "#e8b58f", "#8a5a3c", "#f4d3b8"]
const hairs = ["#a8542a", "#2a1d1a", "#d7b25e", "#1d1820", "#5c3a22", "#33231c"]

// `revealed` grows from 0 to 1 after the knock.
pub fn paint(pen: Pen, index: Int, fate: Fate, revealed: F64, time: F64) {
  (is_open, is_awake) = (fate is :found | :missed, fate is :found | :woken)

  // Each sleeper breathes in their own time, and one who's been left in the snow shivers.
  own_time = time + F64(index) * 1.7
  shiver = if fate == :missed { (own_time * 40.0).sin() * 0.7 } else { 0.0 }
  brush.placed(pen, Vector(shiver, 0.0), 0.0, () => {
    paint_head(pen, index, is_awake)
    paint_quilt(pen, index, (own_time * 1.5).sin())
  })

  lamplight = if is_awake { revealed } else { 0.0 }
  slab(
    pen,
    -55.0,
    half_wall + 1.5,
    110.0,
    118.5,
    "rgb(14 20 58 / {0.42 * (1.0 - lamplight)})",
    corner: 0.0,
  )
  if is_awake {
    brush.glow(pen, Vector(44.0, 109.0), 26.0, "255 220 140", 0.8 * lamplight)
  }

  if is_open { paint_open_window(pen, revealed, own_time) } else { paint_curtains(pen) }
}

fn paint_head(pen: Pen, index: Int, is_awake: Bool) {
  dot(pen, -34.0, 106.0, 9.0, hairs[index % hairs.size])
  oval(pen, -34.0, 102.5, 7.2, 7.0, skins[index % skins.size])
  for x in [-37.0, -31.0] {
    if is_awake { dot(pen, x, 103.0, 2.5, "white") }
    oval(pen, x, 103.0, 1.4, if is_awake { 1.4 } else { 0.5 }, "#33231c")
  }
}

fn paint_quilt(pen: Pen, index: Int, breath: F64) {
  slab(pen, -52.0, 45.0, 36.0, 50.0, quilts[index % quilts.size], corner: 5.0)
  for y in [54.0, 66.0, 78.0] {
    slab(pen, -52.0, y, 36.0, 4.0, "rgb(255 255 255 / 0.16)", corner: 0.0)
  }

  oval(pen, -34.0, 74.0, 11.0 + breath, 21.0, "rgb(255 255 255 / 0.16)")
  slab(pen, -52.0, 89.0 + breath * 0.7, 36.0, 7.0, "#ece6da", corner: 3.0)
}

// Drawn curtains hide whether the window behind them is open.
fn paint_curtains(pen: Pen) {
  slab(pen, -27.0, room_depth - 5.0, 54.0, 12.0, "#c4d2ea", corner: 1.0)
  slab(pen, -24.0, room_depth - 5.0, 48.0, 9.0, "#27304f", corner: 0.0)
  for side in [-1.0, 1.0] {
    folds = List.filled_by(
      9,
      fold => Vector(side * (27.0 - 3.2 * F64(fold)), room_depth - 3.0 - 3.0 * F64(fold % 2)),
    )
    line(pen, folds, 3.6, "#c98490")
  }
}

// The casements swing out, and the curtains flap into the room.
fn paint_open_window(pen: Pen, revealed: F64, time: F64) {
  brush.glow(pen, Vector(0.0, room_depth - 6.0), 48.0, "205 228 255", 0.65 * revealed)
  slab(pen, -25.0, room_depth - 5.0, 50.0, 12.0, "#8fb0dc", corner: 0.0)
  for side in [-1.0, 1.0] {
    (hinge, angle) =
      (Vector(side * 25.0, room_depth + 5.0), revealed * (2.0 + 0.12 * (time * 5.0 + side).sin()))
    casement = [hinge, hinge + Vector(-side * angle.cos(), angle.sin()) * 24.0]
    line(pen, casement, 6.5, "#1c2646")
    line(pen, casement, 3.0, "#e4eefc")
    curtain = List.filled_by(9, fold => {
      flap = (time * 9.0 - F64(fold) * 0.8 + side).sin() * F64(fold) * 0.6
      Vector(side * 24.0 + flap, room_depth - 4.0 - 3.0 * F64(fold) * revealed)
    })

    line(pen, curtain, 4.5, "#e39aa6")
  }
}

// The letters rise up the screen, whichever way the room lies, so `upright` undoes its turn.
pub fn paint_snores(pen: Pen, index: Int, time: F64, upright: F64) {
  brush.placed(pen, Vector(-34.0, 103.0), upright, () => {
    for letter in 0..2 {
      age = (time * 0.25 + F64(index) * 0.37 + F64(letter) * 0.5).floor_mod(1.0)
      (center, size) = (Vector(9.0 + 9.0 * age, -4.0 - 20.0 * age), 1.6 + 2.2 * age)
      corners = [Vector(-1.0, -1.0), Vector(1.0, -1.0), Vector(-1.0, 1.0), Vector(1.0, 1.0)]
      line(
        pen,
        corners.map(corner => center + corner * size),
        1.3,
        "rgb(220 232 255 / {3.4 * age * (1.0 - age)})",
      )
    }
  })
}
