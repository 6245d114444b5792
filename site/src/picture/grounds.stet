// The snowy grounds around the house.
import browser
import math { tau }
import random { Rng }
import ../rules/plan { Plan }
import ./brush { Pen }
import ./layout
import ./vector { Area, Vector }

pub fn paint(pen: Pen, house: Plan, visible: Area) {
  var dice = random.new(house.links.size)
  paint_snowfield(pen, house, visible)
  for _ in 0..70 {
    paint_ripple(pen, somewhere_in(visible, edit dice), edit dice)
  }

  // Trees keep clear of the house, of the view from its windows and of each other.
  var taken = layout.footprint(house)
  for room in house.bedrooms + house.porches {
    taken.push(Area { center: layout.gap_point(house, room.opening), width: 80.0, height: 90.0 })
  }

  for _ in 0..70 {
    (center, radius) = (somewhere_in(visible.grown(20.0), edit dice), 22.0 + 22.0 * dice.float())
    if taken.any(area => area.grown(radius + 8.0).has(center)) { continue }
    taken.push(Area { center, width: radius, height: radius })
    brush.placed(pen, center, dice.float() * tau, () => paint_fir(pen, radius))
  }

  paint_drifts(pen, house, edit dice)
}

fn somewhere_in(area: Area, edit dice: Rng) -> Vector {
  Vector(area.left() + area.width * dice.float(), area.top() + area.height * dice.float())
}

// The snow is pale where the wind strikes it, and dark in the shelter of the house.
fn paint_snowfield(pen: Pen, house: Plan, visible: Area) {
  upwind = layout.toward(house.wind).y * visible.height / 2.0
  snow = pen.create_linear_gradient(0, visible.center.y + upwind, 0, visible.center.y - upwind)
  snow.add_color_stop(0, "#52709f")
  snow.add_color_stop(0.45, "#2c4170")
  snow.add_color_stop(1, "#151f40")
  pen.fill_style = snow
  pen.fill_rect(visible.left(), visible.top(), visible.width, visible.height)
}

fn paint_ripple(pen: Pen, center: Vector, edit dice: Rng) {
  (radius, is_crest) = (50.0 + 90.0 * dice.float(), dice.chance(0.5))
  brush.placed(pen, center, 0.0, () => {
    pen.scale(1.0, 0.3)
    brush.glow(pen, Vector {}, radius, if is_crest { "190 212 250" } else { "12 20 52" }, 0.14)
  })
}

// From above, a fir is tiers of branches, with snow on the upper ones.
fn paint_fir(pen: Pen, radius: F64) {
  brush.glow(pen, Vector {}, radius * 1.6, "6 10 30", 0.6)
  for tier, color in ["#10283a", "#173a48", "#3b6078", "#1f4a55", "#6f92b2", "#b4c8e6"] {
    reach = radius * (1.0 - 0.16 * F64(tier))
    pen.fill_style = color
    pen.begin_path()
    for corner in 0..22 {
      angle = F64(corner + tier / 2) * tau / 22.0
      length = reach * (if corner % 2 == 0 { 1.0 + 0.08 * F64(corner * 5).sin() } else { 0.66 })
      pen.line_to(length * angle.cos(), length * angle.sin())
    }

    pen.fill()
  }
}

// Snow banks up against each wall that faces the wind. The house covers the rest of these mounds.
fn paint_drifts(pen: Pen, house: Plan, edit dice: Rng) {
  (upwind, areas) = (layout.toward(house.wind), layout.footprint(house))
  for area in areas {
    brush.glow(pen, area.center - upwind * 24.0, 135.0, "5 9 28", 0.5)
  }

  for (color, depth) in [("#7f9bc7", 26.0), ("#abc1e3", 18.0), ("#dbe7f8", 10.0)] {
    for area in areas {
      y = area.center.y + upwind.y * area.height / 2.0
      for mound in 1..=4 {
        x = area.left() + area.width * F64(mound) / 5.0
        if areas.any(other => other.grown(9.0).has(Vector(x, y) + upwind * 20.0)) { continue }
        brush.oval(pen, x, y, 24.0 + depth * 0.8, depth * (0.9 + 0.5 * dice.float()), color)
      }
    }
  }
}
