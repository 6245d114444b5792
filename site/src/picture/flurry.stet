// The flakes that show the whole flow after the knock. Each one rides the real drafts from gap to
// gap, and where they part it's likelier to take the stronger.
import math { pi, tau }
import random { Rng }
import ../rules/air { Draft }
import ../rules/plan { Gap, Plan, sheltered_side, windy_side }
import ../rules/ribbon
import ./layout
import ./vector { Vector }

// A flake's way across one space. It leaves by the link `exit`, unless it's already outdoors again.
data Leg { start: Vector, bend: Vector, end: Vector, exit: Int?, swirl: F64, seconds: F64 }

// `progress` runs from 0 to 1 along a leg. The leg before is kept for the sake of its wake.
pub type Flake {
  leg: Leg,
  last_leg: Leg? = none,
  progress: F64 = 0.0,
  pub readonly phase: F64,
  pub readonly turns: F64,
}

pub type Flurry {
  house: Plan,
  gaps: List<Vector>,
  dice: Rng,
  pub readonly flakes: List<Flake> = [],
}

pub fn Flurry.new(house: Plan) -> Flurry {
  gaps = List.filled_by(house.links.size, link => layout.gap_point(house, link))
  Flurry { house, gaps, dice: random.new(1) }
}

// The square root keeps a window's draft visible beside a gale that has twenty times the air.
fn liveliness(draft: Draft) -> F64 {
  if ribbon.level_of(draft.puffs) == :still { return 0.0 }
  (F64(draft.puffs) / F64(air.one_window)).sqrt()
}

pub fn Flurry.advance(edit self, drafts: [Draft], seconds: F64) {
  for flake in replace(edit @flakes, []) {
    if @blow(flake, drafts, seconds) is some(blown) { @flakes.push(blown) }
  }

  for link, draft in drafts {
    if draft.from != windy_side { continue }
    arrivals = (liveliness(draft) * 38.0 * seconds + @dice.float()).floor().to_int_clamped(0, 100)
    for _ in 0..arrivals { @let_in(link) }
  }
}

fn Flurry.let_in(edit self, link: Int) {
  (end, upwind) = (@somewhere_in(link), layout.toward(@house.wind))
  start = end + upwind * 70.0 + Vector(@either_way(60.0), 0.0)
  leg = Leg { start, bend: end + upwind * 25.0, end, exit: link, swirl: 0.0, seconds: 0.4 }
  turns = @either_way(1.0).sign() * (0.7 + @dice.float())
  flake = Flake { leg, phase: @dice.float() * tau, turns }
  @flakes.push(flake)
}

// Returns none when the flake has blown away or melted.
fn Flurry.blow(edit self, flake: Flake, drafts: [Draft], seconds: F64) -> Flake? {
  // A flake whose draft has died hangs in the air for a moment.
  if flake.leg.exit is some(exit) and liveliness(drafts[exit]) == 0.0 {
    return if @dice.float() < 4.0 * seconds { none } else { flake }
  }

  progress = flake.progress + seconds / flake.leg.seconds
  if progress < 1.0 { return Flake { ..flake, progress } }
  leg = try @cross(drafts[try flake.leg.exit].to, flake.leg.end, drafts)
  Flake { ..flake, leg, last_leg: flake.leg, progress: 0.0 }
}

fn Flurry.cross(edit self, space: Int, start: Vector, drafts: [Draft]) -> Leg? {
  if space == sheltered_side { return @drift_away(start) }
  weights = drafts.map(draft => if draft.from == space { liveliness(draft) } else { 0.0 })
  exit = try @dice.weighted(weights)
  (end, pace) = (@somewhere_in(exit), (0.6 + weights[exit]) * (1.0 + @either_way(0.25)))
  if @house.spaces[space].kind == :hall {
    bend = layout.point_of(@house.spaces[space].spot) + Vector(@either_way(18.0), @either_way(18.0))
    return Leg { start, bend, end, exit, swirl: 11.0 * @dice.float(), seconds: 1.3 / pace }
  }

  swirl = 10.0 + 28.0 * @dice.float()
  Leg { start, bend: (start + end) / 2.0, end, exit, swirl, seconds: 2.9 / pace }
}

fn Flurry.drift_away(edit self, start: Vector) -> Leg {
  upwind = layout.toward(@house.wind)
  end = start - upwind * (75.0 + @either_way(35.0)) + Vector(@either_way(60.0), 0.0)
  Leg { start, bend: start - upwind * 45.0, end, exit: none, swirl: 8.0, seconds: 1.0 }
}

table half_width(gap: Gap) -> F64 {
  :under_door => 14.0
  :window(_)  => 19.0
  else        => 23.0
}

fn Flurry.somewhere_in(edit self, link: Int) -> Vector {
  offset = @either_way(half_width(@house.links[link].gap))
  @gaps[link]
    + (if @house.links[link].runs_east() { Vector(0.0, offset) } else { Vector(offset, 0.0) })
}

fn Flurry.either_way(edit self, most: F64) -> F64 { (@dice.float() * 2.0 - 1.0) * most }

// Where the flake was this many seconds ago.
pub fn Flake.position(self, ago: F64 = 0.0) -> Vector {
  elapsed = @progress * @leg.seconds - ago
  if elapsed < 0.0 and @last_leg is some(last) { return @along(last, 1.0 + elapsed / last.seconds) }
  @along(@leg, max(elapsed, 0.0) / @leg.seconds)
}

// A curve with an eddy added. The eddy dies away at both ends, so the flake fits through each gap.
fn Flake.along(self, leg: Leg, part: F64) -> Vector {
  rest = 1.0 - part
  curve = leg.start * (rest * rest) + leg.bend * (2.0 * rest * part) + leg.end * (part * part)
  angle = @phase + @turns * part * tau
  curve + Vector(angle.cos(), angle.sin() * 0.8) * (leg.swirl * (part * pi).sin())
}
