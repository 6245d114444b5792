// Everything in the picture that moves. A scene eases toward the state of the game, and never
// changes it.
import browser
import math { pi }
import ../rules/air { Draft }
import ../rules/looking_back { Sight }
import ../rules/round { Move, Round }
import ../rules/verdict
import ./bedroom
import ./blizzard
import ./brush { Pen }
import ./figures
import ./fittings
import ./flurry { Flurry }
import ./layout { Camera }
import ./sketch
import ./snowflakes
import ./vector { Area, Vector }
import ./walker { Walker }

data Ribbon { pull: F64 = 0.0, flutter: F64 = 0.0 }

pub type Scene {
  indoors: List<Area>,
  time: F64 = 0.0,
  // How far each door is open, from 0 to 1.
  doors: List<F64>,
  ribbons: List<Ribbon>,
  revealed: F64 = 0.0,
  snow: Flurry,
  // The flakes start in a gust that dies away, so that they fill a large house quickly.
  gust: F64 = 4.0,
  caretaker: Walker,
  cat: Walker,
}

pub fn Scene.new(game: Round, sight: Sight) -> Scene {
  Scene {
    indoors: layout.footprint(game.house).map(area => area.grown(layout.half_wall)),
    doors: List.filled_by(game.house.doors.size, door => openness(sight, door)),
    ribbons: List.filled(game.house.hooks.size, Ribbon {}),
    snow: Flurry(game.house),
    caretaker: Walker(game.house, game.house.bedrooms[0].hall),
    cat: Walker(game.house, game.house.bedrooms[game.house.bedrooms.size - 1].hall),
  }
}

fn openness(sight: Sight, door: Int) -> F64 {
  if sight.doors.has(door) { 1.0 } else { 0.0 }
}

fn advised_move(game: Round) -> Move? { game.step_toward(try game.advice) }

pub fn Scene.advance(edit self, game: Round, sight: Sight, last_move: Move?, seconds: F64) {
  @time += seconds
  @caretaker.attend(game.house, last_move, 520.0 * seconds)
  @cat.attend(game.house, advised_move(game), 300.0 * seconds)
  if game.revealed() is some(windows) {
    @revealed = min(@revealed + 2.0 * seconds, 1.0)
    @snow.advance(air.flow(game.house, windows, sight.doors), seconds * (1.0 + @gust))
    @gust *= (-seconds / 1.5).exp()
  }

  ease = 1.0 - (-9.0 * seconds).exp()
  for door in 0..@doors.size {
    @doors[door] += (openness(sight, door) - @doors[door]) * ease
  }

  for hook in 0..@ribbons.size {
    edit ribbon = @ribbons[hook]
    reading = if game.ribbons.has(hook) { sight.readings[hook] } else { none }
    ribbon.pull += ((reading.map(shown => fittings.pull_of(shown)) else 0.0) - ribbon.pull) * ease
    ribbon.flutter += ribbon.pull.abs() * 4.5 * seconds
  }
}

// Skips ahead until the flow has filled the house, for someone who wants still pictures.
pub fn Scene.settle(edit self, game: Round, sight: Sight, last_move: Move?) {
  for _ in 0..80 { @advance(game, sight, last_move, 0.15) }
  @time = 0.0
}

pub fn Scene.paint(self, pen: Pen, game: Round, sight: Sight, imagined: [Draft], camera: Camera) {
  blizzard.paint(pen, game.house.wind, camera.visible_area(), @indoors, @time)
  @paint_bedrooms(pen, game, camera)
  snowflakes.paint(pen, @snow.flakes, @time)
  sketch.paint(pen, game.house, imagined)
  @paint_figures(pen)
  @paint_fittings(pen, game, sight)
}

// They keep to opposite sides of the corridor, clear of the ribbons.
fn Scene.paint_figures(self, pen: Pen) {
  aside = Vector(16.0, 21.0)
  brush.placed(pen, @cat.position + aside, @cat.facing, () => figures.paint_cat(pen, @time))
  brush.placed(pen, @caretaker.position - aside, @caretaker.facing, () => {
    figures.paint_caretaker(pen, @time)
  })
}

fn Scene.paint_fittings(self, pen: Pen, game: Round, sight: Sight) {
  for door, link in game.house.doors {
    brush.along(pen, game.house, link, () => {
      // A porch's door opens into the porch, to keep the corridor clear.
      if game.house.spaces[game.house.links[link].from].kind == :porch { pen.rotate(pi) }
      if advised_move(game) == :swing(door) { figures.paint_beacon(pen, @time) }
      fittings.paint_door(pen, @doors[door])
    })
  }

  for hook, ribbon in @ribbons {
    brush.along(pen, game.house, game.house.hooks[hook], () => {
      if advised_move(game) == :ribbon(hook) { figures.paint_beacon(pen, @time) }
      fittings.paint_cord(pen)
      if not game.ribbons.has(hook) { return }
      if sight.readings[hook] is none {
        fittings.paint_unread_ribbon(pen)
      } else {
        fittings.paint_ribbon(pen, ribbon.pull, ribbon.flutter)
      }
    })
  }
}

fn Scene.paint_bedrooms(self, pen: Pen, game: Round, camera: Camera) {
  for index, room in game.house.bedrooms {
    upright = (if room.faces == :north { pi } else { 0.0 })
      - (if camera.is_turned { pi / 2.0 } else { 0.0 })
    brush.inside(pen, game.house, room, () => {
      fate = verdict.known_fate(game, index)
      bedroom.paint(pen, index, fate, @revealed, @time)
      if fate == :slept { bedroom.paint_snores(pen, index, @time, upright) }
    })
  }
}
