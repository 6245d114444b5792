// Everything in the picture that moves. A scene eases toward the state of the game, and never
// changes it.
import math { pi }
import ../rules/round { Round }
import ./bedroom
import ./blizzard
import ./brush { Pen }
import ./layout { Camera }
import ./vector { Area }

pub type Scene { indoors: List<Area>, time: F64 = 0.0 }

pub fn Scene.new(game: Round) -> Scene { Scene { indoors: layout.footprint(game.house) } }

pub fn Scene.advance(edit self, seconds: F64) { @time += seconds }

pub fn Scene.paint(self, pen: Pen, game: Round, camera: Camera) {
  blizzard.paint(pen, game.house.wind, camera.in_sight(), @indoors, @time)
  @paint_bedrooms(pen, game, camera)
}

fn Scene.paint_bedrooms(self, pen: Pen, game: Round, camera: Camera) {
  for index, room in game.house.bedrooms {
    upright = (if room.faces == :north { pi } else { 0.0 })
      - (if camera.is_turned { pi / 2.0 } else { 0.0 })
    brush.inside(pen, game.house, room, () => {
      bedroom.paint(pen, index, @time)
      bedroom.paint_snores(pen, index, @time, upright)
    })
  }
}
