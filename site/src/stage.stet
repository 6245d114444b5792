// The picture of the house.
import browser
import ./game
import ./picture/brush
import ./picture/building
import ./picture/grounds
import ./picture/layout { Camera }
import ./picture/vector { Vector }

var screen = Vector(900.0, 640.0)
live house = game.tonight.house
live camera = Camera(@house, @screen)

pub view Stage() {
  <div class="stage" on.mount={follow_size(element)}>
    <canvas id="backdrop" aria-hidden="true" on.mount={await keep_backdrop(element)}></canvas>
  </div>
}

fn follow_size(element: HTMLElement) {
  ResizeObserver(_ => {
    box = element.get_bounding_client_rect()
    if box.width > 0.0 and box.height > 0.0 { @screen = Vector(box.width, box.height) }
  }).observe(element)
}

// What never moves has a canvas of its own, which is only painted for a new house or a new size.
fn keep_backdrop(canvas: HTMLCanvasElement) {
  loop {
    painted = (game.tonight.night, @camera)
    pen = brush.fresh_pen(canvas, @camera) else return
    grounds.paint(pen, @house, @camera.in_sight())
    building.paint(pen, @house)
    await until (game.tonight.night, @camera) != painted
  }
}
