// The picture of the house.
import browser
import ./controls { Controls }
import ./game
import ./picture/brush
import ./picture/building
import ./picture/grounds
import ./picture/layout { Camera }
import ./picture/scene { Scene }
import ./picture/vector { Vector }

var screen = Vector(900.0, 640.0)
live camera = Camera(game.house, @screen)
pub live is_turned = @camera.is_turned

// A browser may lose its canvases, as when a graphics driver resets, and it restores them blank.
var restorations = 0

// Whatever it shows, a canvas has to be painted again when this changes.
live surface = (@camera, @restorations)

// What each canvas watches. The scene only waits for a change when motion is reduced.
live backdrop_inputs = (game.tonight.night, @surface)
live scene_inputs = (game.attempt.moves.size, game.is_what_if_on, game.recalled, @surface)

pub view Stage() {
  <div class="stage" on.mount={follow_surface(element)}>
    <canvas id="backdrop" aria-hidden="true" on.mount={await keep_backdrop(element)}></canvas>
    <canvas
      id="scene"
      key={game.rounds_begun}
      role="img"
      aria-label="A plan of {game.tonight.night.house_name}, with the wind in the {game.house.wind.name}"
      on.mount={await animate(element)}
    ></canvas>
    <Controls camera={@camera}/>
  </div>
}

fn follow_surface(element: HTMLElement) {
  element.on_contextrestored(_ => @restorations += 1, capture: true)
  ResizeObserver(_ => {
    box = element.get_bounding_client_rect()
    if box.width > 0.0 and box.height > 0.0 { @screen = Vector(box.width, box.height) }
  }).observe(element)
}

// What never moves has a canvas of its own, which is only painted for a new house or surface.
fn keep_backdrop(canvas: HTMLCanvasElement) {
  loop {
    painted = @backdrop_inputs
    pen = brush.fresh_pen(canvas, @camera) else return
    grounds.paint(pen, game.house, @camera.visible_area())
    building.paint(pen, game.house)
    await until @backdrop_inputs != painted
  }
}

fn animate(canvas: HTMLCanvasElement) {
  var shown = Scene(game.tonight, game.sight)
  var last_frame = await Window.next_frame()
  loop {
    now = await Window.next_frame()
    pen = brush.fresh_pen(canvas, @camera) else return
    is_calm = Window.matches_media("(prefers-reduced-motion: reduce)")
    if is_calm {
      shown.settle(game.tonight, game.sight, game.attempt.moves.last())
    } else {
      // A hidden tab gets no frames, so a long gap counts as a short one.
      seconds = min(now - last_frame, 250.0) / 1000.0
      shown.advance(game.tonight, game.sight, game.attempt.moves.last(), seconds)
    }

    shown.paint(pen, game.tonight, game.sight, game.imagined?.drafts else [], @camera)
    last_frame = now
    if is_calm { await next_change() }
  }
}

fn next_change() {
  painted = @scene_inputs
  await until @scene_inputs != painted
}
