// The buttons that lie over the picture. They're real ones, so a keyboard or a screen reader can
// play too.
import icons { Icon }
import ./game
import ./picture/layout { Camera }
import ./picture/vector { Vector }
import ./rules/plan { Side }
import ./rules/ribbon { Reading }
import ./rules/verdict
import ./words

// Text shrinks with the house, until it would be too small to read.
const smallest_text = 11.0

fn text_size(camera: Camera) -> F64 { (14.0 * camera.scale).clamp(smallest_text, 18.0) }

// Once the text has stopped shrinking, the labels have to be shorter to keep clear of each other.
fn is_cramped(camera: Camera) -> Bool { text_size(camera) == smallest_text }

pub view Controls(camera: Camera) {
  <div class="controls" class.cramped={is_cramped(camera)} style.font-size="{text_size(camera)}px">
    for side in Side.all { <Weathervane side={side}/> }
    for bedroom in 0..game.house.bedrooms.size { <Bedroom bedroom={bedroom} camera={camera}/> }
    for door in 0..game.house.doors.size { <Door door={door} camera={camera}/> }
    for hook in 0..game.house.hooks.size { <Hook hook={hook} camera={camera}/> }
  </div>
}

// Centers its children on a point of the picture.
view Pin(point: Vector, camera: Camera, children: view()) {
  live place = camera.to_screen(point)

  <div class="pin" style.left="{@place.x}px" style.top="{@place.y}px">children()</div>
}

view Weathervane(side: Side) {
  <p class="vane {side.name}" class.windy={side == game.house.wind}>
    if side == game.house.wind {
      "{side.name} · windy side · air comes in"
    } else {
      "{side.name} · sheltered side · air goes out"
    }
  </p>
}

view Bedroom(bedroom: Int, camera: Camera) {
  live is_chalked = game.tonight.suspects.has(bedroom)
  live fate = verdict.known_fate(game.tonight, bedroom)

  room = game.house.bedrooms.get(bedroom) else return

  <Pin point={layout.room_area(game.house, room).center} camera={camera}>
    <button
      class="plain bedroom faces-{room.faces.name} is-{@fate.name}"
      style.width="{112.0 * camera.scale}px"
      aria-label="Chalk {words.sleeper(bedroom)}’s room"
      aria-pressed={@is_chalked}
      disabled={game.tonight.has_knocked}
      on.click={game.play(:chalk(bedroom))}
    >
      if @is_chalked and not game.tonight.has_knocked {
        <svg class="cross" viewBox="0 0 100 100" aria-hidden="true">
          <path pathLength="1" d="M 30 31 Q 47 46 71 70"/>
          <path pathLength="1" d="M 70 29 Q 52 50 29 71"/>
        </svg>
      }
      <span class="name">
        {words.sleeper(bedroom)}
        if @fate != :slept { <small>" {@fate.name}"</small> }
      </span>
    </button>
  </Pin>
}

fn tip(usual: Literal) -> Literal {
  if game.recalled is none { usual } else { "Stop looking back" }
}

view Door(door: Int, camera: Camera) {
  live is_open = game.sight.doors.has(door)

  link = game.house.doors.get(door) else return

  <Pin point={layout.gap_point(game.house, link)} camera={camera}>
    <button
      class="plain fitting door"
      aria-label="Door {words.door(door)} open"
      aria-pressed={@is_open}
      data-tip={tip("Open or shut this door")}
      on.click={game.play(:swing(door))}
    >
      <span>{words.door(door)}</span>
    </button>
  </Pin>
}

view Hook(hook: Int, camera: Camera) {
  live is_hung = game.tonight.ribbons.has(hook)
  live reading = game.sight.readings.get(hook) else none

  link = game.house.hooks.get(hook) else return
  runs_across = game.house.links[link].runs_east() != camera.is_turned
  point = layout.gap_point(game.house, link)

  <Pin point={point} camera={camera}>
    <button
      class="plain fitting hook"
      aria-label="Ribbon on hook {words.hook(hook)}"
      aria-pressed={@is_hung}
      data-tip={tip("Hang or take down a ribbon")}
      on.click={game.play(:ribbon(hook))}
    >
      <span>{words.hook(hook)}</span>
    </button>
    // The same doors always give the same reading, so an earlier one still shows, in pencil.
    <div aria-live="polite" aria-atomic="true">
      if @is_hung or @reading is not none {
        <p
          class="tag"
          class.pencil={not @is_hung}
          class.unread={@reading is none}
          class.beside={not runs_across}
          class.leftward={camera.to_screen(point).x > camera.screen.x / 2.0}
        >
          if @reading is some(reading) {
            <Arrow reading={reading}/>
            <span aria-hidden="true">
              if is_cramped(camera) { {reading.level.sign} } else { {reading.level.label} }
            </span>
            <span class="sr-only">"{words.hook(hook)}: {words.reading(reading)}"</span>
          } else {
            <span aria-hidden="true">
              if is_cramped(camera) { "?" } else { "Not read" }
            </span>
            <span class="sr-only">"{words.hook(hook)}: Not read"</span>
          }
        </p>
      }
    </div>
  </Pin>
}

// An arrow that points the way that the ribbon does on the screen, even if the picture is turned.
pub view Arrow(reading: Reading) {
  if reading.heading is some(heading) {
    <span class="arrow to-{heading.name}"><Icon name={icons.arrow_up}/></span>
  }
}
