// Some presses put another control under the finger, and the second half of a double tap mustn't
// press that. There are three guards, and each has its own presses:
//
// 1. `drop_second_taps` guards a press in a dialog, in a toast, or inside an element that has
//    `data-starts-night`. It counts its half second from when the result is on the screen, since a
//    slow phone takes longer than that to work out a house.
// 2. `is_second_click` guards Knock. A phone may scroll the outcome's buttons to where Knock was,
//    so they ask it, or a double knock would skip the snow.
// 3. Stet itself guards a notebook row and "Back to now", for half a second from the first press.
//    That's lost if a control that may come under the finger is given `data-allow-double-press`.
//
// Doors, hooks, bedrooms and the week's days stay under the finger, so they need no guard.
import browser
import ./picture/vector { Vector }

const vanishing_controls = "dialog, .toast, [data-starts-night]"
const reach_in_pixels = 40.0

// Where such a press was, for as long as another there would make it a double tap.
var first_tap: Vector? = none

// A busy page can hear a finger come down before the first tap's click, or long before its own. So
// a press is judged at both ends.
var began_as_second_tap = false

pub fn drop_second_taps() {
  window.on_pointerdown(press => @began_as_second_tap = is_near_first_tap(press), capture: true)
  window.on_click(click => hear(click), capture: true)
}

fn is_near_first_tap(press: browser.PointerEvent) -> Bool {
  first = @first_tap else return false
  (Vector(press.client_x, press.client_y) - first).length() <= reach_in_pixels
}

fn hear(click: browser.PointerEvent) {
  // A key's click is no tap.
  if click.detail == 0 { return }
  if @began_as_second_tap or is_near_first_tap(click) {
    @began_as_second_tap = false
    click.prevent_default()
    click.stop_propagation()
  } else if click.target_element?.closest(vanishing_controls) is not none {
    watch_for_second_tap(Vector(click.client_x, click.client_y))
  }
}

action watch_for_second_tap(place: Vector) {
  restart if running

  @first_tap = place

  // The next frame draws what the tap did, so that's on the screen by the one after.
  for _ in 0..2 { _ = await Window.next_frame() }
  await sleep(500ms)
  @first_tap = none
}

// The browser counts a double click's clicks, even if they land on different controls.
pub fn is_second_click(click: PointerEvent) -> Bool { click.click_count > 1 }
