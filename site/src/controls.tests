import test_tabs { BoundingBox, BrowserTab, TestColor, css, wait }
import ./helpers {
  basils_night, choose_night, color_near, open_game, press_row, readings, resize, ribbon, screens,
  shut_doors, swing, tally, tight_windows, with_door_1_shut,
}
import ./picture/layout { Camera }
import ./picture/vector { Vector }
import ./rules/houses { Night }

with test_tabs

test "shutting a door stops the draft, and opening it brings the same draft back" {
  tab = open_game(basils_night)
  expect tally(tab) == ["1", "1", "12:00"]
  ribbon(tab, "A")
  expect readings(tab) == ["A: Steady, blowing west"]
  swing(tab, 1)
  expect readings(tab) == ["A: Still"]
  swing(tab, 1)
  expect readings(tab) == ["A: Steady, blowing west"]
  expect tally(tab) == ["1", "0", "12:03"]
}

test "the only ribbon moves, and its old reading stays in pencil while the doors do" {
  tab = open_game(basils_night)
  ribbon(tab, "A")
  ribbon(tab, "B")
  expect readings(tab) == ["B: Still"]
  expect tab.texts(css(".pencil .sr-only")) == ["A: Steady, blowing west"]
  swing(tab, 2)
  expect tab.count(css(".pencil")) == 0
}

// The paint along a line across the corridor, this far to the right of hook A.
fn colors_across(tab: BrowserTab, right: F64) -> List<TestColor> {
  List.filled_by(15, step => color_near(tab, "Ribbon on hook A", right, F64(step) * 4.0 - 28.0))
}

fn has_ribbon_at(tab: BrowserTab, right: F64) -> Bool {
  colors_across(tab, right).any(color => color.a > 200 and color.r > 200 and color.g < 110)
}

test "the canvas streams a ribbon downwind, and closes a door across the corridor" {
  tab = open_game(basils_night)
  ribbon(tab, "A")
  wait(1s)
  expect has_ribbon_at(tab, -45.0) and not has_ribbon_at(tab, 45.0)
  expect color_near(tab, "Door 1 open", 0.0, 20.0).r < 50
  swing(tab, 1)
  wait(1s)
  expect not has_ribbon_at(tab, -45.0)
  expect color_near(tab, "Door 1 open", 0.0, 20.0).r > 200
}

test "the canvas shows the doors that are looked back at, and the ribbon follows them" {
  set_time_limit(120s)
  tab = with_door_1_shut()
  tab.set_reduced_motion(each(false, true))
  for is_looking_back in [true, false] {
    press_row(tab, "none")
    wait(1s)
    expect has_ribbon_at(tab, -45.0) == is_looking_back
    expect (color_near(tab, "Door 1 open", 0.0, 20.0).r > 200) == not is_looking_back
  }
}

test "a ribbon with no reading neither streams nor looks like a still one" {
  tab = open_game(basils_night)
  ribbon(tab, "B")
  swing(tab, 1)
  ribbon(tab, "A")
  wait(1s)
  expect has_ribbon_at(tab, 0.0)
  press_row(tab, "none")
  wait(1s)
  expect not has_ribbon_at(tab, 0.0) and not has_ribbon_at(tab, -45.0)
}

test "a door can be worked from the keyboard" {
  tab = open_game(basils_night)
  tab.press_in("Door 2 open", "enter")
  expect tab.attribute("Door 2 open", "aria-pressed") == "false"
}

test "with reduced motion, each move gives a picture that holds still" {
  tab = open_game(basils_night)
  tab.set_reduced_motion(true)
  ribbon(tab, "A")
  wait(1s)
  expect has_ribbon_at(tab, -45.0)
  before = colors_across(tab, -45.0)
  wait(1s)
  expect colors_across(tab, -45.0) == before
}

test "the windy side is labeled as the night's wind blows" {
  tab = open_game(basils_night)
  expect tab.texts(css(".vane"))
    == ["north · windy side · air comes in", "south · sheltered side · air goes out"]
  choose_night(tab, "Wednesday")
  expect tab.texts(css(".vane.windy")) == ["south · windy side · air comes in"]
}

test "each button is centered on its own room, door or hook" {
  tab = open_game("/?night=sunday&storm=2")
  house = Night.sunday.plan()
  points = house.bedrooms.map(room => layout.room_area(house, room).center)
    + (house.doors + house.hooks).map(link => layout.gap_point(house, link))
  for (width, height) in [(568, 320), (360, 740)] {
    resize(tab, width, height)
    picture = tab.bounding_box(css("#scene"))
    camera = Camera(house, Vector(picture.width, picture.height))
    for index, box in tab.bounding_boxes(css(".pin button")) {
      middle = Vector(box.x + box.width / 2.0 - picture.x, box.y + box.height / 2.0 - picture.y)
      expect (middle - camera.to_screen(points[index])).length() < 1.0
    }
  }
}

test "on a small phone, a press on the edge of a door's number swings that door" {
  tab = open_game("/?night=sunday&storm=2")
  resize(tab, 568, 320)
  number = css(".door span", text: "6")
  box = tab.bounding_box(number)
  tab.point_at(number, box.width - 2.0, box.height - 4.0)
  tab.pointer_down()
  tab.pointer_up()
  expect tab.texts(css(".door[aria-pressed=false]")) == ["6"]
}

// The point of a label, short of its rounded corners, that's nearest to the middle of a button.
fn nearest_point(label: BoundingBox, button: BoundingBox) -> (F64, F64) {
  (across, down) =
    (button.x + button.width / 2.0 - label.x, button.y + button.height / 2.0 - label.y)
  (
    across.clamp(0.2 * label.width, 0.8 * label.width),
    down.clamp(0.2 * label.height, 0.8 * label.height),
  )
}

test "a press on any number, letter or name goes to its own door, hook or bedroom" {
  set_time_limit(240s)
  night = Night.all[each(0..7)]
  tab = open_game("/?night={night.name}&storm=2")
  labels = tab.texts(css(".pin button > span"))
  for (width, height) in screens.list() + tight_windows.list() {
    resize(tab, width, height)
    buttons = tab.bounding_boxes(css(".pin button"))
    expect buttons.size == labels.size

    // `point_at` fails if a press there would go to anything else. It's slow, so this only tries
    // where another button reaches.
    for own, label in tab.bounding_boxes(css(".pin button > span")) {
      for other, button in buttons {
        if other == own or not button.overlaps(label) { continue }
        (x, y) = nearest_point(label, button)
        tab.point_at(css(".pin button > span", text: labels[own]), x, y)
      }
    }
  }
}

test "a tag names its level where there's room, and otherwise gives the notebook's sign" {
  tab = open_game(basils_night)
  ribbon(tab, "A")
  expect tab.texts(css(".tag > [aria-hidden]")) == ["Steady"]
  resize(tab, 568, 320)
  expect tab.texts(css(".tag > [aria-hidden]")) == ["1"] and tab.count(css(".tag .to-west")) == 1
  expect readings(tab) == ["A: Steady, blowing west"]
}

test "on a phone, tags and notes count the windows, and so does a tag in pencil" {
  set_time_limit(120s)
  tab = open_game("/?night=wednesday&storm=5")
  resize(tab, 360, 740)
  swing(tab, 5)
  for hook in ["A", "B"] { ribbon(tab, hook) }
  expect readings(tab) == ["A: Strong, blowing east", "B: Steady, blowing west"]
  expect tab.texts(css(".tag > .arrow + [aria-hidden]")) == ["2", "1"]
  expect tab.texts(css(".notebook .level:has(.arrow)")) == ["2", "1"]
  ribbon(tab, "A")
  expect tab.texts(css(".pencil > .arrow + [aria-hidden]")) == ["2"]
}

test "on a page zoomed to 400%, a click on a label goes to its own door or bedroom" {
  set_time_limit(120s)
  tab = open_game("/?night=sunday&storm=77")

  // A page test has no scroll bar, which would take 15 pixels.
  resize(tab, each(320, 305), 256)
  for label in [css(".door span", text: "6"), css(".name", text: "Cleo")] { tab.click(label) }
  expect shut_doors(tab) == ["6"] and tally(tab)[2] == "12:01"
  expect tab.texts(css(".bedroom[aria-pressed=true]")) == ["Cleo"]
}

fn tip_of(tab: BrowserTab, target: Str) -> Text {
  tab.hover(target)
  wait(1.5s)
  tab.texts(css("[role=tooltip]")).join(" | ")
}

test "a door's tip and a hook's say what a press would do, now and while looking back" {
  tab = with_door_1_shut()
  targets = ["Door 2 open", "Ribbon on hook B"]
  expect targets.map(target => tip_of(tab, target))
    == ["Open or shut this door", "Hang or take down a ribbon"]
  press_row(tab, "none")
  for target in targets { expect tip_of(tab, target) == "Stop looking back" }
}
