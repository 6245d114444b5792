import random
import test_tabs { BrowserTab, css, wait }
import ./helpers {
  chalk, choose_night, fits_across, is_scrolled_into_view, is_within, knock_on, notice_text,
  open_game, press_row, readings, resize, ribbon, row, screen_box, screens, shut_doors, swing,
  tally, tight_windows,
}
import ./rules/helpers as rule_helpers { every_storm, windows_of }
import ./rules/houses { Night }
import ./rules/ribbon as ribbons { Level }
import ./rules/subset { Subset, ways }
import ./words

with test_tabs

test "the week starts at the Lodge, and any night can be chosen" {
  tab = open_game("/")
  expect tab.texts(css("h2")) == ["The Lodge"]
  choose_night(tab, "Saturday")
  expect tab.texts(css("h2")) == ["The Quadrangle"]
}

test "the largest house and its notebook fit a phone and a laptop" {
  set_time_limit(120s)
  (width, height) = each((360, 740), (740, 360), (1280, 720))
  tab = open_game("/?night=sunday&storm=2")
  resize(tab, width, height)
  for hook in ["A", "B", "C", "D", "E", "F"] { ribbon(tab, hook) }
  expect not tab.overflows_horizontally(css("html"))
  for box in tab.bounding_boxes(css(".notebook .level")) {
    expect fits_across(box, screen_box(width, height))
  }

  picture = tab.bounding_box(css("#scene"))
  for box in tab.bounding_boxes(css(".tag, .pin button")) { expect fits_across(box, picture) }

  // A click fails if another control covers its target.
  for door in 1..=8 { swing(tab, door) }
}

// layout.tests shows that a house fits its picture, so it's the picture that has to fit here.
test "each house is whole on the screen, however a phone is held" {
  set_time_limit(180s)
  tab = open_game("/")
  for night in Night.all {
    choose_night(tab, night.day)
    for (width, height) in screens {
      resize(tab, width, height)
      expect not tab.overflows_horizontally(css("html"))
      for box in tab.bounding_boxes(css("#scene, .pin button, .vane")) {
        expect is_within(box, screen_box(width, height))
      }
    }
  }
}

fn try_labels_on_every_screen(tab: BrowserTab) {
  for (width, height) in screens.list() + tight_windows.list() {
    resize(tab, width, height)
    expect_labels_clear(tab)
  }
}

fn expect_labels_clear(tab: BrowserTab) {
  expect not tab.overflows_horizontally(css(".week"))
  picture = tab.bounding_box(css("#scene"))
  labels = tab.bounding_boxes(css(".name, .tag, .fitting span, .vane"))
  for index, label in labels {
    expect is_within(label, picture)
    for other in labels[..index] { expect not label.overlaps(other) }
  }
}

// The sleepers whose windows are shut. A knock on them all gives every sleeper a fate.
fn innocents(night: Night, storm: Int) -> List<Text> {
  windows = windows_of(night, storm)
  List
    .filled_by(night.plan().bedrooms.size, bedroom => Int(bedroom))
    .filter(bedroom => not windows.has(bedroom))
    .map(bedroom => words.sleeper(bedroom))
}

// With a reading at every hook, and then with a fate beside every name, labels are at their
// largest.
test "no label is covered or cut off, in any house on any screen" {
  set_time_limit(240s)
  night = Night.all[each(0..7)]
  house = night.plan()
  tab = open_game("/?night={night.name}&storm=2")
  for hook in 0..house.hooks.size { ribbon(tab, words.hook(hook)) }
  for sleeper in innocents(night, 2) { chalk(tab, sleeper) }
  expect tab.count(css(".tag")) == house.hooks.size
  try_labels_on_every_screen(tab)
  tab.click(css(".knock button"))
  expect tab.count(css(".name small")) == house.bedrooms.size
  try_labels_on_every_screen(tab)
}

// Small sizes are drawn most often, since that's where room runs out.
fn draw_size(edit dice: random.Rng, least: Int) -> Int { least + dice.below(1 + dice.below(900)) }

test "in a window of any shape, each house is readable, and nothing scrolls sideways" {
  set_time_limit(240s)
  night = Night.all[each(0..7)]
  house = night.plan()
  tab = open_game("/?night={night.name}&storm=2")
  for hook in 0..house.hooks.size { ribbon(tab, words.hook(hook)) }
  knock_on(tab, List.filled_by(house.bedrooms.size, bedroom => words.sleeper(bedroom)))
  var dice = random.new(Int(night))
  for _ in 0..30 {
    (width, height) = (draw_size(edit dice, 305), draw_size(edit dice, 256))
    resize(tab, width, height)
    expect not tab.overflows_horizontally(css("html"))
    expect_labels_clear(tab)
    for bedroom in tab.bounding_boxes(css(".bedroom")) { expect bedroom.width >= 39.0 }

    // A picture that's taller than the window has to move with the page.
    before = tab.bounding_box(css("#scene"))
    if before.height > F64(height) {
      tab.scroll_by(css("html"), 0.0, if before.y < 0.0 { -50.0 } else { 50.0 })
      expect tab.bounding_box(css("#scene")).y != before.y
    }
  }
}

// Enough storms and settings of the doors to show this level at every hook that can have it.
fn ways_to_show(night: Night, level: Level) -> List<(Int, Subset)> {
  house = night.plan()
  var found = List<(Int, Subset)>(), hooks = Set<Int>(), seen = Set<Subset>()
  for index, windows in every_storm(night) {
    if seen.has(windows) { continue }
    seen.add(windows)
    for bits in reverse 0..ways(house.doors.size) {
      before = hooks.size
      for hook, reading in ribbons.survey(house, windows, Subset { bits }) {
        if reading.level == level { hooks.add(hook) }
      }

      if hooks.size > before { found.push((index + 1, Subset { bits })) }
      if hooks.size == house.hooks.size { return found }
    }
  }

  found
}

test "the two wide signs cover no label, at any hook that can show them" {
  set_time_limit(300s)
  (night, level) = (Night.all[each(0..7)], each(Level.faint, Level.gale))
  house = night.plan()
  for (storm, doors) in ways_to_show(night, level) {
    tab = open_game("/?night={night.name}&storm={storm}", browser: "{storm} {doors.bits}")

    // The doors still work after the knock, when every name has grown by its fate.
    knock_on(tab, innocents(night, storm))
    for door in 0..house.doors.size {
      if not doors.has(door) { swing(tab, door + 1) }
    }

    // A tag in pencil is narrower, so the hooks with this level get their ribbons last.
    shown = ribbons.survey(house, windows_of(night, storm), doors)
    hooks = List.filled_by(shown.size, hook => hook).sorted_by(hook => shown[hook].level == level)
    for hook in hooks { ribbon(tab, words.hook(hook)) }
    expect tab.count(css(".notebook .{level.name}")) > 0
    try_labels_on_every_screen(tab)
    tab.close()
  }
}

test "School House's tags count down from a gale to a trickle, and cover no label" {
  set_time_limit(120s)
  tab = open_game("/?night=sunday&storm=77")
  for hook in ["A", "C"] { ribbon(tab, hook) }
  for (door, signs) in [(none, "2 3+"), (some(1), "1 2"), (some(8), "¼ ¼")] {
    resize(tab, 568, 320)
    if door is some(number) { swing(tab, number) }
    expect tab.texts(css(".tag > [aria-hidden]")).join(" ") == signs
    try_labels_on_every_screen(tab)
  }
}

test "on a phone held sideways, the house stays in view from the first ribbon to the knock" {
  set_time_limit(120s)
  tab = open_game("/?night=wednesday&storm=2")
  resize(tab, 740, 360)
  picture = tab.bounding_box(css("#scene"))
  ribbon(tab, "A")
  knock_on(tab, ["Cleo", "Finn", "Kofi"])
  expect tab.is_visible("A perfect round")
  expect tab.bounding_box(css("#scene")) == picture
  for box in tab.bounding_boxes(css("main > header, aside")) { expect not box.overlaps(picture) }
}

// Presses a row, wherever the page has been scrolled to, and looks at what's then on the screen.
fn expect_whole_looking_back(tab: BrowserTab, doors: Str, width: Int, height: Int) {
  resize(tab, width, height)
  before = tab.bounding_box(css("#scene"))
  press_row(tab, doors)
  (picture, shown) = (tab.bounding_box(css("#scene")), tab.bounding_box(css(".looking-back")))
  expect picture.width == before.width and picture.height == before.height
  expect not shown.overlaps(picture) and not shown.overlaps(tab.bounding_box(row(doors)))
  expect not tab.overflows_horizontally(css("html"))
  for box in tab.bounding_boxes(css("#scene, .looking-back, .looking-back *")) {
    expect is_scrolled_into_view(box, width, height)
  }

  expect_labels_clear(tab)
}

test "on a phone, a row brings the whole house into view, and coming back leaves it there" {
  set_time_limit(120s)
  (width, height) = each((360, 740), (568, 320))
  tab = open_game("/?night=sunday&storm=77")
  ribbon(tab, "A")
  for door in [1, 8, 2] { swing(tab, door) }
  expect_whole_looking_back(tab, "1 8", width, height)
  expect notice_text(tab) == "Looking back: doors 1 and 8 shut."
  expect tab.texts(css(".tag > [aria-hidden]")) == ["¼"]
  expect readings(tab) == ["A: Faint, blowing east"]
  picture = tab.bounding_box(css("#scene"))
  tab.click("Back to now")
  expect notice_text(tab) == "" and tab.bounding_box(css("#scene")) == picture
}

test "with the longest notice, each house is whole on every screen, and no label is covered" {
  set_time_limit(240s)
  night = Night.all[each(0..7)]
  house = night.plan()
  tab = open_game("/?night={night.name}&storm=2")
  doors = List.filled_by(house.doors.size, door => door + 1)
  for door in doors { swing(tab, door) }
  for hook in 0..house.hooks.size { ribbon(tab, words.hook(hook)) }
  swing(tab, 1)
  for (width, height) in screens {
    expect_whole_looking_back(tab, doors.map(door => "{door}").join(" "), width, height)
    expect tab.count(css(".tag")) == house.hooks.size
    tab.click("Back to now")
  }
}

test "a tag that says Not read covers no label, at any of School House's hooks" {
  set_time_limit(120s)
  (noted, hooks) = each(("F", ["A", "B", "C"]), ("A", ["D", "E", "F"]))
  tab = open_game("/?night=sunday&storm=2")
  ribbon(tab, noted)
  swing(tab, 1)
  for hook in hooks { ribbon(tab, hook) }
  press_row(tab, "none")
  expect readings(tab) == hooks.map(hook => "{hook}: Not read")
  try_labels_on_every_screen(tab)
}

test "on a page zoomed to 400%, a click on a label goes to its own door or bedroom" {
  set_time_limit(120s)
  tab = open_game("/?night=sunday&storm=77")

  // A page test has no scroll bar, which would take 15 pixels.
  resize(tab, each(320, 305), 256)
  for label in [css(".door span", text: "6"), css(".name", text: "Cleo")] { tab.click(label) }
  expect shut_doors(tab) == ["6"] and tally(tab)[2] == "12:01"
  expect tab.texts(css(".bedroom[aria-pressed=true]")) == ["Cleo"]
}

test "on a phone's split screen, looking back shows the whole house and the notice" {
  set_time_limit(120s)
  (width, height) = each((360, 330), (412, 380))
  tab = open_game("/?night=sunday&storm=77")
  ribbon(tab, "A")
  swing(tab, 1)
  expect_whole_looking_back(tab, "none", width, height)
  expect notice_text(tab) == "Looking back: no door shut."
  tab.click("Back to now")
  expect notice_text(tab) == ""
}

test "on a small picture, a hook that's pointed at doesn't cover its tag" {
  tab = open_game("/?night=sunday&storm=77")
  resize(tab, 568, 256)
  ribbon(tab, "A")
  wait(500ms)
  expect_labels_clear(tab)
}

test "in a window that's too low for both, a row brings the notice into view, clear of the house" {
  set_time_limit(120s)
  tab = open_game("/?night=sunday&storm=77")
  ribbon(tab, "A")
  swing(tab, 1)
  for (width, height) in tight_windows {
    resize(tab, width, height)
    press_row(tab, "none")
    shown = tab.bounding_box(css(".looking-back"))
    expect 0.0 <= shown.y and is_scrolled_into_view(shown, width, height)
    expect not shown.overlaps(tab.bounding_box(css("#scene")))
    tab.click("Back to now")
  }
}

test "a toast keeps clear of the notice beside the picture" {
  set_time_limit(120s)
  (width, height) = each((1280, 720), (568, 320))
  tab = open_game("/?storm=12")
  ribbon(tab, "A")
  swing(tab, 1)
  press_row(tab, "none")
  resize(tab, width, height)
  expect not tab.bounding_box(css(".toast")).overlaps(tab.bounding_box(css(".looking-back")))
}

test "the rules open and close" {
  tab = open_game("/")
  tab.click("How to play")
  expect tab.is_visible("Someone has left a window open")
  for topic in ["What if?", "Looking back", "After the knock"] {
    expect tab.has_text(css(".help"), topic)
  }

  tab.press("escape")
  expect not tab.is_visible("Someone has left a window open")
}

test "random clicks and reloads never break the page" {
  set_time_limit(120s)
  open_game("/?night=sunday&storm=3").run_random_steps(40)
}
