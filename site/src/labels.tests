// The names, numbers, letters and tags on the picture keep clear of each other, on every screen.
import test_tabs { BrowserTab, css, wait }
import ./helpers {
  chalk, expect_labels_clear, knock_on, open_game, press_row, readings, resize, ribbon, screens,
  swing, tight_windows,
}
import ./rules/helpers as rule_helpers { every_storm, windows_of }
import ./rules/houses { Night }
import ./rules/ribbon as ribbons { Level }
import ./rules/subset { Subset, ways }
import ./words

with test_tabs

fn try_labels_on_every_screen(tab: BrowserTab) {
  for (width, height) in screens.list() + tight_windows.list() {
    resize(tab, width, height)
    expect_labels_clear(tab)
  }
}

// The sleepers whose windows are shut. A knock on them all gives every sleeper a fate.
fn innocents(night: Night, storm: Int) -> List<Text> {
  windows = windows_of(night, storm)
  List
    .filled_by(night.plan().bedrooms.size, bedroom => Int(bedroom))
    .filter(bedroom => not windows.has(bedroom))
    .map(bedroom => words.sleeper(bedroom))
}

// With a reading at every hook, and then with a fate beside every name, labels are at their
// largest.
test "no label is covered or cut off, in any house on any screen" {
  set_time_limit(240s)
  night = Night.all[each(0..7)]
  house = night.plan()
  tab = open_game("/?night={night.name}&storm=2")
  for hook in 0..house.hooks.size { ribbon(tab, words.hook(hook)) }
  for sleeper in innocents(night, 2) { chalk(tab, sleeper) }
  expect tab.count(css(".tag")) == house.hooks.size
  try_labels_on_every_screen(tab)
  tab.click(css(".knock button"))
  expect tab.count(css(".name small")) == house.bedrooms.size
  try_labels_on_every_screen(tab)
}

// Enough storms and settings of the doors to show this level at every hook that can have it.
fn ways_to_show(night: Night, level: Level) -> List<(Int, Subset)> {
  house = night.plan()
  var found = List<(Int, Subset)>(), hooks = Set<Int>(), seen = Set<Subset>()
  for index, windows in every_storm(night) {
    if seen.has(windows) { continue }
    seen.add(windows)
    for bits in reverse 0..ways(house.doors.size) {
      before = hooks.size
      for hook, reading in ribbons.survey(house, windows, Subset { bits }) {
        if reading.level == level { hooks.add(hook) }
      }

      if hooks.size > before { found.push((index + 1, Subset { bits })) }
      if hooks.size == house.hooks.size { return found }
    }
  }

  found
}

test "the two wide signs cover no label, at any hook that can show them" {
  set_time_limit(1200s)
  (night, level) = (Night.all[each(0..7)], each(Level.faint, Level.gale))
  house = night.plan()
  for (storm, doors) in ways_to_show(night, level) {
    tab = open_game("/?night={night.name}&storm={storm}", browser: "{storm} {doors.bits}")

    // The doors still work after the knock, when every name has grown by its fate.
    knock_on(tab, innocents(night, storm))
    for door in 0..house.doors.size {
      if not doors.has(door) { swing(tab, door + 1) }
    }

    // A tag in pencil is narrower, so the hooks with this level get their ribbons last.
    shown = ribbons.survey(house, windows_of(night, storm), doors)
    hooks = List.filled_by(shown.size, hook => hook).sorted_by(hook => shown[hook].level == level)
    for hook in hooks { ribbon(tab, words.hook(hook)) }
    expect tab.count(css(".notebook .{level.name}")) > 0
    try_labels_on_every_screen(tab)
    tab.close()
  }
}

test "School House's tags count down from a gale to a trickle, and cover no label" {
  set_time_limit(120s)
  tab = open_game("/?night=sunday&storm=77")
  for hook in ["A", "C"] { ribbon(tab, hook) }
  for (door, signs) in [(none, "2 3+"), (some(1), "1 2"), (some(8), "¼ ¼")] {
    resize(tab, 568, 320)
    if door is some(number) { swing(tab, number) }
    expect tab.texts(css(".tag > [aria-hidden]")).join(" ") == signs
    try_labels_on_every_screen(tab)
  }
}

test "a tag that says Not read covers no label, at any of School House's hooks" {
  set_time_limit(120s)
  (noted, hooks) = each(("F", ["A", "B", "C"]), ("A", ["D", "E", "F"]))
  tab = open_game("/?night=sunday&storm=2")
  ribbon(tab, noted)
  swing(tab, 1)
  for hook in hooks { ribbon(tab, hook) }
  press_row(tab, "none")
  expect readings(tab) == hooks.map(hook => "{hook}: Not read")
  try_labels_on_every_screen(tab)
}

test "on a small picture, a hook that's pointed at doesn't cover its tag" {
  tab = open_game("/?night=sunday&storm=77")
  resize(tab, 568, 256)
  ribbon(tab, "A")
  wait(500ms)
  expect_labels_clear(tab)
}

test "on a phone, a reading doesn't hide a sleeper's name" {
  tab = open_game("/?night=thursday&storm=2")
  resize(tab, 375, 553)
  ribbon(tab, "A")
  tag = tab.bounding_box(css(".tag"))
  for name in tab.bounding_boxes(css(".name")) { expect not tag.overlaps(name) }
}
