// The house, the panel and the notice all fit, in each of the page's layouts.
import random
import test_tabs { BrowserTab, css }
import ./helpers {
  choose_night, expect_labels_clear, fits_across, is_scrolled_into_view, is_within, knock_on,
  notice_text, open_game, press_row, readings, resize, ribbon, row, screen_box, screens, swing,
  tight_windows,
}
import ./rules/houses { Night }
import ./words

with test_tabs

test "the largest house and its notebook fit a phone and a laptop" {
  set_time_limit(120s)
  (width, height) = each((360, 740), (740, 360), (1280, 720))
  tab = open_game("/?night=sunday&storm=2")
  resize(tab, width, height)
  for hook in ["A", "B", "C", "D", "E", "F"] { ribbon(tab, hook) }
  expect not tab.overflows_horizontally(css("html"))
  for box in tab.bounding_boxes(css(".notebook .level")) {
    expect fits_across(box, screen_box(width, height))
  }

  picture = tab.bounding_box(css("#scene"))
  for box in tab.bounding_boxes(css(".tag, .pin button")) { expect fits_across(box, picture) }

  // A click fails if another control covers its target.
  for door in 1..=8 { swing(tab, door) }
}

// layout.tests shows that a house fits its picture, so it's the picture that has to fit here.
test "each house is whole on the screen, however a phone is held" {
  set_time_limit(180s)
  tab = open_game("/")
  for night in Night.all {
    choose_night(tab, night.day)
    for (width, height) in screens {
      resize(tab, width, height)
      expect not tab.overflows_horizontally(css("html"))
      for box in tab.bounding_boxes(css("#scene, .pin button, .vane")) {
        expect is_within(box, screen_box(width, height))
      }
    }
  }
}

// Small sizes are drawn most often, since that's where room runs out.
fn draw_size(edit dice: random.Rng, least: Int) -> Int { least + dice.below(1 + dice.below(900)) }

test "in a window of any shape, each house is readable, and nothing scrolls sideways" {
  set_time_limit(240s)
  night = Night.all[each(0..7)]
  house = night.plan()
  tab = open_game("/?night={night.name}&storm=2")
  for hook in 0..house.hooks.size { ribbon(tab, words.hook(hook)) }
  knock_on(tab, List.filled_by(house.bedrooms.size, bedroom => words.sleeper(bedroom)))
  var dice = random.new(Int(night))
  for _ in 0..30 {
    (width, height) = (draw_size(edit dice, 305), draw_size(edit dice, 256))
    resize(tab, width, height)
    expect not tab.overflows_horizontally(css("html"))
    expect_labels_clear(tab)
    for bedroom in tab.bounding_boxes(css(".bedroom")) { expect bedroom.width >= 39.0 }

    // A picture that's taller than the window has to move with the page.
    before = tab.bounding_box(css("#scene"))
    if before.height > F64(height) {
      tab.scroll_by(css("html"), 0.0, if before.y < 0.0 { -50.0 } else { 50.0 })
      expect tab.bounding_box(css("#scene")).y != before.y
    }
  }
}

test "on a phone held sideways, the house stays in view from the first ribbon to the knock" {
  set_time_limit(120s)
  tab = open_game("/?night=wednesday&storm=2")
  resize(tab, 740, 360)
  picture = tab.bounding_box(css("#scene"))
  ribbon(tab, "A")
  knock_on(tab, ["Cleo", "Finn", "Kofi"])
  expect tab.is_visible("A perfect round")
  expect tab.bounding_box(css("#scene")) == picture
  for box in tab.bounding_boxes(css("main > header, aside")) { expect not box.overlaps(picture) }
}

// Presses a row, wherever the page has been scrolled to, and looks at what's then on the screen.
fn expect_whole_looking_back(tab: BrowserTab, doors: Str, width: Int, height: Int) {
  resize(tab, width, height)
  before = tab.bounding_box(css("#scene"))
  press_row(tab, doors)
  (picture, shown) = (tab.bounding_box(css("#scene")), tab.bounding_box(css(".looking-back")))
  expect picture.width == before.width and picture.height == before.height
  expect not shown.overlaps(picture) and not shown.overlaps(tab.bounding_box(row(doors)))
  expect not tab.overflows_horizontally(css("html"))
  for box in tab.bounding_boxes(css("#scene, .looking-back, .looking-back *")) {
    expect is_scrolled_into_view(box, width, height)
  }

  expect_labels_clear(tab)
}

test "on a phone, a row brings the whole house into view, and coming back leaves it there" {
  set_time_limit(120s)
  (width, height) = each((360, 740), (568, 320))
  tab = open_game("/?night=sunday&storm=77")
  ribbon(tab, "A")
  for door in [1, 8, 2] { swing(tab, door) }
  expect_whole_looking_back(tab, "1 8", width, height)
  expect notice_text(tab) == "Looking back: doors 1 and 8 shut."
  expect tab.texts(css(".tag > [aria-hidden]")) == ["¼"]
  expect readings(tab) == ["A: Faint, blowing east"]
  picture = tab.bounding_box(css("#scene"))
  tab.click("Back to now")
  expect notice_text(tab) == "" and tab.bounding_box(css("#scene")) == picture
}

test "with the longest notice, each house is whole on every screen, and no label is covered" {
  set_time_limit(240s)
  night = Night.all[each(0..7)]
  house = night.plan()
  tab = open_game("/?night={night.name}&storm=2")
  doors = List.filled_by(house.doors.size, door => door + 1)
  for door in doors { swing(tab, door) }
  for hook in 0..house.hooks.size { ribbon(tab, words.hook(hook)) }
  swing(tab, 1)
  for (width, height) in screens {
    expect_whole_looking_back(tab, doors.map(door => "{door}").join(" "), width, height)
    expect tab.count(css(".tag")) == house.hooks.size
    tab.click("Back to now")
  }
}

test "on a phone's split screen, looking back shows the whole house and the notice" {
  set_time_limit(120s)
  (width, height) = each((360, 330), (412, 380))
  tab = open_game("/?night=sunday&storm=77")
  ribbon(tab, "A")
  swing(tab, 1)
  expect_whole_looking_back(tab, "none", width, height)
  expect notice_text(tab) == "Looking back: no door shut."
  tab.click("Back to now")
  expect notice_text(tab) == ""
}

test "in a window that's too low for both, a row brings the notice into view, clear of the house" {
  set_time_limit(120s)
  tab = open_game("/?night=sunday&storm=77")
  ribbon(tab, "A")
  swing(tab, 1)
  for (width, height) in tight_windows {
    resize(tab, width, height)
    press_row(tab, "none")
    shown = tab.bounding_box(css(".looking-back"))
    expect 0.0 <= shown.y and is_scrolled_into_view(shown, width, height)
    expect not shown.overlaps(tab.bounding_box(css("#scene")))
    tab.click("Back to now")
  }
}

test "a toast keeps clear of the notice beside the picture" {
  set_time_limit(120s)
  (width, height) = each((1280, 720), (568, 320))
  tab = open_game("/?storm=12")
  ribbon(tab, "A")
  swing(tab, 1)
  press_row(tab, "none")
  resize(tab, width, height)
  expect not tab.bounding_box(css(".toast")).overlaps(tab.bounding_box(css(".looking-back")))
}
