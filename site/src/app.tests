import test_tabs { BrowserTab, css, wait }
import ./helpers { chalk, choose_night, open_game, ribbon, screens, swing }
import ./rules/helpers as rule_helpers { windows_of }
import ./rules/houses { Night }
import ./words

with test_tabs

test "the week starts at the Lodge, and any night can be chosen" {
  tab = open_game("/")
  expect tab.texts(css("h2")) == ["The Lodge"]
  choose_night(tab, "Saturday")
  expect tab.texts(css("h2")) == ["The Quadrangle"]
}

test "the largest house and its notebook fit a phone and a laptop" {
  set_time_limit(120s)
  (width, height) = each((360, 740), (740, 360), (1280, 720))
  tab = open_game("/?night=sunday&storm=2")
  tab.resize(width, height)
  wait(500ms)
  for hook in ["A", "B", "C", "D", "E", "F"] { ribbon(tab, hook) }
  expect not tab.overflows_horizontally(css("html"))
  for box in tab.bounding_boxes(css(".notebook .level")) { expect box.x + box.width <= F64(width) }

  picture = tab.bounding_box(css("#scene"))
  for box in tab.bounding_boxes(css(".tag, .pin button")) {
    expect picture.x <= box.x and box.x + box.width <= picture.x + picture.width
  }

  // A click fails if another control covers its target.
  for door in 1..=8 { swing(tab, door) }
}

// layout.tests shows that a house fits its picture, so it's the picture that has to fit here.
test "each house is whole on the screen, however a phone is held" {
  set_time_limit(180s)
  tab = open_game("/")
  for night in Night.all {
    choose_night(tab, night.day)
    for (width, height) in screens {
      tab.resize(width, height)
      wait(250ms)
      expect not tab.overflows_horizontally(css("html"))
      for box in tab.bounding_boxes(css("#scene, .pin button, .vane")) {
        expect 0.0 <= box.x and box.x + box.width <= F64(width)
        expect 0.0 <= box.y and box.y + box.height <= F64(height)
      }
    }
  }
}

fn expect_every_label_clear(tab: BrowserTab) {
  for (width, height) in screens {
    tab.resize(width, height)
    wait(250ms)
    expect not tab.overflows_horizontally(css(".week"))
    picture = tab.bounding_box(css("#scene"))
    labels = tab.bounding_boxes(css(".name, .tag, .fitting span, .vane"))
    for index, label in labels {
      expect picture.x <= label.x and label.x + label.width <= picture.x + picture.width
      expect picture.y <= label.y and label.y + label.height <= picture.y + picture.height
      for other in labels[..index] { expect not label.overlaps(other) }
    }
  }
}

// With a reading at every hook, and then with a fate beside every name, labels are at their
// largest.
test "no label is covered or cut off, in any house on any screen" {
  set_time_limit(240s)
  night = Night.all[each(0..7)]
  house = night.plan()
  tab = open_game("/?night={night.name}&storm=2")
  for hook in 0..house.hooks.size { ribbon(tab, words.hook(hook)) }
  for bedroom in 0..house.bedrooms.size {
    if not windows_of(night, 2).has(bedroom) { chalk(tab, words.sleeper(bedroom)) }
  }

  expect tab.count(css(".tag")) == house.hooks.size
  expect_every_label_clear(tab)
  tab.click(css(".knock button"))
  expect tab.count(css(".name small")) == house.bedrooms.size
  expect_every_label_clear(tab)
}

test "on a phone held sideways, the house stays in view from the first ribbon to the knock" {
  set_time_limit(120s)
  tab = open_game("/?night=wednesday&storm=2")
  tab.resize(740, 360)
  wait(500ms)
  picture = tab.bounding_box(css("#scene"))
  ribbon(tab, "A")
  for sleeper in ["Cleo", "Finn", "Kofi"] { chalk(tab, sleeper) }
  tab.click("Knock on 3 doors")
  expect tab.is_visible("A perfect round")
  expect tab.bounding_box(css("#scene")) == picture
  for box in tab.bounding_boxes(css("main > header, aside")) { expect not box.overlaps(picture) }
}

test "the rules open and close" {
  tab = open_game("/")
  tab.click("How to play")
  expect tab.is_visible("Someone has left a window open")
  tab.press("escape")
  expect not tab.is_visible("Someone has left a window open")
}

test "random clicks and reloads never break the page" {
  set_time_limit(120s)
  open_game("/?night=sunday&storm=3").run_random_steps(40)
}
