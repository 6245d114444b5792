import test_tabs { css, wait }
import ./helpers { choose_night, open_game, ribbon, swing }

with test_tabs

test "the week starts at the Lodge, and any night can be chosen" {
  tab = open_game("/")
  expect tab.texts(css("h2")) == ["The Lodge"]
  choose_night(tab, "Saturday")
  expect tab.texts(css("h2")) == ["The Quadrangle"]
}

test "the largest house and its notebook fit a phone and a laptop" {
  set_time_limit(120s)
  (width, height) = each((360, 740), (1280, 720))
  tab = open_game("/?night=sunday&storm=2")
  tab.resize(width, height)
  wait(500ms)
  for hook in ["A", "B", "C", "D", "E", "F"] { ribbon(tab, hook) }
  expect not tab.overflows_horizontally(css("html"))
  for box in tab.bounding_boxes(css(".notebook .level")) { expect box.x + box.width <= F64(width) }

  picture = tab.bounding_box(css("#scene"))
  for box in tab.bounding_boxes(css(".tag, .pin button")) {
    expect picture.x <= box.x and box.x + box.width <= picture.x + picture.width
  }

  // A click fails if another control covers its target.
  for door in 1..=8 { swing(tab, door) }
}

test "the rules open and close" {
  tab = open_game("/")
  tab.click("How to play")
  expect tab.is_visible("Someone has left a window open")
  tab.press("escape")
  expect not tab.is_visible("Someone has left a window open")
}

test "random clicks and reloads never break the page" {
  set_time_limit(120s)
  open_game("/?night=sunday&storm=3").run_random_steps(40)
}
