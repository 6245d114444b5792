import test_tabs { css }
import ./helpers { choose_night, open_game }

with test_tabs

test "the week starts at the Lodge, and any night can be chosen" {
  tab = open_game("/")
  expect tab.texts(css("h2")) == ["The Lodge"]
  choose_night(tab, "Saturday")
  expect tab.texts(css("h2")) == ["The Quadrangle"]
}

test "the rules open and close" {
  tab = open_game("/")
  tab.click("How to play")
  expect tab.is_visible("Someone has left a window open")
  for topic in ["What if?", "Looking back", "After the knock"] {
    expect tab.has_text(css(".help"), topic)
  }

  tab.press("escape")
  expect not tab.is_visible("Someone has left a window open")
}

test "random clicks and reloads never break the page" {
  set_time_limit(120s)
  open_game("/?night=sunday&storm=3").run_random_steps(40)
}
