import test_tabs { css }
import ./helpers { choose_night, knock_on, open_game, readings, ribbon, swing, tally }

with test_tabs

test "the night in README.md goes as it says" {
  tab = open_game("/?night=monday&storm=2")
  expect tab.texts(css("h2")) == ["The Lodge"] and tally(tab) == ["1", "1", "12:00"]
  expect tab.is_visible("Matron at 12:05")
  ribbon(tab, "A")
  expect readings(tab) == ["A: Steady, blowing west"]
  ribbon(tab, "B")
  expect readings(tab) == ["B: Still"]
  swing(tab, 1)
  ribbon(tab, "A")
  expect readings(tab) == ["A: Still"]
  knock_on(tab, ["Basil"])
  expect tally(tab)[2] == "12:04" and tab.name_of(css(".outcome .stars")) == "3 of 3 stars"
  expect tab.is_visible("A perfect round") and tab.is_visible("Your notes had settled it.")
}

test "the week starts at the Lodge, and any night can be chosen" {
  tab = open_game("/")
  expect tab.texts(css("h2")) == ["The Lodge"]
  choose_night(tab, "Saturday")
  expect tab.texts(css("h2")) == ["The Quadrangle"]
}

test "the rules open and close" {
  tab = open_game("/")
  tab.click("How to play")
  expect tab.is_visible("Someone has left a window open")
  for topic in ["What if?", "Looking back", "After the knock"] {
    expect tab.has_text(css(".help"), topic)
  }

  tab.press("escape")
  expect not tab.is_visible("Someone has left a window open")
}

test "random clicks and reloads never break the page" {
  set_time_limit(120s)
  open_game("/?night=sunday&storm=3").run_random_steps(40)
}
