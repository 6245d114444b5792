// What the browser keeps between visits. two_tabs.tests has the rest.
import test_tabs { css }
import ./helpers {
  basils_night, chalk, choose_night, diary_json, knock_on, open_game, readings, ribbon, swing,
  tally,
}

with test_tabs

test "a half-played night survives a reload, a visit to another night and its own button" {
  tab = open_game(basils_night)
  ribbon(tab, "A")
  swing(tab, 1)
  chalk(tab, "Cleo")
  choose_night(tab, "Friday")
  tab.reload()
  expect tab.texts(css("h2")) == ["The Crooked Wing"]
  for _ in 0..2 { choose_night(tab, "Monday") }
  expect readings(tab) == ["A: Still"] and tally(tab) == ["1", "0", "12:02"]
  expect tab.is_visible("Chalked: Cleo. You only knock once.")
}

test "the week can still be played when nothing can be saved" {
  tab = open_game(basils_night)
  tab.set_storage_full(true)
  knock_on(tab, ["Basil"])
  tab.click("Another storm")
  for door in [1, 2] { swing(tab, door) }
  for day in ["Tuesday", "Monday"] { choose_night(tab, day) }
  expect tally(tab)[2] == "12:02" and tab.name_of(css("[title=Monday] + .stars")) == "3 of 3 stars"
}

test "a broken link and a damaged diary both lead to a fresh Monday" {
  tab = open_game("/?night=friday&storm=0")
  expect tab.texts(css("h2")) == ["The Lodge"]
  swing(tab, 1)
  tab.store(:local, "diary", "[nonsense")
  tab.reload()
  expect tally(tab) == ["1", "1", "12:00"]
}

test "a diary that the first release saved still reads back as the same night" {
  moves = `[{"ribbon":1},{"swing":0},"ask_cat",{"chalk":0},{"chalk":6},"knock"]`
  tab = open_game("/")
  tab.store(:local, "diary", diary_json("tuesday", 1, moves, 3))
  tab.reload()
  expect tab.texts(css(".outcome h3, .outcome li")) == ["A perfect round", "Found: Ada and Greta"]
  expect tally(tab) == ["2", "1", "12:04"]
  expect tab.texts(css(".notebook tr:has(.level)")) == ["1 · 1 ·", "none · 3+ ·"]
}
