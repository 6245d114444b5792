import test_tabs { css, wait }
import ./helpers { basils_night, color_near, knock_on, open_game, ribbon, swing, tally }

with test_tabs

const ask = "Ask the cat (2 minutes)"

test "the cat leads the way to the open window, at two minutes a time" {
  tab = open_game(basils_night)
  tab.click(ask)
  expect tab.texts(css(".hint")) == ["Marmalade would hang a ribbon on hook B."]
  wait(500ms)
  expect color_near(tab, "Ribbon on hook B", 10.0, 0.0).a > 100
  expect color_near(tab, "Door 2 open", 10.0, 0.0).a < 100
  ribbon(tab, "B")
  tab.click(ask)
  expect tab.texts(css(".hint")) == ["Marmalade would shut door 1 and hang a ribbon on hook A."]
  ribbon(tab, "A")
  expect tab.texts(css(".hint")) == ["Marmalade would shut door 1 and watch the ribbon on hook A."]
  swing(tab, 1)
  tab.click(ask)
  expect tab.texts(css(".hint")) == ["Your notes already settle it. Marmalade is glaring at Basil."]
  expect tally(tab)[2] == "12:09"
}

// Storm 1 opens Ada's window.
test "the cat drops her test once the notes leave one sleeper, in time for three stars" {
  tab = open_game("/?night=monday&storm=1")
  tab.click(ask)
  ribbon(tab, "A")
  expect tab.texts(css(".hint")) == ["Marmalade would hang a ribbon on hook B."]
  swing(tab, 1)
  expect tab.texts(css(".hint")) == [ask] and tally(tab)[2] == "12:04"
  knock_on(tab, ["Ada"])
  expect tab.is_visible("A perfect round")
}

test "she drops a test that can't tell Basil from Ada, and has another if she's asked again" {
  tab = open_game(basils_night)
  tab.click(ask)
  ribbon(tab, "A")
  swing(tab, 2)
  ribbon(tab, "B")
  expect tab.texts(css(".hint")) == [ask] and tally(tab)[2] == "12:05"
  tab.reload()
  expect tab.texts(css(".hint")) == [ask] and tally(tab)[2] == "12:05"
  tab.click(ask)
  expect tab.texts(css(".hint")) == ["Marmalade would shut door 1 and hang a ribbon on hook A."]
  expect tally(tab)[2] == "12:07"
}

test "she keeps a test that still tells Basil from Cleo" {
  tab = open_game(basils_night)
  tab.click(ask)
  ribbon(tab, "A")
  for door in [2, 1] { swing(tab, door) }
  expect tab.texts(css(".hint"))
    == ["Marmalade would open door 1, open door 2 and hang a ribbon on hook B."]
  expect tally(tab)[2] == "12:05"
}
