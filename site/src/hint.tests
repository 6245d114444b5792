import test_tabs { css, wait }
import ./helpers { basils_night, color_near, open_game, ribbon, swing, tally }

with test_tabs

const ask = "Ask the cat (2 minutes)"

test "the cat leads the way to the open window, at two minutes a time" {
  tab = open_game(basils_night)
  tab.click(ask)
  expect tab.texts(css(".hint")) == ["Marmalade would hang a ribbon on hook B."]
  wait(500ms)
  expect color_near(tab, "Ribbon on hook B", 10.0, 0.0).a > 100
  expect color_near(tab, "Door 2 open", 10.0, 0.0).a < 100
  ribbon(tab, "B")
  tab.click(ask)
  expect tab.texts(css(".hint")) == ["Marmalade would shut door 1 and hang a ribbon on hook A."]
  ribbon(tab, "A")
  expect tab.texts(css(".hint")) == ["Marmalade would shut door 1 and watch the ribbon on hook A."]
  swing(tab, 1)
  tab.click(ask)
  expect tab.texts(css(".hint")) == ["Your notes already settle it. Marmalade is glaring at Basil."]
  expect tally(tab)[2] == "12:09"
}
