import test_tabs { css }
import ./helpers { basils_night, knock_on, open_game }

with test_tabs

test "another storm opens another window, and a worse result doesn't cost the night's stars" {
  tab = open_game(basils_night)
  knock_on(tab, ["Basil"])
  tab.click("Another storm")
  knock_on(tab, ["Basil"])
  tab.reload()
  expect tab.is_visible("Still snowing indoors")
  expect tab.name_of(css("[title=Monday] + .stars")) == "3 of 3 stars"
  expect tab.name_of(css("[title=Tuesday] + .stars")) == "0 of 3 stars"
}
