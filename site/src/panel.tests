import test_tabs { css }
import ./helpers { basils_night, chalk, open_game, resize, swing, tally }

with test_tabs

test "on a phone, the introduction is above the clock until the first move, and then below the cat" {
  tab = open_game(basils_night)
  resize(tab, 360, 740)
  introduction = tab.bounding_box(css(".introduction"))
  expect introduction.y + introduction.height <= tab.bounding_box(css(".tally")).y
  chalk(tab, "Ada")
  cat = tab.bounding_box("Ask the cat (2 minutes)")
  expect tab.bounding_box(css(".introduction")).y >= cat.y + cat.height
}

// test/colors.mjs looks at the color itself.
test "the clock is marked as late only once Matron's round has passed" {
  tab = open_game(basils_night)
  for _ in 0..5 { swing(tab, 2) }
  expect tally(tab)[2] == "12:05" and tab.count(css(".late")) == 0
  swing(tab, 2)
  expect tab.texts(css(".late dd")) == ["12:06"]
}
