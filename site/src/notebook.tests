import test_tabs { css }
import ./helpers { choose_night, open_game, ribbon, swing }

with test_tabs

// Ada's windy window is between hook A and door 2, and Greta's sheltered one is between hook B and
// door 3. Doors 1 and 4 are the porches'.
test "the notebook has a row for each setting of the doors, and starts empty each night" {
  tab = open_game("/?night=tuesday&storm=1")
  ribbon(tab, "A")
  ribbon(tab, "B")
  for door in [1, 4, 2, 2] { swing(tab, door) }
  expect tab.texts(css(".notebook tr:has(.level)"))
    == ["1 2 4 0 0 ·", "1 4 0 2 ·", "1 0 2 ·", "none 4 4 ·"]
  expect tab.texts(css(".current")) == ["1 4"]
  expect tab.name_of(css("tr:has(.current) .steady")) == "Steady, blowing east"
  expect tab.count(css(".notebook .to-east")) == 4

  choose_night(tab, "Monday")
  expect tab.count(css(".notebook tr")) == 0
}
