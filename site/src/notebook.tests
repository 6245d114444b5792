import test_tabs { css, wait }
import ./helpers { choose_night, open_game, readings, ribbon, swing }
import ./rules/helpers as rule_helpers { windows_of }
import ./rules/houses { Night }
import ./rules/ribbon as ribbons

with test_tabs

// Ada's windy window is between hook A and door 2, and Greta's sheltered one is between hook B and
// door 3. Doors 1 and 4 are the porches'.
test "the notebook has a row for each setting of the doors, and starts empty each night" {
  tab = open_game("/?night=tuesday&storm=1")
  ribbon(tab, "A")
  ribbon(tab, "B")
  for door in [1, 4, 2, 2] { swing(tab, door) }
  expect tab.texts(css(".notebook tr:has(.level)"))
    == ["1 2 4 0 0 ·", "1 4 0 1 ·", "1 0 1 ·", "none 3+ 3+ ·"]
  expect tab.texts(css(".current")) == ["1 4"]
  expect tab.name_of(css("tr:has(.current) .steady")) == "Steady, blowing east"
  expect tab.count(css(".notebook .to-east")) == 4

  choose_night(tab, "Monday")
  expect tab.count(css(".notebook tr")) == 0
}

// School House has the most hooks, and its corridors run both ways.
test "each tag and each entry in the notebook says what the air does at its own hook" {
  set_time_limit(120s)
  tab = open_game("/?night=sunday&storm=6")
  (house, windows) = (Night.sunday.plan(), windows_of(:sunday, 6))
  var doors = round.every_door(house), headings = Set<Text>()
  for door in [1, 2] {
    swing(tab, door)
    doors = doors.toggled(door - 1)
    for hook, reading in ribbons.survey(house, windows, doors) {
      letter = "ABCDEF"[hook..hook + 1]
      ribbon(tab, letter)
      expect readings(tab).has("{letter}: {words.reading(reading)}")
      entry = "tr:has(.current) > :nth-child({hook + 2}) .level"
      expect tab.name_of(css(entry)) == words.reading(reading)
      expect tab.texts(css(entry)) == [reading.level.sign]
      heading = reading.heading else continue
      expect tab.count(css("{entry} .to-{heading.name}")) == 1
      headings.add(heading.name)
    }
  }

  expect headings.size == 4
}

test "the key counts in windows" {
  tab = open_game("/")
  expect tab.texts(css(".key .level")) == ["0", "¼", "1", "2", "3+"]
  expect tab.texts(css(".key dt")) == ["0 Still", "¼ Faint", "1 Steady", "2 Strong", "3+ Gale"]
}

test "a notebook that's full of gales fits the narrowest upright phone" {
  set_time_limit(120s)
  tab = open_game("/?night=sunday&storm=25")
  for door in [3, 4] {
    swing(tab, door)
    for hook in ["A", "B", "C", "D", "E", "F"] { ribbon(tab, hook) }
    swing(tab, door)
  }

  for column in 2..=7 { expect tab.count(css("tr > :nth-child({column}) .gale")) > 0 }
  tab.resize(320, 450)
  wait(250ms)
  page = tab.bounding_box(css(".notebook"))
  for box in tab.bounding_boxes(css(".notebook .level")) {
    expect box.x + box.width <= page.x + page.width
  }
}
