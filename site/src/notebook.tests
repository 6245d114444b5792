import test_tabs { BrowserTab, css }
import ./helpers {
  chalk, choose_night, fits_across, flip_what_if, notice_text, open_game, press_row, readings,
  resize, ribbon, shut_doors, swing, tally,
}
import ./rules/helpers as rule_helpers { windows_of }
import ./rules/houses { Night }
import ./rules/ribbon as ribbons

with test_tabs

// Ada's windy window is between hook A and door 2, and Greta's sheltered one is between hook B and
// door 3. Doors 1 and 4 are the porches'.
test "the notebook has a row for each setting of the doors, and starts empty each night" {
  tab = open_game("/?night=tuesday&storm=1")
  ribbon(tab, "A")
  ribbon(tab, "B")
  for door in [1, 4, 2, 2] { swing(tab, door) }
  expect tab.texts(css(".notebook tr:has(.level)"))
    == ["1 2 4 0 0 ·", "1 4 0 1 ·", "1 0 1 ·", "none 3+ 3+ ·"]
  expect tab.texts(css(".current")) == ["1 4"]
  expect tab.name_of(css("tr:has(.current) .steady")) == "Steady, blowing east"
  expect tab.count(css(".notebook .to-east")) == 4

  choose_night(tab, "Monday")
  expect tab.count(css(".notebook tr")) == 0
}

// School House has the most hooks, and its corridors run both ways.
test "each tag and each entry in the notebook says what the air does at its own hook" {
  set_time_limit(120s)
  tab = open_game("/?night=sunday&storm=6")
  (house, windows) = (Night.sunday.plan(), windows_of(:sunday, 6))
  var doors = round.every_door(house), headings = Set<Text>()
  for door in [1, 2] {
    swing(tab, door)
    doors = doors.toggled(door - 1)
    for hook, reading in ribbons.survey(house, windows, doors) {
      letter = "ABCDEF"[hook..hook + 1]
      ribbon(tab, letter)
      expect readings(tab).has("{letter}: {words.reading(reading)}")
      entry = "tr:has(.current) > :nth-child({hook + 2}) .level"
      expect tab.name_of(css(entry)) == words.reading(reading)
      expect tab.texts(css(entry)) == [reading.level.sign]
      heading = reading.heading else continue
      expect tab.count(css("{entry} .to-{heading.name}")) == 1
      headings.add(heading.name)
    }
  }

  expect headings.size == 4
}

test "the key counts in windows" {
  tab = open_game("/")
  expect tab.texts(css(".key .level")) == ["0", "¼", "1", "2", "3+"]
  expect tab.texts(css(".key dt")) == ["0 Still", "¼ Faint", "1 Steady", "2 Strong", "3+ Gale"]
}

test "a notebook that's full of gales fits the narrowest upright phone" {
  set_time_limit(120s)
  tab = open_game("/?night=sunday&storm=25")
  for door in [3, 4] {
    swing(tab, door)
    for hook in ["A", "B", "C", "D", "E", "F"] { ribbon(tab, hook) }
    swing(tab, door)
  }

  for column in 2..=7 { expect tab.count(css("tr > :nth-child({column}) .gale")) > 0 }
  resize(tab, 320, 450)
  page = tab.bounding_box(css(".notebook"))
  for _ in 0..2 {
    for box in tab.bounding_boxes(css(".notebook .level")) { expect fits_across(box, page) }

    flip_what_if(tab)
  }
}

// What a screen reader hears of the What if row, from hook A on.
fn what_if_row(tab: BrowserTab) -> List<Text> {
  List.filled_by(tab.count(css(".imagined")), hook => {
    tab.name_of(css("tr:has(.what-if-label) > :nth-child({hook + 2}) .imagined"))
  })
}

test "the What if row follows the chalk and the doors, and only a note that clashes is marked" {
  set_time_limit(120s)
  tab = open_game("/?night=monday&storm=1")
  flip_what_if(tab)
  expect tab.texts(css(".notebook tr:has(.level)")) == ["What if 0 0"]
  ribbon(tab, "A")
  swing(tab, 1)
  chalk(tab, "Basil")
  expect what_if_row(tab) == ["Still", "Still"] and readings(tab) == ["A: Steady, blowing west"]
  expect tab.count(css(".clash")) == 1
  expect tab.name_of(css("tr:has(.current) .clash"))
    == "Steady, blowing west, clashes with your chalk"
  swing(tab, 1)
  expect what_if_row(tab) == ["Steady, blowing west", "Still"] and tab.count(css(".clash")) == 1
  swing(tab, 1)
  for sleeper in ["Basil", "Ada"] { chalk(tab, sleeper) }
  expect what_if_row(tab) == ["Steady, blowing west", "Still"] and tab.count(css(".clash")) == 0
  expect tab.texts(css(".notebook tr:has(.level)")) == ["What if 1 0", "1 1 ·", "none 1 ·"]
}

test "the row and the marks go when the switch is turned off, and at the knock" {
  set_time_limit(120s)
  last_press = each("What if?", "Knock on 2 doors")
  tab = open_game("/?night=sunday&storm=77")
  flip_what_if(tab)
  for hook in ["A", "C"] { ribbon(tab, hook) }
  for door in [1, 8] { swing(tab, door) }
  for sleeper in ["Ada", "Cleo"] { chalk(tab, sleeper) }
  expect tab.count(css(".clash")) == 4
  expect tab.texts(css("tr:has(.clash) > :first-child")) == ["1 8", "1"]
  tab.click(last_press)
  expect tab.count(css(".clash, .imagined, .what-if-label, [aria-label*=clashes]")) == 0
}

test "the What if row has every hook, whether or not a ribbon has hung there" {
  set_time_limit(120s)
  tab = open_game("/?night=sunday&storm=77")
  flip_what_if(tab)
  for door in [1, 8] { swing(tab, door) }
  for sleeper in ["Cleo", "Dev", "Finn", "Lena"] { chalk(tab, sleeper) }
  expect what_if_row(tab) == [
    "Faint, blowing east", "Faint, blowing west", "Faint, blowing north", "Steady, blowing north",
    "Faint, blowing west", "Faint, blowing west",
  ]
}

test "the What if row follows the doors that are looked back at, and the line and the marks don't" {
  set_time_limit(120s)
  tab = open_game("/?night=sunday&storm=77")
  flip_what_if(tab)
  for hook in ["A", "C"] { ribbon(tab, hook) }
  for door in [1, 8] { swing(tab, door) }
  for sleeper in ["Ada", "Cleo"] { chalk(tab, sleeper) }
  expect what_if_row(tab) == ["Still"; 6]
  line = tab.texts(css(".what-if p")).join("")
  press_row(tab, "1")
  expect notice_text(tab) == "Looking back: door 1 shut." and shut_doors(tab) == ["1"]
  expect readings(tab) == ["A: Steady, blowing east", "C: Strong, blowing north"]
  expect what_if_row(tab) == [
    "Faint, blowing west", "Faint, blowing west", "Steady, blowing north", "Faint, blowing north",
    "Steady, blowing west", "Faint, blowing east",
  ]
  expect tab.texts(css(".what-if p")) == [line]
    and line.starts_with("Your chalk fits 2 of 6 notes.")
  expect tab.count(css(".clash")) == 4

  for sleeper in ["Ada", "Dev", "Finn", "Lena"] { chalk(tab, sleeper) }
  expect notice_text(tab) == "Looking back: door 1 shut."
  expect tab.texts(css(".what-if p")) == ["Your chalk fits 6 of 6 notes."]
  expect what_if_row(tab) == [
    "Steady, blowing east", "Faint, blowing east", "Strong, blowing north", "Steady, blowing north",
    "Steady, blowing west", "Steady, blowing east",
  ]

  tab.reload()
  expect notice_text(tab) == "" and shut_doors(tab) == ["1", "8"] and tally(tab)[2] == "12:04"
  expect tab.is_visible("Chalked: Cleo, Dev, Finn and Lena. You only knock once.")
}

test "the What if row pushes no note out of a full notebook" {
  set_time_limit(120s)
  tab = open_game("/?night=monday&storm=1")
  ribbon(tab, "A")
  for door in [1, 2, 1, 3, 1, 2, 1] { swing(tab, door) }
  flip_what_if(tab)
  expect tab.count(css(".notebook tr:has(.level)")) == 1 + 8
}
