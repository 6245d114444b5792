import test_tabs { BrowserTab, css, wait }
import ./helpers {
  basils_night, chalk, choose_night, color_near, diary_json, flip_what_if, is_scrolled_into_view,
  knock_on, notice_text, open_game, press_row, readings, resize, ribbon, screens, shut_doors, swing,
  tally, with_door_1_shut,
}

with test_tabs

fn outcome_lines(tab: BrowserTab) -> List<Text> {
  [tab.name_of(css(".outcome .stars"))].list() + tab.texts(css(".outcome h3, .outcome li"))
}

test "the right door, in time, is a perfect round" {
  tab = open_game(basils_night)
  knock_on(tab, ["Basil"])
  expect outcome_lines(tab) == ["3 of 3 stars", "A perfect round", "Found: Basil"]
  tab.click("On to Tuesday")
  expect tab.texts(css("h2")) == ["Junior House"] and tally(tab) == ["2", "2", "12:00"]
}

test "a wrong door wakes one sleeper and leaves another in the snow" {
  tab = open_game("/?night=tuesday&storm=1")
  knock_on(tab, ["Ada", "Hugo"])
  expect outcome_lines(tab) == [
    "0 of 3 stars",
    "Still snowing indoors",
    "Found: Ada",
    "Left in the snow: Greta",
    "Woken for nothing: Hugo",
  ]
  expect tab.texts(css(".bedroom:has(small)")) == ["Ada found", "Greta missed", "Hugo woken"]
}

test "knocking on every door earns only one star" {
  tab = open_game(basils_night)
  knock_on(tab, ["Ada", "Basil", "Cleo", "Dev"])
  expect outcome_lines(tab)
    == ["1 of 3 stars", "Found, at a price", "Found: Basil", "Woken for nothing: Ada, Cleo and Dev"]
}

test "dawdling until after Matron's round costs a star" {
  tab = open_game(basils_night)
  for _ in 0..6 { swing(tab, 2) }
  knock_on(tab, ["Basil"])
  expect outcome_lines(tab) == ["2 of 3 stars", "Right, but Matron saw the snow", "Found: Basil"]
  expect tab.texts(css(".outcome .primary")) == ["On to Tuesday"]
}

test "with fewer than two stars, the button that stands out is Another storm" {
  tab = open_game(basils_night)
  knock_on(tab, ["Ada", "Basil"])
  expect outcome_lines(tab)[0] == "1 of 3 stars"
  expect tab.texts(css(".outcome .primary")) == ["Another storm"]
}

test "Sunday has no night to go on to" {
  tab = open_game("/?night=sunday&storm=77")
  knock_on(tab, ["Cleo", "Dev", "Finn", "Lena"])
  expect tab.is_visible("A perfect round")
    and tab.texts(css(".outcome button")) == ["Another storm"]
}

test "chalk rubs off, and with none there's nothing to knock on" {
  tab = open_game(basils_night)
  chalk(tab, "Cleo")
  expect tab.is_visible("Chalked: Cleo. You only knock once.") and tab.count(css(".cross")) == 1
  chalk(tab, "Cleo")
  expect tab.is_disabled("Knock") and tab.count(css(".cross")) == 0
}

test "after the knock, even a double one, the result and the clock stand" {
  tab = open_game(basils_night)
  chalk(tab, "Basil")
  tab.double_click("Knock on 1 door")
  swing(tab, 1)
  expect tab.is_disabled("Chalk Ada’s room")
  expect tally(tab) == ["1", "1", "12:00"] and outcome_lines(tab)[0] == "3 of 3 stars"
}

// Looks across the corridor, a little to the west of a hook. Snow is bluish, and lamplight isn't.
fn has_snow_by(tab: BrowserTab, hook: Str) -> Bool {
  List.filled_by(12, step => F64(step) * 5.0 - 28.0).any(down => {
    color = color_near(tab, "Ribbon on hook {hook}", -20.0, down)
    color.a > 0 and color.b >= color.r
  })
}

test "flakes show the flow only after the knock, and only where air is moving" {
  tab = open_game(basils_night)
  chalk(tab, "Basil")
  wait(6s)
  expect not has_snow_by(tab, "A")
  tab.click("Knock on 1 door")
  wait(6s)
  expect has_snow_by(tab, "A") and not has_snow_by(tab, "B")
}

// The Lodge's windows are at the top of its bedrooms. A shut pane is dark, and an open one is pale.
fn windows_drawn_open(tab: BrowserTab) -> List<Text> {
  var open = List<Text>()
  for sleeper in ["Ada", "Basil", "Cleo", "Dev"] {
    room = "Chalk {sleeper}’s room"
    pane = color_near(tab, room, 0.0, -0.605 * tab.bounding_box(room).height)
    if pane.g > 160 { open.push(sleeper) }
  }

  open
}

test "nothing gives the open window away until the knock, and then only it is drawn open" {
  tab = open_game(basils_night)
  chalk(tab, "Dev")
  wait(1s)
  expect windows_drawn_open(tab).is_empty()
  expect tab.texts(css(".bedroom")) == ["Ada", "Basil", "Cleo", "Dev"]
  tab.click("Knock on 1 door")
  wait(1s)
  expect windows_drawn_open(tab) == ["Basil"]
}

test "on an upright phone, the knock doesn't scroll the north bedrooms away" {
  tab = open_game("/?night=sunday&storm=2")
  resize(tab, 375, 553)
  knock_on(tab, ["Ada"])
  expect tab.bounding_box("Chalk Ada’s room").y >= 0.0
}

test "on any screen, the whole flow is in view after the knock, and on coming back to it" {
  set_time_limit(120s)
  (width, height) = screens[each(0..screens.size)]
  tab = open_game("/?night=sunday&storm=2")
  resize(tab, width, height)
  for sleeper in ["Ada", "Basil"] { chalk(tab, sleeper) }
  tab.press_in("Knock on 2 doors", "enter")
  expect is_scrolled_into_view(tab.bounding_box(css("#scene")), width, height)
  expect tab.is_focused(css(".outcome"))
  for day in ["Monday", "Sunday"] { choose_night(tab, day) }
  expect is_scrolled_into_view(tab.bounding_box(css("#scene")), width, height)
  tab.visit("/")
  wait(500ms)
  expect is_scrolled_into_view(tab.bounding_box(css("#scene")), width, height)
}

// The stars, and what the outcome says of the notes.
fn stars_and_hindsight(tab: BrowserTab) -> (Text, Text) {
  (tab.name_of(css(".outcome .stars")), tab.texts(css(".outcome .hindsight")).join(" | "))
}

fn open_with_what_if(address: Str, browser: Str = "tab") -> BrowserTab {
  tab = open_game(address, browser: browser)
  flip_what_if(tab)
  tab
}

test "a right answer that the notes left no doubt of was settled" {
  tab = open_with_what_if("/?night=monday&storm=1")
  ribbon(tab, "A")
  swing(tab, 1)
  knock_on(tab, ["Ada"])
  expect stars_and_hindsight(tab) == ("3 of 3 stars", "Your notes had settled it.")
}

test "the same notes are lucky in one storm and too few in another, whatever is noted later" {
  set_time_limit(120s)
  tabs = [1, 2].map(storm => open_with_what_if("/?night=monday&storm={storm}", browser: "{storm}"))
  for tab in tabs {
    ribbon(tab, "A")
    swing(tab, 2)
    ribbon(tab, "B")
    chalk(tab, "Ada")
    expect tab.is_visible("Your chalk fits 3 of 3 notes.")
  }

  expect tabs[0].screen() == tabs[1].screen()
  expected = [
    ("3 of 3 stars", "A lucky knock: 2 choices fitted your notes."),
    (
      "0 of 3 stars",
      "Your notes couldn't tell. With door 1 shut, hook A would read Steady, blowing west. It really reads Still.",
    ),
  ]
  for index, tab in tabs {
    tab.click("Knock on 1 door")
    expect stars_and_hindsight(tab) == expected[index]
    ribbon(tab, "A")
    swing(tab, 1)
    expect stars_and_hindsight(tab) == expected[index]
    tab.reload()
    expect stars_and_hindsight(tab) == expected[index]
  }
}

test "the note that the knock itself adds doesn't count against the chalk" {
  tab = open_with_what_if(basils_night)
  swing(tab, 1)
  ribbon(tab, "A")
  knock_on(tab, ["Basil", "Cleo"])
  expect tab.texts(css(".notebook tr:has(.level)")) == ["none 1 ·", "1 0 ·"]
  expect stars_and_hindsight(tab) == ("1 of 3 stars", "You chalked 2, not 1.")
}

test "a knock comes back to now first, and the flakes then follow the doors that are looked back at" {
  set_time_limit(120s)
  tab = with_door_1_shut()
  tab.set_reduced_motion(each(false, true))
  chalk(tab, "Basil")
  press_row(tab, "none")
  tab.click("Knock on 1 door")
  lucky = ("3 of 3 stars", "A lucky knock: 3 choices fitted your notes.")
  expect notice_text(tab) == "" and tally(tab)[2] == "12:02" and stars_and_hindsight(tab) == lucky
  wait(6s)
  expect has_snow_by(tab, "A")
  press_row(tab, "1")
  wait(3s)
  expect shut_doors(tab) == ["1"] and readings(tab) == ["A: Still"] and not has_snow_by(tab, "A")
  tab.click("Back to now")
  wait(6s)
  expect shut_doors(tab).is_empty() and has_snow_by(tab, "A") and stars_and_hindsight(tab) == lucky
}

test "a clash is told before a wrong count, even with the switch off" {
  set_time_limit(120s)
  tab = open_with_what_if("/?night=sunday&storm=77")
  for hook in ["A", "C"] { ribbon(tab, hook) }
  for door in [1, 8] { swing(tab, door) }
  flip_what_if(tab)
  knock_on(tab, ["Ada", "Cleo"])
  expect stars_and_hindsight(tab).1
    == "Your notes had ruled that out. With door 1 shut, hook A would read Faint, blowing west. You noted Steady, blowing east."
}

test "luck costs no star" {
  set_time_limit(120s)
  tab = open_with_what_if("/?night=sunday&storm=77")
  for hook in ["C", "A"] { ribbon(tab, hook) }
  for door in [1, 8] { swing(tab, door) }
  knock_on(tab, ["Cleo", "Dev", "Finn", "Lena"])
  expect stars_and_hindsight(tab)
    == ("3 of 3 stars", "A lucky knock: 28 choices fitted your notes.")
  expect tally(tab)[2] == "12:04"
}

test "on a phone, with the switch never on, a wrong knock names a test that would have told" {
  set_time_limit(120s)
  tab = open_game("/?night=wednesday&storm=5")
  resize(tab, 360, 740)
  swing(tab, 5)
  for hook in ["A", "B"] { ribbon(tab, hook) }
  knock_on(tab, ["Greta", "Hugo", "Lena"])
  expect stars_and_hindsight(tab).1
    == "Your notes couldn't tell. With door 3 shut, hook A would read Still. It really reads Steady, blowing east."
  expect not tab.overflows_horizontally(css("html"))
}

test "a night that was knocked before there was hindsight gets it, and each night keeps its own" {
  set_time_limit(120s)
  moves = `[{"swing":4},{"ribbon":0},{"ribbon":1},{"chalk":6},{"chalk":8},{"chalk":11},"knock"]`
  tab = open_game("/")
  tab.store(:local, "diary", diary_json("wednesday", 5, moves, 3))
  tab.reload()
  wednesday = ("3 of 3 stars", "A lucky knock: 9 choices fitted your notes.")
  expect stars_and_hindsight(tab) == wednesday
  tab.visit(basils_night)
  knock_on(tab, ["Basil"])
  expect stars_and_hindsight(tab).1 == "A lucky knock: 4 choices fitted your notes."
  choose_night(tab, "Wednesday")
  expect stars_and_hindsight(tab) == wednesday
}

test "a knock in one tab shows its hindsight in another, in place of What if" {
  set_time_limit(120s)
  (first, second) = (open_with_what_if(basils_night), open_game(basils_night))
  knock_on(second, ["Ada", "Basil"])
  wait(250ms)
  expect stars_and_hindsight(first).1 == "You chalked 2, not 1."
    and not first.is_visible("What if?")
}
