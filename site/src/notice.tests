import test_tabs { BrowserTab, css, wait }
import ./helpers {
  basils_night, chalk, choose_night, flip_what_if, knock_on, notice_text, open_game, press_row,
  readings, ribbon, row, shut_doors, swing, tally, with_door_1_shut,
}

with test_tabs

const no_door = "Looking back: no door shut."

fn pressed_rows(tab: BrowserTab) -> List<Text> { tab.texts(css(".notebook [aria-pressed=true]")) }

test "a row shows its own doors and readings, until Back to now, and nothing is spent or saved" {
  tab = with_door_1_shut()
  saved = tab.stored(:local, "diary")
  expect readings(tab) == ["A: Still"] and notice_text(tab) == ""
  press_row(tab, "none")
  expect notice_text(tab) == no_door and shut_doors(tab).is_empty()
  expect readings(tab) == ["A: Steady, blowing west"] and tally(tab)[2] == "12:02"
  expect pressed_rows(tab) == ["none"] and tab.texts(css(".current")) == ["1"]
  expect tab.stored(:local, "diary") == saved
  tab.click("Back to now")
  expect notice_text(tab) == "" and pressed_rows(tab).is_empty() and shut_doors(tab) == ["1"]
  expect readings(tab) == ["A: Still"] and tally(tab)[2] == "12:02"
  expect tab.stored(:local, "diary") == saved
}

test "by keyboard, the same row or the real one ends it, and so does a door, which doesn't swing" {
  set_time_limit(120s)
  tab = with_door_1_shut()
  tab.focus("Ask the cat (2 minutes)")

  // The table itself is a stop too, since it scrolls.
  for _ in 0..3 { tab.press("tab") }
  expect tab.is_focused(row("none"))
  for (step, heard) in [
    ("enter", no_door), ("enter", ""), ("enter", no_door), ("shift+tab", no_door), ("enter", ""),
    ("enter", ""), ("tab", ""), ("enter", no_door),
  ] {
    tab.press(step)
    expect notice_text(tab) == heard
      and shut_doors(tab).join("") == if heard == "" { "1" } else { "" }
  }

  tab.press_in("Door 2 open", "enter")
  expect notice_text(tab) == "" and shut_doors(tab) == ["1"] and tally(tab)[2] == "12:02"
  tab.press("enter")
  expect shut_doors(tab) == ["1", "2"] and tally(tab)[2] == "12:03"
}

test "another row looks back at its own doors, and the What if row has no button" {
  tab = with_door_1_shut()
  swing(tab, 2)
  flip_what_if(tab)
  expect tab.texts(css(".notebook button")) == ["1 2", "1", "none"]
  for doors in ["none", "1"] { press_row(tab, doors) }
  expect notice_text(tab) == "Looking back: door 1 shut." and pressed_rows(tab) == ["1"]
  expect shut_doors(tab) == ["1"]
}

test "the ribbon stays where it hangs now, and its old hook gets a tag in pencil" {
  tab = open_game(basils_night)
  for hook in ["A", "B"] { ribbon(tab, hook) }
  swing(tab, 1)
  expect tab.count(css(".pencil")) == 0
  press_row(tab, "none")
  expect tab.texts(css(".hook[aria-pressed=true]")) == ["B"] and readings(tab) == ["B: Still"]
  expect tab.texts(css(".pencil .sr-only")) == ["A: Steady, blowing west"]
  expect tally(tab)[2] == "12:03"
}

test "a ribbon with no note for the doors shown gives nothing away until the knock" {
  tab = open_game(basils_night)
  ribbon(tab, "B")
  swing(tab, 1)
  ribbon(tab, "A")
  press_row(tab, "none")
  expect readings(tab) == ["A: Not read"] and tab.count(css(".tag .arrow")) == 0
  for target in ["Chalk Basil’s room", "Door 1 open", "Ribbon on hook B", "Knock on 1 door"] {
    tab.click(target)
  }

  // Hook A was read with door 1 shut, and has never been read with no door shut.
  swing(tab, 2)
  ribbon(tab, "A")
  press_row(tab, "none")
  expect readings(tab) == ["A: Steady, blowing west"]
  expect tab.texts(css("tr:has([aria-pressed=true])")) == ["none · 0"]
}

test "a hook only brings the player back, and the cat brings them back and is asked" {
  set_time_limit(120s)
  (target, time) = each(
    ("Ribbon on hook A", "12:02"),
    ("Ribbon on hook B", "12:02"),
    ("Ask the cat (2 minutes)", "12:04"),
  )
  tab = with_door_1_shut()
  saved = tab.stored(:local, "diary")
  press_row(tab, "none")
  tab.click(target)
  expect notice_text(tab) == "" and readings(tab) == ["A: Still"] and tally(tab)[2] == time
  expect (tab.stored(:local, "diary") == saved) == (time == "12:02")
}

test "chalk, the switch and the link leave the player looking back, and the cat's words stay" {
  set_time_limit(120s)
  tab = with_door_1_shut()
  tab.click("Ask the cat (2 minutes)")
  advice = tab.texts(css(".hint p"))
  press_row(tab, "none")
  for target in ["Chalk Ada’s room", "What if?", "What if?", "Copy a link to this puzzle"] {
    tab.click(target)
    expect notice_text(tab) == no_door and tab.texts(css(".hint p")) == advice
  }

  expect advice.size == 1 and (tab.copied() else "").ends_with(basils_night)
  expect tab.is_visible("Chalked: Ada. You only knock once.")
}

type Departure = reload | another_night | another_storm

test "a reload, another night or another storm ends it" {
  set_time_limit(120s)
  tab = with_door_1_shut()
  knock_on(tab, ["Basil"])
  press_row(tab, "1")
  expect notice_text(tab) == "Looking back: door 1 shut."
  match Departure.all[each(0..3)] {
    :reload => tab.reload()
    :another_night => choose_night(tab, "Tuesday")
    :another_storm => tab.click("Another storm")
  }

  expect notice_text(tab) == "" and shut_doors(tab).is_empty()
}

test "another tab doesn't look back too, and any move of its but chalk ends it" {
  set_time_limit(120s)
  (target, doors, time) = each(
    ("Door 2 open", "1 2", "12:03"),
    ("Ribbon on hook A", "1", "12:02"),
    ("Ask the cat (2 minutes)", "1", "12:04"),
    ("Knock on 1 door", "", "12:02"),
  )
  (first, second) = (with_door_1_shut(), open_game(basils_night))
  before = second.screen()
  press_row(first, "none")
  wait(250ms)
  expect second.screen() == before
  chalk(second, "Ada")
  wait(250ms)
  expect notice_text(first) == no_door and first.count(css(".cross")) == 1
  second.click(target)
  wait(250ms)
  expect notice_text(first) == ""
    and shut_doors(first).join(" ") == doors
    and tally(first)[2] == time
}
