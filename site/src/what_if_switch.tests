import test_tabs { BrowserTab, TestColor, css, wait }
import ./helpers {
  basils_night, chalk, choose_night, color_near, flip_what_if, open_game, press_row, question,
  resize, ribbon, screens, swing, tally, with_door_1_shut,
}

with test_tabs

// It's read from its live region, as a screen reader would hear it.
fn line(tab: BrowserTab) -> Text { tab.texts(css(".what-if [aria-live] p")).join("") }

test "the switch starts off, is remembered, and doesn't make a night half played" {
  set_time_limit(120s)
  tab = open_game("/?night=monday&storm=1")
  expect not tab.is_checked("What if?") and line(tab) == ""
  flip_what_if(tab)
  expect line(tab) == "No notes to check yet. You chalked 0, not 1."
  tab.reload()
  expect tab.is_checked("What if?") and tally(tab)[2] == "12:00"
  tab.visit(basils_night)
  expect not tab.is_visible(question) and tab.is_checked("What if?")
  expect (tab.stored(:local, "diary") else "").contains(`"storm":2`)
  choose_night(tab, "Sunday")
  expect line(tab) == "No notes to check yet. You chalked 0, not 4."
  flip_what_if(tab)
  tab.reload()
  expect not tab.is_checked("What if?")
}

test "the line follows the chalk, and goes with the switch at the knock" {
  set_time_limit(120s)
  tab = open_game("/?night=monday&storm=1")
  flip_what_if(tab)
  ribbon(tab, "A")
  expect line(tab)
    == "Your chalk fits 0 of 1 note. With no door shut, hook A would read Still. You noted Steady, blowing west. You chalked 0, not 1."
  swing(tab, 1)
  chalk(tab, "Basil")
  expect line(tab)
    == "Your chalk fits 1 of 2 notes. With door 1 shut, hook A would read Still. You noted Steady, blowing west."
  for sleeper in ["Basil", "Ada"] { chalk(tab, sleeper) }
  expect line(tab) == "Your chalk fits 2 of 2 notes." and tally(tab)[2] == "12:02"
  tab.click("Knock on 1 door")
  expect not tab.is_visible("What if?") and line(tab) == ""
  tab.click("On to Tuesday")
  expect tab.is_checked("What if?")
}

test "chalk can fit every note and still have the wrong count" {
  tab = open_game(basils_night)
  flip_what_if(tab)
  swing(tab, 1)
  ribbon(tab, "A")
  for sleeper in ["Basil", "Cleo"] { chalk(tab, sleeper) }
  expect line(tab) == "Your chalk fits 1 of 1 note. You chalked 2, not 1."
}

test "the line gives the oldest clash, and the older ribbon's of two that were noted together" {
  set_time_limit(120s)
  (hooks, clash) = each(
    (["A", "C"], "hook A would read Faint, blowing west. You noted Steady, blowing east."),
    (["C", "A"], "hook C would read Steady, blowing north. You noted Strong, blowing north."),
  )
  tab = open_game("/?night=sunday&storm=77")
  flip_what_if(tab)
  for hook in hooks { ribbon(tab, hook) }
  for door in [1, 8] { swing(tab, door) }
  for sleeper in ["Ada", "Cleo"] { chalk(tab, sleeper) }
  expect line(tab)
    == "Your chalk fits 2 of 6 notes. With door 1 shut, {clash} You chalked 2, not 4."
  for sleeper in ["Ada", "Dev", "Finn", "Lena"] { chalk(tab, sleeper) }
  expect line(tab) == "Your chalk fits 6 of 6 notes."
  flip_what_if(tab)
  expect line(tab) == ""
}

// What the page shows and saves of a night, before its knock and after it.
fn record_of_a_night(flips: Bool) -> List<Text> {
  tab = open_game("/?night=tuesday&storm=1", browser: "flips {flips}")
  var record = List<Text>()
  for target in [
    "Ribbon on hook A", "Chalk Ada’s room", "Ask the cat (2 minutes)", "Door 1 open",
    "Chalk Greta’s room", "Copy a link to this puzzle", "Knock on 2 doors",
  ] {
    if flips { flip_what_if(tab) }
    tab.click(target)
    record.append(tally(tab) + tab.texts(css(".hint, .tag, .level:not(.imagined), .outcome")))
    record.push(tab.stored(:local, "diary") else "")
  }

  // Each test browser has an origin of its own.
  expect (tab.copied() else "").ends_with("/?night=tuesday&storm=1")
  record + [tab.name_of(css(".outcome .stars"))]
}

test "on or off, the switch changes no clock, note, advice, star, saved night or link" {
  set_time_limit(120s)
  record = record_of_a_night(true)
  expect record == record_of_a_night(false) and record.last() == "3 of 3 stars"
}

test "two tabs share the switch, and it works when nothing can be saved" {
  set_time_limit(120s)
  (first, second) = (open_game(basils_night), open_game(basils_night))
  flip_what_if(first)
  wait(250ms)
  expect line(second) == "No notes to check yet. You chalked 0, not 1."
  second.set_storage_full(true)
  flip_what_if(second)
  expect line(second) == ""
}

// Looks along the side of the Lodge's corridor, as it passes a hook.
fn has_chalk_by(tab: BrowserTab, hook: Str) -> Bool {
  scale = tab.bounding_box("Chalk Ada’s room").width / 112.0
  [-12.0, -4.0, 4.0, 12.0].any(right => {
    color = color_near(tab, "Ribbon on hook {hook}", right * scale, 23.0 * scale)
    color == TestColor { r: 253, g: 242, b: 154, a: 255 }
  })
}

test "the picture shows the imagined air, and follows the chalk, the doors and the switch" {
  set_time_limit(120s)
  is_calm = each(false, true)
  tab = open_game("/?night=monday&storm=1")
  tab.set_reduced_motion(is_calm)
  for (target, hooks) in [
    ("Chalk Basil’s room", ""), ("What if?", "A"), ("Door 1 open", ""), ("Chalk Ada’s room", "A"),
    ("Door 1 open", "A"), ("Chalk Dev’s room", "AB"), ("What if?", ""), ("What if?", "AB"),
    ("Knock on 3 doors", ""),
  ] {
    tab.click(target)
    wait(500ms)
    expect ["A", "B"].filter(hook => has_chalk_by(tab, hook)).join("") == hooks
  }
}

test "the imagined air follows the doors that are looked back at" {
  set_time_limit(120s)
  tab = with_door_1_shut()
  tab.set_reduced_motion(each(false, true))
  chalk(tab, "Dev")
  flip_what_if(tab)
  for hooks in ["AB", ""] {
    press_row(tab, "none")
    wait(500ms)
    expect ["A", "B"].filter(hook => has_chalk_by(tab, hook)).join("") == hooks
  }
}

test "on every screen, What if leaves the house where it was, and its line fits" {
  set_time_limit(120s)
  tab = open_game("/?night=sunday&storm=77")
  ribbon(tab, "A")
  for door in [1, 2, 8] { swing(tab, door) }
  for (width, height) in screens {
    resize(tab, width, height)
    before = tab.bounding_box(css("#scene"))
    flip_what_if(tab)
    (picture, words) = (tab.bounding_box(css("#scene")), tab.bounding_box(css(".what-if p")))
    expect picture.width == before.width and picture.height == before.height
    expect not words.overlaps(picture) and not tab.overflows_horizontally(css("html"))
    flip_what_if(tab)
  }
}
