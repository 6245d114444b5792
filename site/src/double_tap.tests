import test_tabs { BrowserTab, css, wait }
import ./helpers {
  basils_night, chalk, diary_json, notice_text, open_game, press_row, question, resize, row, tally,
  with_door_1_shut,
}

with test_tabs

table Button    | label: Str {
  yes           | "Start the new storm"
  no            | "Keep my night"
  close_help    | "Back to the corridor"
  dismiss       | "Dismiss"
  another_storm | "Another storm"
  next_night    | "On to Thursday"
  week_day      | "Tue 0 of 3 stars"
}

fn bring_up(tab: BrowserTab, button: Button) {
  tab.store(:local, "diary", none)
  tab.visit("/?night=wednesday&storm=2")
  wait(500ms)
  chalk(tab, "Ada")
  match button {
    :yes | :no => tab.visit("/?night=wednesday&storm=3")
    :close_help => tab.click("How to play")
    :dismiss => tab.visit("/?storm=3")
    :another_storm | :next_night => tab.click("Knock on 1 door")
    :week_day => {}
  }

  wait(1s)
}

// Presses where the pointer is, and says whether that changed the page or the diary.
fn press_changes(tab: BrowserTab, pause: Duration) -> Bool {
  before = (tab.screen(), tab.stored(:local, "diary"))
  tab.pointer_down()
  tab.pointer_up()
  wait(pause)
  (tab.screen(), tab.stored(:local, "diary")) != before
}

test "a double tap that starts a night or closes a dialog does just what one tap does" {
  set_time_limit(240s)
  button = Button.all[each(0..Button.all.size)]
  tab = open_game("/")
  var later_changes = 0
  for (width, height) in [(360, 740), (375, 553), (568, 320)] {
    tab.resize(width, height)
    for share in [0.15, 0.5, 0.85] {
      bring_up(tab, button)
      box = tab.bounding_box(button.label)
      if not tab.is_visible(css("dialog")) {
        tab.scroll_by(css("html"), 0.0, box.y - share * F64(height))
      }

      tab.point_at(button.label, share * box.width, share * box.height)
      expect press_changes(tab, 200ms)
      expect not press_changes(tab, 250ms)
      wait(1s)
      if press_changes(tab, 250ms) { later_changes += 1 }
    }
  }

  // So there was something to hit, and it can be hit later. Only the week stays under the finger.
  expect (later_changes > 0) == (button != :week_day)
}

test "a double tap outside the rules closes them, and leaves the hook behind alone" {
  tab = open_game(basils_night)
  hook = tab.bounding_box("Ribbon on hook A")
  tab.click("How to play")
  wait(1s)
  rules = tab.bounding_box(css("dialog"))
  expect not hook.overlaps(rules)
  tab.point_at(css("dialog"), hook.x + 10.0 - rules.x, hook.y + 10.0 - rules.y)
  expect press_changes(tab, 200ms) and not tab.is_visible(css("dialog"))
  expect not press_changes(tab, 2s)
  expect press_changes(tab, 250ms) and tally(tab)[2] == "12:01"
}

test "a second click 30 pixels from the first is a double tap, and one 50 pixels away isn't" {
  (lower, chalks) = each((30.0, false), (50.0, true))
  tab = open_game(basils_night)
  room = tab.bounding_box("Chalk Ada’s room")
  tab.click("How to play")
  wait(1s)
  rules = tab.bounding_box(css("dialog"))
  tab.point_at(css("dialog"), room.x + 20.0 - rules.x, room.y + 20.0 - rules.y)
  expect press_changes(tab, 200ms) and not tab.is_visible(css("dialog"))
  tab.point_at("Chalk Ada’s room", 20.0, 20.0 + lower)
  expect press_changes(tab, 250ms) == chalks
  expect tab.is_visible("Chalked: Ada. You only knock once.") == chalks
}

test "a double tap on a yes doesn't answer the question that follows it" {
  tab = open_game(basils_night)
  chalk(tab, "Ada")
  tab.visit("/?night=monday&storm=3")
  third = diary_json("monday", 1, `[{"swing":0}]`, 0)
  tab.store(:local, "diary", third)
  tab.hover("Start the new storm")
  for _ in 0..2 { _ = press_changes(tab, 200ms) }
  expect tab.is_visible(question) and tab.stored(:local, "diary") == third
}

test "quick presses within a night all count, even just after a dialog has closed" {
  tab = open_game(basils_night)
  tab.click("How to play")
  tab.click("Back to the corridor")
  tab.double_click("Door 1 open")
  tab.hover("Door 2 open")
  for _ in 0..2 { expect press_changes(tab, 200ms) }
  expect tally(tab)[2] == "12:04"
}

fn middle(tab: BrowserTab, target: Str) -> F64 {
  box = tab.bounding_box(target)
  box.y + box.height / 2.0
}

test "a double tap on a row doesn't knock, though the first tap scrolls Knock under the second" {
  tab = with_door_1_shut()
  chalk(tab, "Ada")
  resize(tab, 360, 740)
  press_row(tab, "none")
  place = middle(tab, "Knock on 1 door")
  tab.click("Back to now")
  tab.scroll_by(css("html"), 0.0, middle(tab, row("none")) - place)
  expect (middle(tab, row("none")) - place).abs() < 1.0
  tab.double_click(row("none"))
  expect tab.is_visible("Knock on 1 door") and notice_text(tab) == "Looking back: no door shut."
}

test "a double tap on Back to now doesn't press what the notice had covered" {
  covered = each("Knock on 1 door", "Ask the cat (2 minutes)")
  tab = with_door_1_shut()
  chalk(tab, "Ada")
  resize(tab, 568, 280)
  press_row(tab, "none")
  tab.scroll_by(css("html"), 0.0, middle(tab, covered) - middle(tab, "Back to now"))
  expect tab.bounding_box(covered).overlaps(tab.bounding_box("Back to now"))
  tab.double_click("Back to now")
  expect tab.is_visible(covered) and notice_text(tab) == "" and tally(tab)[2] == "12:02"
}

test "on a phone, a double click doesn't skip the outcome, and the next night starts in view" {
  tab = open_game(basils_night)
  resize(tab, 390, 760)
  chalk(tab, "Basil")
  tab.double_click("Knock on 1 door")
  tab.click("On to Tuesday")
  expect tab.bounding_box(css("#scene")).y >= 0.0
  expect tab.bounding_box(css(".introduction")).y < 680.0
}
