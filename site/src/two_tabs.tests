// Two tabs share one diary, and neither loses what the other has done.
import json
import test_tabs { BrowserTab, css, wait }
import ./helpers {
  basils_night, chalk, choose_night, copied_link, diary_json, knock_on, open_game, question,
  readings, ribbon, shut_doors, swing, tally,
}
import ./rules/diary { Attempt, Diary }
import ./rules/round { Move }

with test_tabs

test "two tabs on different nights keep each other's moves" {
  (first, second) = (open_game(basils_night), open_game("/?night=tuesday&storm=1"))
  swing(first, 1)
  swing(second, 1)
  swing(first, 2)
  choose_night(second, "Monday")
  choose_night(first, "Tuesday")
  expect tally(second)[2] == "12:02" and tally(first)[2] == "12:01"
}

test "a move in a tab that was left open adds to the other tab's moves" {
  set_time_limit(120s)
  (first, second) = (open_game(basils_night), open_game(basils_night))
  ribbon(first, "A")
  swing(first, 1)
  chalk(second, "Ada")
  first.reload()
  expect tally(first) == ["1", "0", "12:02"] and readings(first) == ["A: Still"]
  expect first.is_visible("Chalked: Ada. You only knock once.")
}

// A tab that the browser has frozen isn't told what other tabs save.
test "a tab that missed another's moves catches up, in place of saving over them" {
  set_time_limit(120s)
  (storm, target) = (each(2, 3), each("Door 3 open", "Another storm"))
  tab = open_game(basils_night)
  knock_on(tab, ["Basil"])
  missed = diary_json("monday", storm, `[{"swing":0},{"swing":1}]`, 3)
  tab.store(:local, "diary", missed, is_heard: false)
  tab.click(target)
  expect tally(tab)[2] == "12:02"
  tab.reload()
  expect tally(tab)[2] == "12:02"
}

// The first tab has hung a ribbon in storm 2, and the second is asking whether to start storm 3.
fn with_question_showing() -> (BrowserTab, BrowserTab) {
  first = open_game(basils_night)
  ribbon(first, "A")
  second = open_game("/?night=monday&storm=3")
  expect second.is_visible(question)
  (first, second)
}

fn answer(tab: BrowserTab, button: Str) {
  tab.click(button)
  wait(1s)
}

fn is_unplayed_storm_3(tab: BrowserTab) -> Bool {
  tally(tab) == ["1", "1", "12:00"]
    and shut_doors(tab).is_empty()
    and tab.count(css(".notebook .level")) == 0
    and copied_link(tab).ends_with("storm=3")
}

test "a yes opens the shared storm in both tabs, and keeps the stars that were earned meanwhile" {
  set_time_limit(120s)
  (first, second) = with_question_showing()
  knock_on(first, ["Basil"])
  expect first.is_visible("A perfect round") and tally(first)[2] == "12:01"
  answer(second, "Start the new storm")
  for tab in [first, second] {
    expect is_unplayed_storm_3(tab)
      and tab.name_of(css("[title=Monday] + .stars")) == "3 of 3 stars"
  }

  knock_on(second, ["Dev"])
  expect second.is_visible("A perfect round")
}

test "after a move in another tab, a yes opens the shared storm, and a no keeps that move" {
  set_time_limit(120s)
  says_yes = each(true, false)
  (first, second) = with_question_showing()
  swing(first, 1)
  answer(second, if says_yes { "Start the new storm" } else { "Keep my night" })
  for _ in 0..2 {
    if says_yes {
      expect is_unplayed_storm_3(second)
    } else {
      expect tally(second)[2] == "12:02" and shut_doors(second) == ["1"]
      expect copied_link(second).ends_with(basils_night)
    }

    second.reload()
  }
}

test "a yes asks again about a third storm, and keeps the shared storm's own moves" {
  set_time_limit(120s)
  storm = each(1, 3)
  (first, second) = with_question_showing()
  first.visit("/?night=monday&storm={storm}")
  answer(first, "Start the new storm")
  ribbon(first, "B")
  answer(second, "Start the new storm")
  expect second.is_visible(question) == (storm == 1)
  if storm == 1 { answer(second, "Keep my night") }
  expect tally(second)[2] == "12:01" and second.texts(css(".hook[aria-pressed=true]")) == ["B"]
  expect copied_link(second).ends_with("storm={storm}")
}

const ways_to_play: List<List<Move>> = [
  [],
  [:ribbon(0), :swing(0)],
  [:swing(1)],
  [:ribbon(0), :chalk(1), :knock],
]

test "whatever becomes of the night meanwhile, a yes gets the shared storm or another question" {
  set_time_limit(240s)
  (storm, is_heard) = (each(1, 2, 3), each(true, false))
  for index, moves in ways_to_play {
    tab = open_game(basils_night, browser: "{index}")
    ribbon(tab, "A")
    tab.visit("/?night=monday&storm=3")
    meanwhile = Attempt { night: :monday, storm, moves }
    var kept = Diary()
    kept.record(meanwhile, 2)
    tab.store(:local, "diary", json.encode(kept), is_heard: is_heard)
    answer(tab, "Start the new storm")

    // The yes was about storm 2, so it can't cost a half-played storm 1.
    expect tab.is_visible(question) == (storm == 1 and meanwhile.is_half_played())
    if tab.is_visible(question) {
      expect tab.stored(:local, "diary") == json.encode(kept)
      answer(tab, "Start the new storm")
    }

    shared = if storm == 3 { meanwhile } else { Attempt { night: :monday, storm: 3 } }
    expect tally(tab)[2] == "12:0{shared.replay().minutes}"
      and copied_link(tab).ends_with("storm=3")
    written = json.decode<Diary>(tab.stored(:local, "diary") else "")
    expect written.attempt(:monday) == shared and written.best(:monday) >= 2
    tab.close()
  }
}
