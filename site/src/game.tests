import json
import test_tabs { BrowserTab, css, wait }
import ./helpers {
  basils_night, chalk, choose_night, diary_json, knock_on, open_game, readings, ribbon, shut_doors,
  swing, tally,
}
import ./rules/diary { Attempt, Diary }
import ./rules/round { Move }

with test_tabs

test "a half-played night survives a reload, a visit to another night and its own button" {
  tab = open_game(basils_night)
  ribbon(tab, "A")
  swing(tab, 1)
  chalk(tab, "Cleo")
  choose_night(tab, "Friday")
  tab.reload()
  expect tab.texts(css("h2")) == ["The Crooked Wing"]
  for _ in 0..2 { choose_night(tab, "Monday") }
  expect readings(tab) == ["A: Still"] and tally(tab) == ["1", "0", "12:02"]
  expect tab.is_visible("Chalked: Cleo. You only knock once.")
}

test "another storm opens another window, and a worse result doesn't cost the night's stars" {
  tab = open_game(basils_night)
  knock_on(tab, ["Basil"])
  tab.click("Another storm")
  knock_on(tab, ["Basil"])
  tab.reload()
  expect tab.is_visible("Still snowing indoors")
  expect tab.name_of(css("[title=Monday] + .stars")) == "3 of 3 stars"
  expect tab.name_of(css("[title=Tuesday] + .stars")) == "0 of 3 stars"
}

test "two tabs on different nights keep each other's moves" {
  (first, second) = (open_game(basils_night), open_game("/?night=tuesday&storm=1"))
  swing(first, 1)
  swing(second, 1)
  swing(first, 2)
  choose_night(second, "Monday")
  choose_night(first, "Tuesday")
  expect tally(second)[2] == "12:02" and tally(first)[2] == "12:01"
}

test "a move in a tab that was left open adds to the other tab's moves" {
  set_time_limit(120s)
  (first, second) = (open_game(basils_night), open_game(basils_night))
  ribbon(first, "A")
  swing(first, 1)
  chalk(second, "Ada")
  first.reload()
  expect tally(first) == ["1", "0", "12:02"] and readings(first) == ["A: Still"]
  expect first.is_visible("Chalked: Ada. You only knock once.")
}

// A tab that the browser has frozen isn't told what other tabs save.
test "a tab that missed another's moves catches up, in place of saving over them" {
  set_time_limit(120s)
  (storm, target) = (each(2, 3), each("Door 3 open", "Another storm"))
  tab = open_game(basils_night)
  knock_on(tab, ["Basil"])
  missed = diary_json("monday", storm, `[{"swing":0},{"swing":1}]`, 3)
  tab.store(:local, "diary", missed, is_heard: false)
  tab.click(target)
  expect tally(tab)[2] == "12:02"
  tab.reload()
  expect tally(tab)[2] == "12:02"
}

test "the week can still be played when nothing can be saved" {
  tab = open_game(basils_night)
  tab.set_storage_full(true)
  knock_on(tab, ["Basil"])
  tab.click("Another storm")
  for door in [1, 2] { swing(tab, door) }
  for day in ["Tuesday", "Monday"] { choose_night(tab, day) }
  expect tally(tab)[2] == "12:02" and tab.name_of(css("[title=Monday] + .stars")) == "3 of 3 stars"
}

test "a broken link and a damaged diary both lead to a fresh Monday" {
  tab = open_game("/?night=friday&storm=0")
  expect tab.texts(css("h2")) == ["The Lodge"]
  swing(tab, 1)
  tab.store(:local, "diary", "[nonsense")
  tab.reload()
  expect tally(tab) == ["1", "1", "12:00"]
}

const broken = "That link is broken, so this isn't the puzzle that was shared."

test "on a first visit, a broken link opens a fresh Monday and says so once" {
  set_time_limit(120s)
  tab = open_game(
    each(
      "/?night=friday&storm=",
      "/?night=friday",
      "/?storm=12",
      "/?night=fryday&storm=12",
      "/?night=friday&storm=0",
      "/?night=friday&storm=10000",
    )
  )
  expect tab.texts(css("h2")) == ["The Lodge"] and tally(tab) == ["1", "1", "12:00"]
  expect tab.is_visible(broken)
  tab.reload()
  wait(500ms)
  expect tab.texts(css("h2")) == ["The Lodge"] and not tab.is_visible(broken)
}

test "a broken link to a half-played night says so, asks nothing and leaves the night as it was" {
  set_time_limit(120s)
  tab = open_game("/?night=tuesday&storm=1")
  ribbon(tab, "A")
  tab.visit("/?night=tuesday&storm=2x")
  wait(500ms)
  expect tab.is_visible(broken) and not tab.is_visible("Give up your Tuesday night?")
  expect tally(tab)[2] == "12:01" and readings(tab) == ["A: Gale, blowing east"]
  expect copied_link(tab).ends_with("/?night=tuesday&storm=1")
}

test "a whole link gets no message, and nor does an address that's no link" {
  set_time_limit(120s)
  (address, heading) = each(
    ("/", "The Lodge"),
    ("/?from=chat", "The Lodge"),
    ("/?night=friday&storm=12&from=chat", "The Crooked Wing"),
  )
  tab = open_game(address)
  expect tab.texts(css("h2")) == [heading] and not tab.is_visible(broken)
  if heading == "The Crooked Wing" { expect copied_link(tab).ends_with("/?night=friday&storm=12") }
}

test "any link opens the puzzle that it names, or else says aloud that it can't and saves nothing" {
  set_time_limit(240s)
  night = each("night=monday", "night=mon", "night=Monday", "night", "from=chat")
  (good_storms, bad_storms) = (["1", "9999"], ["", "0", "-3", "1.5", "1%", "99999999999999999999"])
  tab = open_game("/?night=tuesday&storm=1")
  ribbon(tab, "A")
  for storm in bad_storms.list() + good_storms.list() {
    before = tab.stored(:local, "diary")
    tab.visit("/?storm={storm}&{night}")

    // What's in a live region when it first appears isn't read out.
    expect not tab.is_visible(broken)
    wait(500ms)
    heard = tab.texts(css("[aria-live]")).join(" ")
    expect tab.address() == "/"
    if night == "night=monday" and good_storms.has(storm) {
      expect not heard.contains(broken) and copied_link(tab).ends_with("/?{night}&storm={storm}")
    } else {
      expect heard.contains(broken) and tab.stored(:local, "diary") == before
      expect tab.texts(css("h2")) == ["Junior House"] and tally(tab)[2] == "12:01"
    }
  }
}

test "the message stays until it's dismissed, and keeps off the house on a sideways phone" {
  set_time_limit(120s)
  tab = open_game("/?storm=12")
  tab.resize(568, 320)
  wait(12s)
  expect not tab.bounding_box(css(".toast")).overlaps(tab.bounding_box(css("#scene")))
  tab.click("Dismiss")
  wait(500ms)
  expect not tab.is_visible(broken)
}

test "opening a friend's link doesn't cost a half-played night" {
  tab = open_game(basils_night)
  ribbon(tab, "A")
  choose_night(tab, "Tuesday")
  tab.visit("/?night=monday&storm=3")
  tab.press("escape")
  tab.reload()
  expect tally(tab) == ["1", "0", "12:01"] and readings(tab) == ["A: Steady, blowing west"]
}

const question = "Give up your Monday night?"

test "a link asks only if it would cost a half-played night, and opens its storm on a yes" {
  set_time_limit(120s)
  tab = open_game(basils_night)
  swing(tab, 1)
  tab.visit(basils_night)
  expect not tab.is_visible(question) and tally(tab)[2] == "12:01"

  // Storm 3 opens Dev's window.
  tab.visit("/?night=monday&storm=3")
  expect tab.is_visible(question)
  tab.click("Start the new storm")
  knock_on(tab, ["Dev"])
  expect tab.is_visible("A perfect round") and tally(tab)[2] == "12:00"

  tab.visit(basils_night)
  knock_on(tab, ["Basil"])
  expect tab.is_visible("A perfect round")
}

// The first tab has hung a ribbon in storm 2, and the second is asking whether to start storm 3.
fn with_question_showing() -> (BrowserTab, BrowserTab) {
  first = open_game(basils_night)
  ribbon(first, "A")
  second = open_game("/?night=monday&storm=3")
  expect second.is_visible(question)
  (first, second)
}

fn answer(tab: BrowserTab, button: Str) {
  tab.click(button)
  wait(1s)
}

fn is_unplayed_storm_3(tab: BrowserTab) -> Bool {
  tally(tab) == ["1", "1", "12:00"]
    and shut_doors(tab).is_empty()
    and tab.count(css(".notebook .level")) == 0
    and copied_link(tab).ends_with("storm=3")
}

test "a yes opens the shared storm in both tabs, and keeps the stars that were earned meanwhile" {
  set_time_limit(120s)
  (first, second) = with_question_showing()
  knock_on(first, ["Basil"])
  expect first.is_visible("A perfect round") and tally(first)[2] == "12:01"
  answer(second, "Start the new storm")
  for tab in [first, second] {
    expect is_unplayed_storm_3(tab)
      and tab.name_of(css("[title=Monday] + .stars")) == "3 of 3 stars"
  }

  knock_on(second, ["Dev"])
  expect second.is_visible("A perfect round")
}

test "after a move in another tab, a yes opens the shared storm, and a no keeps that move" {
  set_time_limit(120s)
  says_yes = each(true, false)
  (first, second) = with_question_showing()
  swing(first, 1)
  answer(second, if says_yes { "Start the new storm" } else { "Keep my night" })
  for _ in 0..2 {
    if says_yes {
      expect is_unplayed_storm_3(second)
    } else {
      expect tally(second)[2] == "12:02" and shut_doors(second) == ["1"]
      expect copied_link(second).ends_with(basils_night)
    }

    second.reload()
  }
}

test "a yes asks again about a third storm, and keeps the shared storm's own moves" {
  set_time_limit(120s)
  storm = each(1, 3)
  (first, second) = with_question_showing()
  first.visit("/?night=monday&storm={storm}")
  answer(first, "Start the new storm")
  ribbon(first, "B")
  answer(second, "Start the new storm")
  expect second.is_visible(question) == (storm == 1)
  if storm == 1 { answer(second, "Keep my night") }
  expect tally(second)[2] == "12:01" and second.texts(css(".hook[aria-pressed=true]")) == ["B"]
  expect copied_link(second).ends_with("storm={storm}")
}

const ways_to_play: List<List<Move>> = [
  [],
  [:ribbon(0), :swing(0)],
  [:swing(1)],
  [:ribbon(0), :chalk(1), :knock],
]

test "whatever becomes of the night meanwhile, a yes gets the shared storm or another question" {
  set_time_limit(240s)
  (storm, is_heard) = (each(1, 2, 3), each(true, false))
  for index, moves in ways_to_play {
    tab = open_game(basils_night, browser: "{index}")
    ribbon(tab, "A")
    tab.visit("/?night=monday&storm=3")
    meanwhile = Attempt { night: :monday, storm, moves }
    var kept = Diary()
    kept.record(meanwhile, 2)
    tab.store(:local, "diary", json.encode(kept), is_heard: is_heard)
    answer(tab, "Start the new storm")

    // The yes was about storm 2, so it can't cost a half-played storm 1.
    expect tab.is_visible(question) == (storm == 1 and meanwhile.is_half_played())
    if tab.is_visible(question) {
      expect tab.stored(:local, "diary") == json.encode(kept)
      answer(tab, "Start the new storm")
    }

    shared = if storm == 3 { meanwhile } else { Attempt { night: :monday, storm: 3 } }
    expect tally(tab)[2] == "12:0{shared.replay().minutes}"
      and copied_link(tab).ends_with("storm=3")
    written = json.decode<Diary>(tab.stored(:local, "diary") else "")
    expect written.attempt(:monday) == shared and written.best(:monday) >= 2
    tab.close()
  }
}

test "a copied link gives a friend the same puzzle, unplayed" {
  tab = open_game(basils_night)
  swing(tab, 1)
  tab.click("Copy a link to this puzzle")
  expect (tab.copied() else "").ends_with(basils_night)
  tab.store(:local, "diary", none)
  tab.visit(basils_night)
  ribbon(tab, "A")
  expect readings(tab) == ["A: Steady, blowing west"]
}

fn copied_link(tab: BrowserTab) -> Text {
  tab.click("Copy a link to this puzzle")
  tab.copied() else panic("nothing was copied")
}

test "a link that's copied before the first move still names the sender's puzzle after a reload" {
  tab = open_game("/")
  sent = copied_link(tab)
  tab.reload()
  expect copied_link(tab) == sent
}

type Detour = another_night | another_storm | broken_link | damaged_diary | cleared_diary

test "however the player came to a puzzle, the one that they share is the one they come back to" {
  set_time_limit(120s)
  tab = open_game("/")
  match Detour.all[each(0..5)] {
    :another_night => choose_night(tab, "Friday")
    :another_storm => {
      knock_on(tab, ["Ada"])
      tab.click("Another storm")
    }
    :broken_link => tab.visit("/?night=friday")
    :damaged_diary => {
      tab.store(:local, "diary", "[nonsense")
      tab.reload()
    }
    :cleared_diary => {
      swing(tab, 1)
      tab.store(:local, "diary", none)
    }
  }

  sent = copied_link(tab)
  tab.reload()
  expect copied_link(tab) == sent
}

// The rules' own tests run as native code, and this runs the JavaScript that players get.
test "each night's link opens the windows that it always has" {
  set_time_limit(120s)
  (night, sleepers) = each(
    ("monday", "Basil"),
    ("tuesday", "Finn and Greta"),
    ("wednesday", "Cleo, Finn and Kofi"),
    ("thursday", "Basil and Greta"),
    ("friday", "Cleo, Finn and Kofi"),
    ("saturday", "Ada, Cleo and Jun"),
    ("sunday", "Ada, Edie, Hugo and Ivy"),
  )
  tab = open_game("/?night={night}&storm=2")
  knock_on(tab, ["Dev"])
  expect tab.texts(css(".outcome li")) == ["Left in the snow: {sleepers}", "Woken for nothing: Dev"]
}

test "a diary that the first release saved still reads back as the same night" {
  moves = `[{"ribbon":1},{"swing":0},"ask_cat",{"chalk":0},{"chalk":6},"knock"]`
  tab = open_game("/")
  tab.store(:local, "diary", diary_json("tuesday", 1, moves, 3))
  tab.reload()
  expect tab.texts(css(".outcome h3, .outcome li")) == ["A perfect round", "Found: Ada and Greta"]
  expect tally(tab) == ["2", "1", "12:04"]
  expect tab.texts(css(".notebook tr:has(.level)")) == ["1 · 1 ·", "none · 3+ ·"]
}
