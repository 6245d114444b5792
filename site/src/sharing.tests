// Copying a link and following one, in a single tab. two_tabs.tests has the rest.
import test_tabs { css, wait }
import ./helpers {
  basils_night, choose_night, copied_link, knock_on, open_game, question, readings, ribbon, swing,
  tally,
}

with test_tabs

test "a copied link gives a friend the same puzzle, unplayed" {
  tab = open_game(basils_night)
  swing(tab, 1)
  tab.click("Copy a link to this puzzle")
  expect (tab.copied() else "").ends_with(basils_night)
  tab.store(:local, "diary", none)
  tab.visit(basils_night)
  ribbon(tab, "A")
  expect readings(tab) == ["A: Steady, blowing west"]
}

test "a link that's copied before the first move still names the sender's puzzle after a reload" {
  tab = open_game("/")
  sent = copied_link(tab)
  tab.reload()
  expect copied_link(tab) == sent
}

type Detour = another_night | another_storm | broken_link | damaged_diary | cleared_diary

test "however the player came to a puzzle, the one that they share is the one they come back to" {
  set_time_limit(120s)
  tab = open_game("/")
  match Detour.all[each(0..5)] {
    :another_night => choose_night(tab, "Friday")
    :another_storm => {
      knock_on(tab, ["Ada"])
      tab.click("Another storm")
    }
    :broken_link => tab.visit("/?night=friday")
    :damaged_diary => {
      tab.store(:local, "diary", "[nonsense")
      tab.reload()
    }
    :cleared_diary => {
      swing(tab, 1)
      tab.store(:local, "diary", none)
    }
  }

  sent = copied_link(tab)
  tab.reload()
  expect copied_link(tab) == sent
}

// The rules' own tests run as native code, and this runs the JavaScript that players get.
test "each night's link opens the windows that it always has" {
  set_time_limit(120s)
  (night, sleepers) = each(
    ("monday", "Basil"),
    ("tuesday", "Finn and Greta"),
    ("wednesday", "Cleo, Finn and Kofi"),
    ("thursday", "Basil and Greta"),
    ("friday", "Cleo, Finn and Kofi"),
    ("saturday", "Ada, Cleo and Jun"),
    ("sunday", "Ada, Edie, Hugo and Ivy"),
  )
  tab = open_game("/?night={night}&storm=2")
  knock_on(tab, ["Dev"])
  expect tab.texts(css(".outcome li")) == ["Left in the snow: {sleepers}", "Woken for nothing: Dev"]
}

test "opening a friend's link doesn't cost a half-played night" {
  tab = open_game(basils_night)
  ribbon(tab, "A")
  choose_night(tab, "Tuesday")
  tab.visit("/?night=monday&storm=3")
  tab.press("escape")
  tab.reload()
  expect tally(tab) == ["1", "0", "12:01"] and readings(tab) == ["A: Steady, blowing west"]
}

test "a link asks only if it would cost a half-played night, and opens its storm on a yes" {
  set_time_limit(120s)
  tab = open_game(basils_night)
  swing(tab, 1)
  tab.visit(basils_night)
  expect not tab.is_visible(question) and tally(tab)[2] == "12:01"

  // Storm 3 opens Dev's window.
  tab.visit("/?night=monday&storm=3")
  expect tab.is_visible(question)
  tab.click("Start the new storm")
  knock_on(tab, ["Dev"])
  expect tab.is_visible("A perfect round") and tally(tab)[2] == "12:00"

  tab.visit(basils_night)
  knock_on(tab, ["Basil"])
  expect tab.is_visible("A perfect round")
}

test "a reload answers no to the question, and a storm whose answer was shown still earns stars" {
  set_time_limit(120s)
  tab = open_game(basils_night)
  ribbon(tab, "A")
  tab.visit("/?night=monday&storm=3")
  expect tab.is_visible(question)
  tab.reload()
  expect not tab.is_visible(question) and copied_link(tab).ends_with(basils_night)
  expect tally(tab)[2] == "12:01" and readings(tab) == ["A: Steady, blowing west"]
  knock_on(tab, ["Ada"])
  expect tab.is_visible("Still snowing indoors")
  for address in ["/?night=monday&storm=3", basils_night] {
    tab.visit(address)
    expect not tab.is_visible(question)
  }

  knock_on(tab, ["Basil"])
  expect tab.name_of(css(".outcome .stars")) == "3 of 3 stars" and tally(tab)[2] == "12:00"
  expect tab.is_visible("A lucky knock: 4 choices fitted your notes.")
}

const broken = "That link is broken, so this isn't the puzzle that was shared."

test "on a first visit, a broken link opens a fresh Monday and says so once" {
  set_time_limit(120s)
  tab = open_game(
    each(
      "/?night=friday&storm=",
      "/?night=friday",
      "/?storm=12",
      "/?night=fryday&storm=12",
      "/?night=friday&storm=0",
      "/?night=friday&storm=10000",
    )
  )
  expect tab.texts(css("h2")) == ["The Lodge"] and tally(tab) == ["1", "1", "12:00"]
  expect tab.is_visible(broken)
  tab.reload()
  wait(500ms)
  expect tab.texts(css("h2")) == ["The Lodge"] and not tab.is_visible(broken)
}

test "a broken link to a half-played night says so, asks nothing and leaves the night as it was" {
  set_time_limit(120s)
  tab = open_game("/?night=tuesday&storm=1")
  ribbon(tab, "A")
  tab.visit("/?night=tuesday&storm=2x")
  wait(500ms)
  expect tab.is_visible(broken) and not tab.is_visible("Give up your Tuesday night?")
  expect tally(tab)[2] == "12:01" and readings(tab) == ["A: Gale, blowing east"]
  expect copied_link(tab).ends_with("/?night=tuesday&storm=1")
}

test "a whole link gets no message, and nor does an address that's no link" {
  set_time_limit(120s)
  (address, heading) = each(
    ("/", "The Lodge"),
    ("/?from=chat", "The Lodge"),
    ("/?night=friday&storm=12&from=chat", "The Crooked Wing"),
  )
  tab = open_game(address)
  expect tab.texts(css("h2")) == [heading] and not tab.is_visible(broken)
  if heading == "The Crooked Wing" { expect copied_link(tab).ends_with("/?night=friday&storm=12") }
}

test "any link opens the puzzle that it names, or else says aloud that it can't and saves nothing" {
  set_time_limit(240s)
  night = each("night=monday", "night=mon", "night=Monday", "night", "from=chat")
  (good_storms, bad_storms) = (["1", "9999"], ["", "0", "-3", "1.5", "1%", "99999999999999999999"])
  tab = open_game("/?night=tuesday&storm=1")
  ribbon(tab, "A")
  for storm in bad_storms.list() + good_storms.list() {
    before = tab.stored(:local, "diary")
    tab.visit("/?storm={storm}&{night}")

    // What's in a live region when it first appears isn't read out.
    expect not tab.is_visible(broken)
    wait(500ms)
    heard = tab.texts(css("[aria-live]")).join(" ")
    expect tab.address() == "/"
    if night == "night=monday" and good_storms.has(storm) {
      expect not heard.contains(broken) and copied_link(tab).ends_with("/?{night}&storm={storm}")
    } else {
      expect heard.contains(broken) and tab.stored(:local, "diary") == before
      expect tab.texts(css("h2")) == ["Junior House"] and tally(tab)[2] == "12:01"
    }
  }
}

test "the message stays until it's dismissed, and keeps off the house on a sideways phone" {
  set_time_limit(120s)
  tab = open_game("/?storm=12")
  tab.resize(568, 320)
  wait(12s)
  expect not tab.bounding_box(css(".toast")).overlaps(tab.bounding_box(css("#scene")))
  tab.click("Dismiss")
  wait(500ms)
  expect not tab.is_visible(broken)
}
