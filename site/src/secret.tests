// Until the knock, two storms that have given the same notes have to give the same page.
import test_tabs { BrowserTab, TestColor, css, wait }
import ./helpers { chalk, flip_what_if, open_game, press_row, readings, ribbon, swing }

with test_tabs

const attributes = [
  "class", "style", "title", "aria-label", "aria-pressed", "aria-hidden", "data-tip", "disabled",
]

// A line for this element and for each one inside it, whether or not it shows.
fn markup(tab: BrowserTab, selector: Str) -> List<Text> {
  values = attributes.map(name => tab.attribute(css(selector), name) else "-")
  var lines: List<Text> = ["{selector}: {values.join(" | ")}"]
  for child in 1..=tab.count(css("{selector} > *")) {
    lines.append(markup(tab, "{selector} > :nth-child({child})"))
  }

  lines
}

// Pixels are slow to read, so this shrinks the house to 32 across, and reads them all. Each is a
// blend of everything that's painted in its part of the house.
fn pixels(tab: BrowserTab, canvas: Str) -> List<TestColor> {
  box = tab.bounding_box(css(canvas))
  top = box.height / 2.0 - 88.0
  expect box.width == 128.0
  for room in tab.bounding_boxes(css(".bedroom")) {
    expect top <= room.y - box.y and room.y - box.y + room.height <= top + 176.0
  }

  List.filled_by(32 * 44, at => {
    tab.color_at(css(canvas), 2.0 + 4.0 * F64(at % 32), top + 2.0 + 4.0 * F64(at / 32))
  })
}

data Look { text: Text, markup: List<Text>, backdrop: List<TestColor>, scene: List<TestColor> }

fn look_after_playing(night: Str, storm: Int, moves: fn(BrowserTab)) -> Look {
  tab = open_game("/?night={night}&storm={storm}", browser: "storm {storm}")
  moves(tab)
  tab.click("Ask the cat (2 minutes)")
  for sleeper in ["Ada", "Basil"] { chalk(tab, sleeper) }
  look_and_close(tab)
}

fn look_and_close(tab: BrowserTab) -> Look {
  wait(2s)
  (text, lines) = (tab.screen(), markup(tab, "body"))
  tab.resize(128, 400, pixel_ratio: 0.25)
  wait(1s)
  look = Look {
    text,
    markup: lines,
    backdrop: pixels(tab, "#backdrop"),
    scene: pixels(tab, "#scene"),
  }

  tab.close()
  look
}

fn expect_alike(one: Look, other: Look) {
  expect one.text == other.text
  expect one.markup == other.markup
  expect one.backdrop == other.backdrop
  expect one.scene == other.scene

  // Two blank pages would be alike too.
  expect one.markup.size > 100 and Set.of(one.backdrop).size > 200 and Set.of(one.scene).size > 100
}

// Storm 1 opens Ada's window, and storm 3 opens Dev's.
test "the Lodge looks the same in two storms that have given the same notes" {
  set_time_limit(180s)
  has_what_if = each(false, true)
  looks = [1, 3].map(storm => look_after_playing("monday", storm, tab => {
    if has_what_if { flip_what_if(tab) }
    ribbon(tab, "A")
    swing(tab, 3)
  }))

  expect_alike(looks[0], looks[1])
}

// With no door shut, Dev's draft would pass hook B, and Ada's wouldn't.
test "looking back shows nothing of a test that was never made" {
  set_time_limit(180s)
  looks = [1, 3].map(storm => {
    tab = open_game("/?night=monday&storm={storm}", browser: "storm {storm}")
    flip_what_if(tab)
    chalk(tab, "Cleo")
    ribbon(tab, "A")
    swing(tab, 3)
    ribbon(tab, "B")
    press_row(tab, "none")
    expect readings(tab) == ["B: Not read"]
    look_and_close(tab)
  })

  expect_alike(looks[0], looks[1])
}

// Storm 8 opens Edie's, Finn's, Greta's and Lena's windows, and storm 16 opens the first four.
test "School House looks the same in two storms that have given the same notes" {
  set_time_limit(180s)
  has_what_if = each(false, true)
  looks = [8, 16].map(storm => look_after_playing("sunday", storm, tab => {
    if has_what_if { flip_what_if(tab) }
    ribbon(tab, "A")
    swing(tab, 1)
    ribbon(tab, "D")
  }))

  expect_alike(looks[0], looks[1])
}
