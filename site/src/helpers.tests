// What the page's tests share.
import test_tabs { BoundingBox, BrowserTab, TestColor, css, open_blank_tab, wait }

// Opening the page.

// Basil's window is open. His room lies between door 1 and hook B, and the porch is west of hook A.
pub const basils_night = "/?night=monday&storm=2"

// Opens a puzzle at a low frame rate, since every frame of a test has to be painted.
pub fn open_game(address: Str, browser: Str = "tab") -> BrowserTab {
  tab = open_blank_tab(browser: browser)
  tab.set_frame_rate(4)
  tab.visit(address)
  wait(500ms)
  tab
}

// Basil's night at 12:02, with a ribbon on A, and the rows "1" and "none" in the notebook.
pub fn with_door_1_shut() -> BrowserTab {
  tab = open_game(basils_night)
  ribbon(tab, "A")
  swing(tab, 1)
  tab
}

// Playing.

pub fn choose_night(tab: BrowserTab, day: Str) { tab.click(css("[role=tab]:has([title={day}])")) }
pub fn swing(tab: BrowserTab, door: Int) { tab.click("Door {door} open") }
pub fn ribbon(tab: BrowserTab, hook: Str) { tab.click("Ribbon on hook {hook}") }
pub fn chalk(tab: BrowserTab, sleeper: Str) { tab.click("Chalk {sleeper}’s room") }
pub fn flip_what_if(tab: BrowserTab) { tab.click("What if?") }
pub fn row(doors: Str) -> Text { css(".notebook button", text: doors) }
pub fn press_row(tab: BrowserTab, doors: Str) { tab.click(row(doors)) }

// Chalks these sleepers, who have to be the only ones, and knocks.
pub fn knock_on(tab: BrowserTab, sleepers: [Text]) {
  for sleeper in sleepers { chalk(tab, sleeper) }
  tab.click("Knock on {sleepers.size.with_noun("door", "doors")}")
}

// Reading the page.

pub fn readings(tab: BrowserTab) -> List<Text> { tab.texts(css(".tag:not(.pencil) .sr-only")) }
pub fn shut_doors(tab: BrowserTab) -> List<Text> { tab.texts(css(".door[aria-pressed=false]")) }

// The open windows, the spare ribbons and the time.
pub fn tally(tab: BrowserTab) -> List<Text> { tab.texts(css(".tally dd")) }

// It's read from its live region, as a screen reader would hear it.
pub fn notice_text(tab: BrowserTab) -> Text { tab.texts(css(".notice[aria-live] p")).join("") }

// What the moving picture has painted at this offset from the middle of a control.
pub fn color_near(tab: BrowserTab, target: Str, right: F64, down: F64) -> TestColor {
  (box, canvas) = (tab.bounding_box(target), tab.bounding_box(css("#scene")))
  tab.color_at(
    css("#scene"),
    box.x + box.width / 2.0 + right - canvas.x,
    box.y + box.height / 2.0 + down - canvas.y,
  )
}

// Links.

pub const question = "Give up your Monday night?"

pub fn copied_link(tab: BrowserTab) -> Text {
  tab.click("Copy a link to this puzzle")
  tab.copied() else panic("nothing was copied")
}

// The saved diary.

// A diary with one night in it, as the first release wrote it. It's spelled out, and not encoded by
// today's code, so that a change to the format fails the tests.
pub fn diary_json(night: Str, storm: Int, moves: Str, best: Int) -> Text {
  attempt = "\{\"night\":\"{night}\",\"storm\":{storm},\"moves\":{moves}}"
  "\{\"entries\":[\{\"attempt\":{attempt},\"best\":{best}}]}"
}

// Screens.

// Phones held sideways and upright, less the browser's own bars, and then a tablet and a laptop.
pub const screens = [
  (740, 360), (568, 320), (932, 430), (360, 740), (375, 553), (320, 450), (768, 1024), (1280, 720),
]

// The windows that leave the picture least room, in each layout. The first is 320 by 256, less a
// scroll bar.
pub const tight_windows = [(305, 256), (324, 256), (345, 256), (568, 256)]

// This waits a frame, for the picture and its labels to follow.
pub fn resize(tab: BrowserTab, width: Int, height: Int) {
  tab.resize(width, height)
  wait(250ms)
}

pub fn screen_box(width: Int, height: Int) -> BoundingBox {
  BoundingBox { x: 0.0, y: 0.0, width: F64(width), height: F64(height) }
}

// The box is between the frame's left and right edges, however the page is scrolled.
pub fn fits_across(box: BoundingBox, frame: BoundingBox) -> Bool {
  frame.x <= box.x and box.x + box.width <= frame.x + frame.width
}

pub fn is_within(box: BoundingBox, frame: BoundingBox) -> Bool {
  fits_across(box, frame) and frame.y <= box.y and box.y + box.height <= frame.y + frame.height
}

// A browser scrolls by whole pixels, so it may leave part of one above or below the screen.
pub fn is_scrolled_into_view(box: BoundingBox, width: Int, height: Int) -> Bool {
  is_within(box, BoundingBox { ..screen_box(width, height), y: -0.99, height: F64(height) + 1.98 })
}

// No label is cut off or covers another, at the size that the window now has.
pub fn expect_labels_clear(tab: BrowserTab) {
  expect not tab.overflows_horizontally(css(".week"))
  picture = tab.bounding_box(css("#scene"))
  labels = tab.bounding_boxes(css(".name, .tag, .fitting span, .vane"))
  for index, label in labels {
    expect is_within(label, picture)
    for other in labels[..index] { expect not label.overlaps(other) }
  }
}
