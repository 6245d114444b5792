import test_tabs { BrowserTab, TestColor, css, open_blank_tab, wait }

// Basil's window is open. His room lies between door 1 and hook B, and the porch is west of hook A.
pub const basils_night = "/?night=monday&storm=2"

// Phones held sideways and upright, less the browser's own bars, and then a tablet and a laptop.
pub const screens = [
  (740, 360), (568, 320), (932, 430), (360, 740), (375, 553), (320, 450), (768, 1024), (1280, 720),
]

// The windows that leave the picture least room, in each layout. The first is 320 by 256, less a
// scroll bar.
pub const tight_windows = [(305, 256), (324, 256), (345, 256), (568, 256)]

// Opens a puzzle at a low frame rate, since every frame of a test has to be painted.
pub fn open_game(address: Str, browser: Str = "tab") -> BrowserTab {
  tab = open_blank_tab(browser: browser)
  tab.set_frame_rate(4)
  tab.visit(address)
  wait(500ms)
  tab
}

pub fn choose_night(tab: BrowserTab, day: Str) { tab.click(css("[role=tab]:has([title={day}])")) }
pub fn swing(tab: BrowserTab, door: Int) { tab.click("Door {door} open") }
pub fn ribbon(tab: BrowserTab, hook: Str) { tab.click("Ribbon on hook {hook}") }
pub fn chalk(tab: BrowserTab, sleeper: Str) { tab.click("Chalk {sleeper}’s room") }
pub fn flip_what_if(tab: BrowserTab) { tab.click("What if?") }
pub fn readings(tab: BrowserTab) -> List<Text> { tab.texts(css(".tag:not(.pencil) .sr-only")) }

// The open windows, the spare ribbons and the time.
pub fn tally(tab: BrowserTab) -> List<Text> { tab.texts(css(".tally dd")) }

// What the moving picture has painted at this offset from the middle of a control.
pub fn color_near(tab: BrowserTab, target: Str, right: F64, down: F64) -> TestColor {
  (box, canvas) = (tab.bounding_box(target), tab.bounding_box(css("#scene")))
  tab.color_at(
    css("#scene"),
    box.x + box.width / 2.0 + right - canvas.x,
    box.y + box.height / 2.0 + down - canvas.y,
  )
}

// Basil's night at 12:02, with a ribbon on A, and the rows "1" and "none" in the notebook.
pub fn with_door_1_shut() -> BrowserTab {
  tab = open_game(basils_night)
  ribbon(tab, "A")
  swing(tab, 1)
  tab
}

pub fn row(doors: Str) -> Text { css(".notebook button", text: doors) }
pub fn press_row(tab: BrowserTab, doors: Str) { tab.click(row(doors)) }
pub fn shut_doors(tab: BrowserTab) -> List<Text> { tab.texts(css(".door[aria-pressed=false]")) }

// It's read from its live region, as a screen reader would hear it.
pub fn notice(tab: BrowserTab) -> Text { tab.texts(css(".notice[aria-live] p")).join("") }
