// Links to a puzzle, such as /?night=friday&storm=12: copying one, and following one.
import browser
import router
import widgets/toasts
import ./game
import ./rules/diary { Attempt }
import ./rules/houses { Night }
import ./rules/round { Storm }
import ./saves
import ./starting_over

pub fn copy_link() {
  // An unplayed puzzle may not be in the diary yet, and the sender has to come back to it too.
  saves.save_tonight()
  link = "{window.location.origin}/?night={game.attempt.night.name}&storm={game.attempt.storm}"
  if await Clipboard.write(link) {
    toasts.show("Link copied. The same windows will be open for whoever follows it.")
  } else {
    toasts.show("This browser wouldn’t copy the link, which is {link}", duration: 0s)
  }
}

// The puzzle that the page's address names, unplayed.
fn read_link() -> Attempt? {
  night = try Night.from_name(try router.query("night"))
  storm = try Storm.of(try (try router.query("storm")).to_int())
  Attempt { night, storm }
}

// A link's page is first drawn with that night as it was left, since there may be a question to ask
// before its storm can change.
pub fn opening_attempt() -> Attempt? {
  linked = try read_link()
  saves.diary.attempt(linked.night) else linked
}

// This runs once, as the page opens. It clears the address, or else a reload would go back to the
// link from a later night.
task follow_link {
  if router.query("night") is none and router.query("storm") is none { return }
  linked = read_link() else {
    router.replace("/")
    await say_link_is_broken()
    return
  }

  saves.save_tonight()
  router.replace("/")
  await starting_over.shared_storm(linked.night, linked.storm)
}

fn say_link_is_broken() {
  // A screen reader only announces a toast that comes after the page has been drawn.
  await sleep(250ms)

  // It stays until it's dismissed, since a link may be opened long before it's looked at.
  toasts.show(
    "That link is broken, so this isn't the puzzle that was shared.",
    kind: :warning,
    duration: 0s,
  )
}
