// The two ways to give up a night's attempt for a new storm, and the rule that guards them both.
import widgets/dialog
import ./game
import ./rules/diary { Attempt }
import ./rules/houses { Night }
import ./rules/round { Storm }
import ./saves

// A night that has been begun, and hasn't come to its knock, is only given up if the player agrees.
// This is proved of every call of `Diary.start_over` on the page. Stet only takes such a claim in
// the page's main file, so app.stet has the line that asks for it.
pub spec fn is_allowed(given_up: Attempt) -> Bool {
  given_up.moves.is_empty() or given_up.moves.has(:knock) or dialog.confirm returned true
}

// Many storms open the same windows, so this looks for one that doesn't.
pub fn another_storm() {
  // This asks no question, and only the outcome has a button for it. But a proof can't see what's
  // drawn, so it's this panic that makes `is_allowed` hold here.
  given_up = game.attempt
  if given_up.is_half_played() { panic("another storm is only offered after the knock") }
  var next = game.fresh_attempt(given_up.night)
  while next.replay().repeats(game.tonight) { next = game.fresh_attempt(given_up.night) }
  saves.write(kept => kept.start_over(given_up, next.storm))
}

// Opens a link's storm, and asks first if that would cost a half-played one. Another tab may change
// the night while the question shows, so each yes goes back to the diary.
pub fn shared_storm(night: Night, storm: Storm) {
  var in_the_way = saves.write(kept => kept.open_storm(night, storm, none))
  while in_the_way is some(asked_about) {
    if not await agrees_to_give_up(night) { return }
    in_the_way = saves.write(kept => kept.open_storm(night, storm, asked_about))
  }
}

fn agrees_to_give_up(night: Night) -> Bool {
  await dialog.confirm(
    "Give up your {night.day} night?",
    detail: "You’re partway through another storm in this house. Its notebook and chalk would be lost.",
    accept: "Start the new storm",
    decline: "Keep my night",
    is_destructive: true,
  )
}
