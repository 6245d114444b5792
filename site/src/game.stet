// The page's state: which night it is, and what the player has done so far.
import router
import storage
import widgets/dialog
import widgets/toasts
import ./rules/diary { Attempt, Diary }
import ./rules/houses { Night }
import ./rules/looking_back
import ./rules/round { Move, Round, Storm }
import ./rules/subset { Subset }
import ./rules/what_if
import ./saves

pub var attempt = first_attempt()

// This is always what replaying the attempt would give. It's kept because that's slow.
pub var tonight = @attempt.replay()
pub live house = @tonight.house

tested claim @tonight == @attempt.replay()

// The picture starts afresh whenever this changes.
pub var rounds_begun = 0

// The doors that the player is looking back at. They're never saved, so each tab has its own.
pub var recalled: Subset? = none

tested claim @recalled != @tonight.doors

// The picture gets its doors and its readings from here.
pub live sight = looking_back.sight(@tonight, @recalled)

pub fn press_row(doors: Subset) {
  claim Round.play never called and Diary.record never called and Diary.start_over never called

  @recalled = looking_back.after_row(@tonight, @recalled, doors)
}

pub fn back_to_now() {
  claim Round.play never called and Diary.record never called and Diary.start_over never called

  @recalled = none
}

// The switch is kept apart from the diary, since it's no move.
live what_if_switch = storage.slot("what_if", false)
pub live is_what_if_on = @what_if_switch.value

// All that What if shows comes from here.
pub live imagined = if @is_what_if_on and not @tonight.has_knocked {
  some(what_if.imagine(@tonight, @sight.doors))
} else {
  none
}

pub fn switch_what_if(is_on: Bool) {
  claim Round.play never called and Diary.record never called and Diary.start_over never called

  @what_if_switch.set(is_on)
}

fn fresh_attempt(night: Night) -> Attempt {
  Attempt { night, storm: 1 + Random.below(round.storm_count) }
}

fn first_attempt() -> Attempt {
  linked = linked_attempt() else return saves.diary.latest() else fresh_attempt(:monday)
  saves.diary.attempt(linked.night) else linked
}

// An address such as ?night=friday&storm=12 names one puzzle.
fn linked_attempt() -> Attempt? {
  night = try Night.from_name(try router.query("night"))
  storm = try Storm.of(try (try router.query("storm")).to_int())
  Attempt { night, storm }
}

// Gives tonight's address. It saves the puzzle too, since an unplayed one may not be in the diary.
pub fn share() -> Text {
  saves.save_tonight()
  "/?night={@attempt.night.name}&storm={@attempt.storm}"
}

// A link is used once, or else a reload would go back to it from a later night.
task use_up_link {
  if router.query("night") is none and router.query("storm") is none { return }
  linked = linked_attempt() else {
    router.replace("/")
    await say_link_is_broken()
    return
  }

  saves.save_tonight()
  router.replace("/")
  await follow_link(linked.night, linked.storm)
}

// Another tab may change the night while the question shows, so each yes goes back to the diary.
fn follow_link(night: Night, storm: Storm) {
  var in_the_way = try_link(night, storm, none)
  while in_the_way is not none {
    if not await agrees_to_give_up(night) { return }
    in_the_way = try_link(night, storm, in_the_way)
  }
}

fn try_link(night: Night, storm: Storm, agreed: Storm?) -> Storm? {
  saves.write(kept => kept.follow_link(night, storm, agreed))
}

fn agrees_to_give_up(night: Night) -> Bool {
  await dialog.confirm(
    "Give up your {night.day} night?",
    detail: "You’re partway through another storm in this house. Its notebook and chalk would be lost.",
    accept: "Start the new storm",
    decline: "Keep my night",
    is_destructive: true,
  )
}

fn say_link_is_broken() {
  // A screen reader only announces a toast that comes after the page has been drawn.
  await sleep(250ms)

  // It stays until it's dismissed, since a link may be opened long before it's looked at.
  toasts.show(
    "That link is broken, so this isn't the puzzle that was shared.",
    kind: :warning,
    duration: 0s,
  )
}

// Picks a night up where it was left.
pub fn go_to(night: Night) {
  if night == @tonight.night { return }
  show(saves.diary.attempt(night) else fresh_attempt(night))
  saves.save_tonight()
}

// Many storms open the same windows, so this looks for one that doesn't.
pub fn another_storm() {
  given_up = @attempt
  if given_up.is_half_played() { panic("another storm is only offered after the knock") }
  var next = fresh_attempt(@tonight.night)
  while next.replay().repeats(@tonight) { next = fresh_attempt(@tonight.night) }
  saves.write(kept => kept.start_over(given_up, next.storm))
}

// Puts an attempt on the screen. If it only adds moves to the one that's there, the round goes on.
pub fn show(chosen: Attempt) {
  if chosen.continues(@attempt) {
    for move in chosen.moves[@attempt.moves.size..] { make(move) }
  } else {
    @tonight = chosen.replay()
    @recalled = none
    @rounds_begun += 1
  }

  @attempt = chosen
}

pub fn play(move: Move) {
  if not looking_back.lets_through(@recalled, move) {
    back_to_now()
    return
  }

  make(move)
  @attempt.moves.push(move)
  saves.save_tonight()
}

fn make(move: Move) {
  @tonight.play(move)
  @recalled = looking_back.after_move(@recalled, move)
}
