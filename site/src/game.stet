// The page's state: which night it is, and what the player has done so far. saves.stet keeps it
// between visits, and sharing.stet opens it from a link.
import storage
import ./rules/diary { Attempt, Diary }
import ./rules/houses { Night }
import ./rules/looking_back
import ./rules/round { Move, Round }
import ./rules/subset { Subset }
import ./rules/what_if
import ./saves
import ./sharing

pub var attempt = sharing.opening_attempt() else saves.diary.latest() else fresh_attempt(:monday)

// This is always what replaying the attempt would give. It's kept because that's slow.
pub var tonight = @attempt.replay()
pub live house = @tonight.house

tested claim @tonight == @attempt.replay()

// The picture starts afresh whenever this changes.
pub var rounds_begun = 0

// The doors that the player is looking back at. They're never saved, so each tab has its own.
pub var recalled: Subset? = none

tested claim @recalled != @tonight.doors

// The picture gets its doors and its readings from here.
pub live sight = looking_back.sight(@tonight, @recalled)

pub fn press_row(doors: Subset) {
  claim Round.play never called and Diary.record never called and Diary.start_over never called

  @recalled = looking_back.after_row(@tonight, @recalled, doors)
}

pub fn back_to_now() {
  claim Round.play never called and Diary.record never called and Diary.start_over never called

  @recalled = none
}

// The switch is kept apart from the diary, since it's no move.
live what_if_switch = storage.slot("what_if", false)
pub live is_what_if_on = @what_if_switch.value

// All that What if shows comes from here.
pub live imagined = if @is_what_if_on and not @tonight.has_knocked {
  some(what_if.imagine(@tonight, @sight.doors))
} else {
  none
}

pub fn switch_what_if(is_on: Bool) {
  claim Round.play never called and Diary.record never called and Diary.start_over never called

  @what_if_switch.set(is_on)
}

pub fn fresh_attempt(night: Night) -> Attempt {
  Attempt { night, storm: 1 + Random.below(round.storm_count) }
}

// Picks a night up where it was left.
pub fn go_to(night: Night) {
  if night == @tonight.night { return }
  show(saves.diary.attempt(night) else fresh_attempt(night))
  saves.save_tonight()
}

// Puts an attempt on the screen. If it only adds moves to the one that's there, the round goes on.
pub fn show(chosen: Attempt) {
  if chosen.continues(@attempt) {
    for move in chosen.moves[@attempt.moves.size..] { make(move) }
  } else {
    @tonight = chosen.replay()
    @recalled = none
    @rounds_begun += 1
  }

  @attempt = chosen
}

pub fn play(move: Move) {
  if not looking_back.lets_through(@recalled, move) {
    back_to_now()
    return
  }

  make(move)
  @attempt.moves.push(move)
  saves.save_tonight()
}

fn make(move: Move) {
  @tonight.play(move)
  @recalled = looking_back.after_move(@recalled, move)
}
