// The page's state: which night it is, and what the player has done so far.
import router
import ./rules/houses { Night }
import ./rules/round { Move, Round, Storm }

pub var tonight = linked_round() else Round(:monday, any_storm())
pub live house = @tonight.house
pub var last_move: Move? = none

// The picture starts afresh whenever this changes.
pub var rounds_begun = 0

fn any_storm() -> Storm { 1 + Random.below(round.storm_count) }

// An address such as ?night=friday&storm=12 names one puzzle.
fn linked_round() -> Round? {
  night = try Night.from_name(try router.query("night"))
  Round(night, try Storm.of(try (try router.query("storm")).to_int()))
}

pub fn begin(night: Night) {
  @tonight = Round(night, any_storm())
  @last_move = none
  @rounds_begun += 1
}

pub fn play(move: Move) {
  @tonight.play(move)
  @last_move = move
}
