// The page's state: which night it is, and what the player has done so far.
import ./rules/houses { Night }
import ./rules/round { Round, Storm }

pub var tonight = Round(:monday, any_storm())

// The picture starts afresh whenever this changes.
pub var rounds_begun = 0

fn any_storm() -> Storm { 1 + Random.below(round.storm_count) }

pub fn begin(night: Night) {
  @tonight = Round(night, any_storm())
  @rounds_begun += 1
}
