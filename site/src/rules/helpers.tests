import ./houses { Night }
import ./round { Round, Storm }
import ./subset { Subset }

// Finds out as a player would, by knocking.
pub fn windows_of(night: Night, storm: Storm) -> Subset {
  var game = Round(night, storm)
  game.play(:chalk(0))
  game.play(:knock)
  game.revealed() else panic("the knock revealed nothing")
}
