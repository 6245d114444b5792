// Looking back at the doors of a row in the notebook. `recalled` is that row's doors, or none when
// the player is looking at now. Nothing here can change a round.
import ./air
import ./ribbon { Reading }
import ./round { Move, Round }
import ./subset { Subset }

// What's recalled once this row has been pressed.
pub fn after_row(game: Round, recalled: Subset?, row: Subset) -> Subset? {
  claim result is none or result == row
  claim (result is none) == (recalled == row or row == game.doors)

  if recalled == row or row == game.doors { none } else { row }
}

// What's recalled once this move has been pressed for, or has come from another tab.
pub fn after_move(recalled: Subset?, move: Move) -> Subset? {
  claim result is none or (move is :chalk(_) and result == recalled)
  claim if move is :chalk(_) { result == recalled }

  if move is :chalk(_) { recalled } else { none }
}

// Whether a press is made as a move. While the picture shows other doors, its doors and hooks only
// lead back to now.
pub fn lets_through(recalled: Subset?, move: Move) -> Bool {
  claim if recalled is none or move is :chalk(_) | :ask_cat | :knock { result }
  claim if recalled is not none and move is :swing(_) | :ribbon(_) { not result }

  recalled is none or move is not :swing(_) | :ribbon(_)
}

// The doors that the picture shows, and the reading at each hook that has one.
pub data Sight { doors: Subset, readings: List<Reading?> }

pub fn sight(game: Round, recalled: Subset?) -> Sight {
  claim result.doors == (recalled else game.doors)
  claim result.readings.size == game.house.hooks.size

  // Until the knock, it shows just what the notebook has, so nothing is learned for free.
  claim if not game.has_knocked {
    every hook, reading in result.readings { reading == game.noted(result.doors, hook) }
  }

  // Whatever it shows is what the air would really do under those doors.
  claim every hook, link in game.house.hooks {
    if result.readings[hook] is some(reading) {
      ribbon.shows(game.house, reading, air.flow(game.house, game.answer(), result.doors)[link])
    }
  }

  // A ribbon only goes without a reading while the player looks back before the knock.
  claim if recalled is none or game.has_knocked {
    every hook in game.ribbons { result.readings[hook] is not none }
  }

  doors = recalled else game.doors
  Sight {
    doors,
    readings: List.filled_by(game.house.hooks.size, hook => reading_shown(game, doors, hook)),
  }
}

// A ribbon may never have hung under these doors. Until the knock, that reading has to be paid for.
fn reading_shown(game: Round, doors: Subset, hook: Int) -> Reading? {
  if game.noted(doors, hook) is some(reading) { return reading }
  if not game.ribbons.has(hook) { return none }
  ribbon.reading_at(game.house, try game.revealed(), doors, hook)
}
