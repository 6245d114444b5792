// How a night turned out.
import ./round { Round }

// What became of a bedroom when the caretaker knocked.
pub type Fate = found | woken | missed | slept

table fate_of(is_open: Bool, was_knocked: Bool) -> Fate {
  true  | true  => :found
  false | true  => :woken
  true  | false => :missed
  false | false => :slept
}

fn fate(game: Round, bedroom: Int) -> Fate {
  claim (result is :found | :missed) == game.windows.has(bedroom)
  claim (result is :found | :woken) == game.suspects.has(bedroom)

  fate_of(game.windows.has(bedroom), game.suspects.has(bedroom))
}

// Until the knock, every bedroom looks the same, whatever its window is doing.
pub fn known_fate(game: Round, bedroom: Int) -> Fate {
  if game.has_knocked { fate(game, bedroom) } else { :slept }
}

pub fn bedrooms_that_were(game: Round, wanted: Fate) -> List<Int> {
  claim every bedroom in 0..game.house.bedrooms.size {
    result.has(bedroom) == (fate(game, bedroom) == wanted)
  }

  List
    .filled_by(game.house.bedrooms.size, bedroom => Int(bedroom))
    .filter(bedroom => fate(game, bedroom) == wanted)
}

pub type Stars = Int where 0 <= it <= 3

// The first star is for finding every window, the second for waking nobody else, and the third for
// finishing by Matron's round. Each one needs those before it.
pub fn stars(game: Round) -> Stars {
  claim (result >= 1)
    == (game.has_knocked and every bedroom in 0..32 { fate(game, bedroom) != :missed })

  // Knocking on every door, or rushing a wrong answer, never does as well as being right.
  claim (result >= 2) == (game.has_knocked and game.suspects == game.windows)
  claim (result == 3) == (result >= 2 and game.minutes <= game.night.minutes)

  if not game.has_knocked or not game.suspects.includes(game.windows) { return 0 }
  if game.suspects != game.windows { return 1 }
  if game.minutes > game.night.minutes { 2 } else { 3 }
}
