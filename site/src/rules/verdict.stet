// How a night turned out.
import ./round { Round }

// What became of a bedroom when the caretaker knocked.
pub type Fate = found | woken | missed | slept

table fate_of(is_open: Bool, was_knocked: Bool) -> Fate {
  true  | true  => :found
  false | true  => :woken
  true  | false => :missed
  false | false => :slept
}

// Until the knock, every bedroom looks the same, whatever its window is doing.
pub fn known_fate(game: Round, bedroom: Int) -> Fate {
  claim (result is :found | :missed) == (game.has_knocked and game.answer().has(bedroom))
  claim (result is :found | :woken) == (game.has_knocked and game.suspects.has(bedroom))

  windows = game.revealed() else return :slept
  fate_of(windows.has(bedroom), game.suspects.has(bedroom))
}

pub fn bedrooms_that_were(game: Round, wanted: Fate) -> List<Int> {
  claim every bedroom in 0..game.house.bedrooms.size {
    result.has(bedroom) == (known_fate(game, bedroom) == wanted)
  }

  List
    .filled_by(game.house.bedrooms.size, bedroom => Int(bedroom))
    .filter(bedroom => known_fate(game, bedroom) == wanted)
}

pub type Stars = Int where 0 <= it <= 3

// The first star is for finding every window, the second for waking nobody else, and the third for
// finishing by Matron's round. Each one needs those before it.
pub fn stars(game: Round) -> Stars {
  claim (result >= 1)
    == (game.has_knocked
      and every bedroom in 0..32 { game.suspects.has(bedroom) or not game.answer().has(bedroom) })

  // Knocking on every door, or rushing a wrong answer, never does as well as being right.
  claim (result >= 2) == (game.has_knocked and game.suspects == game.answer())
  claim (result == 3) == (result >= 2 and game.minutes <= game.night.deadline)

  windows = game.revealed() else return 0
  if not game.suspects.includes(windows) { return 0 }
  if game.suspects != windows { return 1 }
  if game.minutes > game.night.deadline { 2 } else { 3 }
}
