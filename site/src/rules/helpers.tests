import random
import ./houses { Night }
import ./placement
import ./round { Round, Storm }
import ./subset { Subset }

// Finds out as a player would, by knocking.
pub fn windows_of(night: Night, storm: Storm) -> Subset {
  var game = Round(night, storm)
  game.play(:chalk(0))
  game.play(:knock)
  game.revealed() else panic("the knock revealed nothing")
}

// The windows for storms 1, 2 and so on. Starting every round would take minutes, so this judges
// each placement once, and takes the first fair one in each storm's shuffle.
pub fn every_storm(night: Night) -> List<Subset> {
  house = night.plan()
  choices = placement.all_choices(house, night.open_windows)
  fair = Set.of(choices.filter(windows => placement.is_fair(house, windows)))
  List.filled_by(round.storm_count, index => {
    var shuffled = copy choices, dice = random.new(index + 1)
    dice.shuffle(edit shuffled)
    shuffled.first_where(windows => fair.has(windows)) else panic("no placement is fair")
  })
}

// The first storm for each puzzle that this night can set.
pub fn distinct_storms(night: Night) -> List<Storm> {
  var storms = List<Storm>(), seen = Set<Subset>()
  for index, windows in every_storm(night) {
    if not seen.has(windows) { storms.push(index + 1) }
    seen.add(windows)
  }

  storms
}

// Each step swings a door if it's true, and otherwise hangs or takes down a ribbon.
pub fn wander(night: Night, storm: Storm, steps: [(Bool, u8)]) -> Round {
  var game = Round(night, storm)
  (doors, hooks) = (game.house.doors.size, game.house.hooks.size)
  for (is_door, which) in steps {
    game.play(if is_door { :swing(Int(which) % doors) } else { :ribbon(Int(which) % hooks) })
  }

  game
}
