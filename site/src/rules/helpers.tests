import random
import ./houses { Night }
import ./placement
import ./plan { Plan }
import ./round { Move, Round, Storm }
import ./subset { Subset }

// Finds out as a player would, by knocking.
pub fn windows_of(night: Night, storm: Storm) -> Subset {
  after(night, storm, [:chalk(0), :knock]).revealed() else panic("the knock revealed nothing")
}

// The windows for storms 1, 2 and so on. Starting every round would take minutes, so this judges
// each placement once, and takes the first fair one in each storm's shuffle.
pub fn every_storm(night: Night) -> List<Subset> {
  house = night.plan()
  choices = placement.all_choices(house, night.open_windows)
  fair = Set.of(choices.filter(windows => placement.is_fair(house, windows)))
  List.filled_by(round.storm_count, index => {
    var shuffled = copy choices, dice = random.new(index + 1)
    dice.shuffle(edit shuffled)
    shuffled.first_where(windows => fair.has(windows)) else panic("no placement is fair")
  })
}

// The first storm for each puzzle that this night can set.
pub fn distinct_storms(night: Night) -> List<Storm> {
  var storms = List<Storm>(), seen = Set<Subset>()
  for index, windows in every_storm(night) {
    if not seen.has(windows) { storms.push(index + 1) }
    seen.add(windows)
  }

  storms
}

// The round that these moves lead to.
pub fn after(night: Night, storm: Storm, moves: [Move]) -> Round {
  var game = Round(night, storm)
  for move in moves { game.play(move) }

  game
}

// A step swings a door if it's true, and otherwise hangs or takes down a ribbon. Its number says
// which.
pub type Step = (Bool, u8)

pub fn move_for(house: Plan, step: Step) -> Move {
  (is_door, which) = (step.0, Int(step.1))
  if is_door { :swing(which % house.doors.size) } else { :ribbon(which % house.hooks.size) }
}

pub fn wander(night: Night, storm: Storm, steps: [Step]) -> Round {
  house = night.plan()
  after(night, storm, steps.map(step => move_for(house, step)))
}
