import ./helpers { Step, wander }
import ./houses { Night }
import ./round { Storm }

const all_open = Subset.of([0, 1, 2])
const first_shut = Subset.of([1, 2])
const second_shut = Subset.of([0, 2])

test "a row looks back, unless it's already pressed or has the doors as they stand" {
  game = wander(:monday, 2, [(true, 0)])
  expect after_row(game, none, all_open) == all_open
  expect after_row(game, all_open, second_shut) == second_shut
  expect after_row(game, all_open, all_open) is none
  expect after_row(game, all_open, first_shut) is none
  expect after_row(game, none, first_shut) is none
}

test "only chalk goes on looking back, and only a door or a hook is held back" {
  moves: List<Move> = [:swing(0), :ribbon(0), :chalk(0), :ask_cat, :knock]
  expect moves.filter(move => after_move(all_open, move) == all_open) == [:chalk(0)]
  expect moves.filter(move => not lets_through(all_open, move)) == [:swing(0), :ribbon(0)]
  expect moves.all(move => lets_through(none, move) and after_move(none, move) is none)
}

test "a ribbon that never hung under the recalled doors has no reading until the knock" {
  // Hook A is read with door 1 shut, and with doors 1 and 2 shut it's left for hook B.
  var game = wander(:monday, 2, [(true, 0), (false, 0), (true, 1), (false, 1)])
  still = Reading { level: :still, heading: none }
  expect sight(game, first_shut) == Sight { doors: first_shut, readings: [still, none] }
  for move in [Move.chalk(1), Move.knock] { game.play(move) }
  expect sight(game, first_shut).readings == [still, still]
  expect sight(game, none) == Sight { doors: all_open, readings: [none, still] }
}

test "looking back shows what swinging the doors back would, less what hasn't been paid for" (
  night: Night,
  storm: Storm,
  steps: List<Step>,
  knocks: Bool,
) {
  set_time_limit(120s)
  var game = wander(night, storm, steps)
  if knocks {
    for move in [Move.chalk(0), Move.knock] { game.play(move) }
  }

  for row in Set.of(game.notes.map(note => note.doors)) {
    var swung = copy game
    for door in game.doors.differences(row).members() { swung.play(:swing(door)) }
    for hook, reading in sight(game, row).readings {
      is_known = knocks or game.notes.any(note => note.doors == row and note.hook == hook)
      expect reading == if is_known { swung.noted(row, hook) } else { none }
    }
  }
}
