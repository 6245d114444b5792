import ./helpers { Step, move_for, wander, windows_of }
import ./houses { Night }
import ./round { Move, Storm }

// Every list of this many doors, from `first` on, in the order that a dictionary would have them.
fn door_lists(size: Int, first: Int, doors: Int) -> List<List<Int>> {
  if size == 0 { return [[]] }
  var lists = List<List<Int>>()
  for door in first..doors {
    for rest in door_lists(size - 1, door + 1, doors) { lists.push([door].list() + rest) }
  }

  lists
}

fn clash_with(house: Plan, chalk: Subset, note: Note) -> Clash? {
  imagined = ribbon.survey(house, chalk, note.doors)[note.hook]
  if imagined == note.reading { none } else { Clash { note, imagined } }
}

// The five cases, done slowly, from a round that's about to be knocked.
fn slow_model(game: Round, windows: Subset) -> Hindsight {
  (house, chalk, count) = (game.house, game.suspects, game.night.open_windows)
  if chalk == windows {
    others = cat.possibilities(house, count, game.notes).count(choice => choice != chalk)
    return if others == 0 { :settled } else { :lucky(others + 1) }
  }

  for note in game.notes {
    if clash_with(house, chalk, note) is some(clash) { return :ruled_out(clash) }
  }

  if chalk.count() != count { return :miscounted }
  for size in 0..=house.doors.size {
    for shut in door_lists(size, 0, house.doors.size) {
      doors = round.every_door(house).differences(Subset.of(shut))
      for hook, reading in ribbon.survey(house, windows, doors) {
        if clash_with(house, chalk, Note { doors, hook, reading }) is some(clash) {
          return :untested(clash)
        }
      }
    }
  }

  panic("no test tells them apart")
}

type Guess = right | fitting(u16) | wild(u16)

test "hindsight agrees with a slow model, and no move after the knock changes it" (
  night: Night,
  storm: Storm,
  steps: List<Step>,
  guess: Guess,
  later: List<Step>,
) {
  set_time_limit(120s)
  var game = wander(night, storm, steps)
  (house, windows) = (game.house, windows_of(night, storm))
  chalk = match guess {
    :right => windows
    :fitting(which) => {
      possible = cat.possibilities(house, night.open_windows, game.notes)
      possible[Int(which) % possible.size]
    }
    :wild(bits) => Subset { bits: 1 + u32(bits) % (ways(house.bedrooms.size) - 1) }
  }

  for bedroom in chalk.members() { game.play(:chalk(bedroom)) }
  expect weigh_notes(game) is none
  expected = slow_model(game, windows)
  game.play(:knock)
  expect weigh_notes(game) == expected

  // These are the largest house's moves, so some name a door or a hook that this one hasn't got.
  largest = Night.sunday.plan()
  for step in later { game.play(move_for(largest, step)) }
  for move in [Move.chalk(0), Move.ask_cat, Move.knock] { game.play(move) }
  expect weigh_notes(game) == expected
}

test "with no notes, every wrong choice gets the slow model's test" {
  set_time_limit(120s)
  night = Night.all[each(0..7)]
  (fresh, windows) = (Round(night, 77), windows_of(night, 77))
  for chalk in placement.all_choices(fresh.house, night.open_windows) {
    var game = copy fresh
    for bedroom in chalk.members() { game.play(:chalk(bedroom)) }
    expected = slow_model(game, windows)
    game.play(:knock)
    expect weigh_notes(game) == expected
  }
}

// Doors 1 and 8 come before doors 2 and 3, though their bits make a larger number.
expect effort(Night.sunday.plan(), Subset { bits: 0b0111_1110 })
  < effort(Night.sunday.plan(), Subset { bits: 0b1111_1001 })

// With both porches open, hook C reads Gale whichever windows are open. With doors 5 and 6 shut,
// hook E is sealed in with two windy bedrooms, and reads Still.
test "a hundred notes that rule nothing out leave all of Sunday's choices" {
  var game = Round(:sunday, 77)
  for (hook, doors) in [(2, [1, 2, 3, 6, 4, 5]), (4, [0, 1, 2, 3, 6, 7])] {
    game.play(:ribbon(hook))
    for step in 1..64 { game.play(:swing(doors[step.trailing_zeros()])) }
    game.play(:ribbon(hook))
    if game.doors.has(4) { game.play(:swing(4)) }
  }

  for bedroom in windows_of(:sunday, 77).members() { game.play(:chalk(bedroom)) }
  game.play(:knock)
  expect game.evidence().size == 128 and weigh_notes(game) == :lucky(495)
}
