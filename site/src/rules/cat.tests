import ./helpers { Step, distinct_storms, move_for, wander }
import ./houses { Night }
import ./round { Round, Storm }
import ./verdict

// Plays as the cat would, without spending the time to ask her.
fn think_like_the_cat(night: Night, storm: Storm) -> Round {
  var game = Round(night, storm)
  while not game.has_knocked {
    possible = possibilities(game.house, night.open_windows, game.notes)
    advice = advise(game.house, possible, game.doors, game.ribbons) else panic("the cat is stumped")
    while game.step_toward(advice) is some(move) { game.play(move) }
  }

  game
}

test "a draft at the Lodge's first hook but not its second leaves the first two bedrooms" {
  var game = Round(:monday, 2)
  game.play(:ribbon(0))
  expect possibilities(game.house, 1, game.notes).size == 4
  game.play(:ribbon(1))
  expect possibilities(game.house, 1, game.notes) == [Subset.of([0]), Subset.of([1])]
}

test "reasoning from the ribbons alone earns three stars, in every puzzle" {
  set_time_limit(240s)
  night = Night.all[each(0..7)]
  for storm in distinct_storms(night) {
    expect verdict.stars(think_like_the_cat(night, storm)) == 3
  }
}

test "advice is paid for once, and lasts until it has been followed" {
  var game = Round(:monday, 2)
  for _ in 0..2 { game.play(:ask_cat) }
  expect game.minutes == 2 and game.advice == :watch(game.doors, 1)
  game.play(:ribbon(0))
  expect game.advice is not none
  game.play(:ribbon(1))
  expect game.advice is none
}

type Wandering = List<Step> where it.size <= 12

// The claims would let her take two minutes and say nothing, or name a test that tells nothing.
test "whatever the player has tried, following the cat rules something out" (
  night: Night,
  storm: Storm,
  steps: Wandering,
) {
  set_time_limit(120s)
  var game = wander(night, storm, steps)
  before = possibilities(game.house, night.open_windows, game.notes).size
  game.play(:ask_cat)
  advice = game.advice else panic("the cat is stumped")
  while game.step_toward(advice) is some(move) { game.play(move) }
  if before == 1 {
    expect verdict.stars(game) >= 2
  } else {
    expect possibilities(game.house, night.open_windows, game.notes).size < before
  }
}

// Works out from the whole notebook which readings a test could still give.
fn readings_left(game: Round, doors: Subset, hook: Int) -> Set<Reading> {
  possible = possibilities(game.house, game.night.open_windows, game.notes)
  Set.of(possible.map(windows => ribbon.survey(game.house, windows, doors)[hook]))
}

test "wherever the player wanders, her test stands just while its reading is in doubt" (
  night: Night,
  storm: Storm,
  steps: Wandering,
) {
  set_time_limit(120s)
  var game = Round(night, storm)
  for step in steps {
    game.play(:ask_cat)
    advice = game.advice else panic("the cat is stumped")
    game.play(move_for(game.house, step))
    if advice is :watch(setting, hook) and readings_left(game, setting, hook).size == 1 {
      expect game.advice is none
    } else {
      expect game.advice == advice
    }
  }
}
