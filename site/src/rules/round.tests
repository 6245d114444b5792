import ./air
import ./helpers { Step, after, distinct_storms, move_for }

test "a door or a ribbon takes a minute, but chalk and taking a ribbon down are free" {
  expect after(:tuesday, 1, [:swing(0), :ribbon(1), :ribbon(1), :chalk(2), :swing(0)]).minutes == 3
}

test "with no ribbon to spare, the oldest one moves" {
  expect after(:tuesday, 1, [:ribbon(1), :ribbon(0), :ribbon(2)]).ribbons == [0, 2]
}

test "the notebook has only what a ribbon has shown, and has it once" {
  game = after(:tuesday, 1, [:swing(1), :ribbon(2), :swing(0), :swing(0)])
  expect game.notes.map(note => (note.doors.members(), note.hook)) == [([0, 2, 3], 2), ([2, 3], 2)]
}

test "there's no knocking until a door is chalked" {
  expect not after(:tuesday, 1, [:chalk(3), :chalk(3), :knock]).has_knocked
  expect after(:tuesday, 1, [:chalk(3), :knock]).has_knocked
}

test "a move that names nothing in the house is ignored" {
  expect after(:tuesday, 1, [:swing(4), :swing(-1), :ribbon(3), :chalk(8), :chalk(99)])
    == after(:tuesday, 1, [])
}

test "a ribbon never disagrees with its earlier note" (
  night: Night,
  storm: Storm,
  steps: List<Step>,
) {
  set_time_limit(120s)
  var game = Round(night, storm)
  for step in steps {
    game.play(move_for(game.house, step))
    readings = ribbon.survey(game.house, game.windows, game.doors)
    for hook in game.ribbons { expect game.noted(game.doors, hook) == readings[hook] }
  }
}

test "the knock sends air through every open window, however the doors were left" {
  set_time_limit(120s)
  night = Night.all[each(0..7)]
  for storm in distinct_storms(night) {
    var game = Round(night, storm)
    for door in 0..game.house.doors.size { game.play(:swing(door)) }
    game.play(:chalk(0))
    game.play(:knock)
    drafts = air.flow(game.house, game.windows, game.doors)
    for bedroom in game.windows.members() {
      expect ribbon.level_of(drafts[game.house.bedrooms[bedroom].opening].puffs) != :still
    }
  }
}
