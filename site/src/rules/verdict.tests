// Plays Tuesday, taking this many minutes, and knocks on some of the open rooms and the shut ones.
fn knock(on_open: Int, on_shut: Int, minutes: Int = 0) -> Round {
  var game = Round(:tuesday, 1)
  for _ in 0..minutes { game.play(:swing(0)) }
  (open, shut) = ([0, 6].list(), [1, 2, 3, 4, 5, 7].list())
  for bedroom in open[..on_open] + shut[..on_shut] { game.play(:chalk(bedroom)) }
  game.play(:knock)
  game
}

expect stars(knock(1, 0)) == 0
expect stars(knock(2, 1)) == 1
expect stars(knock(2, 6)) == 1

test "the third star lasts until the very minute of Matron's round" {
  limit = Round(:tuesday, 1).night.deadline
  expect stars(knock(2, 0, minutes: limit)) == 3
  expect stars(knock(2, 0, minutes: limit + 1)) == 2
}

test "each bedroom has one fate" {
  game = knock(1, 2)
  expect Fate.all.map(wanted => bedrooms_that_were(game, wanted).size) == [1, 2, 1, 4]
}
