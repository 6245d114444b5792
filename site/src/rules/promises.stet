// What a player can count on over several moves. Nothing calls these, and they're here to be
// proved.
part of round

// Whatever else has happened in between, the same door settings give the same readings.
pub proof fn same_doors_read_the_same(earlier: Round, later: Round, hook: Int) {
  require identical(earlier.house, later.house) and earlier.windows == later.windows
  require earlier.doors == later.doors and earlier.ribbons.has(hook) and later.ribbons.has(hook)
  claim earlier.noted(earlier.doors, hook) is not none
  claim earlier.noted(earlier.doors, hook) == later.noted(later.doors, hook)
}

// Once every test has been noted, no other choice of as many windows fits the notebook.
pub proof fn a_full_notebook_has_one_answer(game: Round, guess: Subset) {
  require every bits in 0..ways(game.house.doors.size) {
    every hook in 0..game.house.hooks.size { has_note(game.notes, Subset { bits }, hook) }
  }

  require guess.bits < ways(game.house.bedrooms.size) and guess.count() == game.night.open_windows
  require every note in game.notes { ribbon.explains(game.house, guess, note) }
  claim guess == game.windows

  prove every bits in 0..ways(game.house.doors.size) {
    placement.read_alike(game.house, game.windows, guess, Subset { bits })
  }

  placement.only_one_fits(game.house, game.windows, guess)
}

// However the night has gone, the player can still get any test into the notebook.
pub fn any_test_can_be_noted(take game: Round, doors: Subset, hook: Int) -> Bool {
  require doors.bits < ways(game.house.doors.size) and 0 <= hook < game.house.hooks.size
  claim result

  for door in 0..game.house.doors.size {
    invariant identical(game.house, (old game).house)
    invariant every done in 0..door { game.doors.has(done) == doors.has(done) }

    if game.doors.has(door) != doors.has(door) { game.play(:swing(door)) }
  }

  proof subset.same_members_are_equal(game.doors, doors, game.house.doors.size)
  if not game.ribbons.has(hook) { game.play(:ribbon(hook)) }
  game.noted(doors, hook) is not none
}
