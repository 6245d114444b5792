// What a player can count on over several moves. Nothing calls these, and they're here to be
// proved.
part of round

// Whatever else has happened in between, the same door settings give the same readings.
pub proof fn same_doors_read_the_same(earlier: Round, later: Round, hook: Int) {
  require identical(earlier.house, later.house) and earlier.windows == later.windows
  require earlier.doors == later.doors and earlier.ribbons.has(hook) and later.ribbons.has(hook)
  claim earlier.noted(earlier.doors, hook) is not none
  claim earlier.noted(earlier.doors, hook) == later.noted(later.doors, hook)
}

// Once every test has been noted, no other choice of as many windows fits the notebook.
pub proof fn a_full_notebook_has_one_answer(game: Round, guess: Subset) {
  require every bits in 0..ways(game.house.doors.size) {
    every hook in 0..game.house.hooks.size { has_note(game.notes, Subset { bits }, hook) }
  }

  require guess.bits < ways(game.house.bedrooms.size) and guess.count() == game.night.open_windows
  require every note in game.notes { ribbon.explains(game.house, guess, note) }
  claim guess == game.windows

  placement.only_one_fits(game.house, game.windows, guess)
}

// However the night has gone, the player can still get any test into the notebook.
pub fn any_test_can_be_noted(take game: Round, doors: Subset, hook: Int) -> Bool {
  require doors.bits < ways(game.house.doors.size) and 0 <= hook < game.house.hooks.size
  claim result

  for door in 0..game.house.doors.size {
    // A swing moves no other door, so those that have been set stay set.
    invariant every done in 0..door { game.doors.has(done) == doors.has(done) }

    if game.doors.has(door) != doors.has(door) { game.play(:swing(door)) }
  }

  proof subset.same_members_are_equal(game.doors, doors, game.house.doors.size)
  if not game.ribbons.has(hook) { game.play(:ribbon(hook)) }
  game.noted(doors, hook) is not none
}

// Everything but the windows is the same.
spec fn look_alike(one: Round, other: Round) -> Bool {
  identical(Round { ..one, windows: other.windows }, other)
}

pub fn storms_begin_alike(night: Night, one: Storm, other: Storm) -> ProofOnly<Bool> {
  claim result

  (first, second) = (Round(night, one), Round(night, other))
  proof_only(look_alike(first, second))
}

// So long as their notes agree, two storms have the same clock, the same advice and all the rest.
// That leaves `revealed` and `repeats`, which read the windows themselves.
pub fn only_notes_tell_storms_apart(
  take one: Round,
  take other: Round,
  move: Move,
) -> ProofOnly<Bool> {
  proved require look_alike(one, other)
  claim result

  one.play(move)
  other.play(move)

  // The fields are compared one at a time, and the advice a move at a time.
  prove one.night == other.night and identical(one.house, other.house)
  prove one.suspects == other.suspects and one.has_knocked == other.has_knocked
  prove one.doors == other.doors and one.minutes == other.minutes
  prove one.ribbons == other.ribbons
  prove if move == :ask_cat { one.advice == other.advice }
  prove if move == :knock and one.notes == other.notes { one.advice == other.advice }
  prove if move is :swing(_) and one.notes == other.notes { one.advice == other.advice }
  prove if move is :ribbon(_) and one.notes == other.notes { one.advice == other.advice }
  prove if one.notes == other.notes { one.advice == other.advice }
  proof_only(one.notes != other.notes or look_alike(one, other))
}

// What if is the same in two storms that have given the same notes.
pub fn what_if_keeps_the_secret(one: Round, other: Round, doors: Subset) -> Bool {
  proved require look_alike(one, other)
  claim result

  what_if.imagine(one, doors) == what_if.imagine(other, doors)
}

// So is looking back at any doors, until the knock.
pub fn looking_back_keeps_the_secret(one: Round, other: Round, recalled: Subset?) -> Bool {
  proved require look_alike(one, other) and not one.has_knocked
  claim result

  looking_back.sight(one, recalled) == looking_back.sight(other, recalled)
}

// If the chalked windows were the open ones, each ribbon would show just what was imagined.
pub fn what_if_tells_the_truth(game: Round, real: Round, hook: Int) -> Bool {
  proved require identical(real.house, game.house) and real.windows == game.suspects
  proved require real.ribbons.has(hook)
  claim result

  real.noted(real.doors, hook) == what_if.imagine(game, real.doors).readings[hook]
}
