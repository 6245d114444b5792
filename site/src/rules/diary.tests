// Saves and links hold only a night, a storm's number and the moves. The answers here are those
// that the page has always given, so if one changes, so does a puzzle that someone has saved or
// shared.
import crc
import random
import ./cat { Advice }
import ./helpers { every_storm, windows_of }
import ./ribbon { Note }
import ./subset { Subset, ways }

// The bedrooms that the first, second and last storms open.
fn some_storms(night: Night) -> List<List<Int>> {
  [1, 2, 9999].map(storm => windows_of(night, storm).members())
}

test some_storms {
  :monday    => [[0], [1], [1]]
  :tuesday   => [[0, 6], [5, 6], [2, 7]]
  :wednesday => [[2, 3, 6], [2, 5, 10], [2, 3, 8]]
  :thursday  => [[1, 9], [1, 6], [4, 11]]
  :friday    => [[2, 3, 6], [2, 5, 10], [2, 3, 8]]
  :saturday  => [[0, 3, 4], [0, 2, 9], [7, 8, 9]]
  :sunday    => [[0, 2, 3, 11], [0, 4, 7, 8], [2, 3, 6, 7]]
}

fn checksum(lines: [Text]) -> u32 { crc.crc32(0, lines.join("\n")) }

table storms_checksum(night: Night) -> u32 {
  :monday    => 3_834_635_343
  :tuesday   => 131_577_377
  :wednesday => 152_935_526
  :thursday  => 1_326_091_626
  :friday    => 1_350_877_136
  :saturday  => 1_461_805_017
  :sunday    => 2_410_948_952
}

test "every storm opens the windows that it always has" {
  set_time_limit(120s)
  night = Night.all[each(0..7)]
  storms = every_storm(night)
  expect checksum(storms.map(windows => "{windows.bits}")) == storms_checksum(night)
  for storm in 1..=round.storm_count by 199 { expect windows_of(night, storm) == storms[storm - 1] }
}

table readings_checksum(night: Night) -> u32 {
  :monday    => 444_715_868
  :tuesday   => 423_133_407
  :wednesday => 2_957_722_212
  :thursday  => 3_304_367_557
  :friday    => 919_648_387
  :saturday  => 3_411_774_367
  :sunday    => 1_390_499_960
}

// A saved move names a door or a hook by its number, so those mustn't be renumbered either.
test "each door and hook gives the readings that it always has" {
  night = Night.all[each(0..7)]
  (house, windows) = (night.plan(), windows_of(night, 1))
  lines = List.filled_by(ways(house.doors.size), bits => {
    readings = ribbon.survey(house, windows, Subset { bits: u32(bits) })
    readings.map(reading => "{reading.level.name} {reading.heading?.name else ""}").join(",")
  })

  expect checksum(lines) == readings_checksum(night)
}

// Wanders as the first release let a player, who could only ask again once her test was noted.
fn first_release_night(night: Night, storm: Storm) -> Attempt {
  var attempt = Attempt { night, storm }, game = Round(night, storm), dice = random.new(storm)
  var unfollowed: Advice? = none
  for _ in 0..3 * storm {
    move: Move = match dice.below(3) {
      0 if unfollowed is none => :ask_cat
      1 => :swing(dice.below(game.house.doors.size))
      else => :ribbon(dice.below(game.house.hooks.size))
    }

    game.play(move)
    attempt.moves.push(move)
    if move == :ask_cat { unfollowed = game.advice }
    if unfollowed is some(advice) and game.step_toward(advice) is none { unfollowed = none }
  }

  for bedroom in windows_of(night, storm).members() { attempt.moves.push(:chalk(bedroom)) }
  attempt.moves.push(:knock)
  attempt
}

// The checksum is the first release's own.
test "a night that was saved with hints keeps its notebook, clock and stars" {
  set_time_limit(120s)
  var lines = List<Text>()
  for night in Night.all {
    for storm in 1..=12 {
      game = first_release_night(night, storm).replay()
      lines.push("{game.minutes} minutes, {verdict.stars(game)} stars")
      for Note { doors, hook, reading } in game.notes {
        lines.push("{doors.bits} {hook} {reading.level.name} {reading.heading?.name else ""}")
      }
    }
  }

  expect checksum(lines) == 4_191_069_540
}
