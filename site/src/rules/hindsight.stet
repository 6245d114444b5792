// What the knock teaches: whether the notes were enough, and whether they were read rightly.
import ./cat
import ./estimate { Estimate }
import ./placement
import ./plan { Plan }
import ./ribbon { Note }
import ./round { Round }
import ./subset { Subset, ways }
import ./what_if { Clash }

// An `untested` clash is the one that the player would have got, by a test that they didn't make.
pub type Hindsight = settled | lucky(choices: Int) | ruled_out(Clash) | miscounted | untested(Clash)

spec fn fitted(game: Round, guess: Subset) -> Bool {
  cat.fits(game.house, game.night.open_windows, game.evidence(), guess)
}

spec fn first_clash(game: Round) -> Note? {
  game.evidence().filter(note => not ribbon.explains(game.house, game.suspects, note)).first()
}

pub fn weigh_notes(game: Round) -> Hindsight? {
  spec is_right = game.suspects == game.answer()
  claim (result is none) == not game.has_knocked
  claim match result {
    none => true
    some(:settled) => is_right
      and every guess: Subset { fitted(game, guess) == (guess == game.suspects) }
    some(:lucky(choices)) => is_right and choices >= 2
    some(:ruled_out(clash)) => {
      not is_right
        and first_clash(game) == clash.note
        and what_if.is_clash(game.house, game.suspects, clash)
    }
    some(:miscounted) => {
      first_clash(game) is none and game.suspects.count() != game.night.open_windows
    }
    some(:untested(clash)) => {
      fitted(game, game.suspects) and is_simplest(game.house, game.suspects, game.answer(), clash)
    }
  }

  windows = try game.revealed()
  (house, chalk, count) = (game.house, game.suspects, game.night.open_windows)
  if chalk == windows {
    choices = choices_left(house, count, game.evidence()).size
    return if choices == 1 { :settled } else { :lucky(choices) }
  }

  if what_if.clashes(house, chalk, game.evidence()).first() is some(oldest) {
    return :ruled_out(oldest)
  }

  if chalk.count() != count { return :miscounted }
  :untested(simplest_test(house, chalk, windows))
}

// The cat's `possibilities`, found quickly. An estimate can only keep a choice, and never drops
// one, so it's proved that none is missing. That there are none too many is tested.
fn choices_left(house: Plan, count: Int, notes: [Note]) -> List<Subset> {
  claim every windows: Subset {
    result.has(windows) or not cat.fits(house, count, notes, windows)
  }

  var choices = placement.all_choices(house, count)
  for doors in Set.of(notes.map(note => note.doors)) {
    (estimate, made) = (Estimate(house, doors), notes.filter(note => note.doors == doors))
    choices.retain(windows => {
      estimate.confirms(house, windows, made)
        or made.all(note => ribbon.explains(house, windows, note))
    })
  }

  choices
}

// The fewest shut doors come first, and then the lowest numbers, compared from the first.
fn effort(house: Plan, doors: Subset) -> (Int, List<Int>) {
  shut = round.shut_doors(house, doors)
  (shut.size, shut)
}

// Under its doors, this is the first hook that tells the chalk from the open windows.
spec fn is_first_difference(house: Plan, chalk: Subset, windows: Subset, clash: Clash) -> Bool {
  ribbon.explains(house, windows, clash.note)
    and what_if.is_clash(house, chalk, clash)
    and every hook in 0..clash.note.hook {
      not cat.tells_apart(house, clash.note.doors, hook, chalk, windows)
    }
}

// This test tells the chalk from the open windows, and none that comes before it does.
spec fn is_simplest(house: Plan, chalk: Subset, windows: Subset, clash: Clash) -> Bool {
  is_first_difference(house, chalk, windows, clash) and every bits in 0..ways(house.doors.size) {
    placement.read_alike(house, windows, chalk, Subset { bits })
      or effort(house, clash.note.doors) <= effort(house, Subset { bits })
  }
}

fn simplest_test(house: Plan, chalk: Subset, windows: Subset) -> Clash {
  claim is_simplest(house, chalk, windows, result)

  var best: Clash? = none
  for bits in 0..ways(house.doors.size) {
    invariant if best is some(clash) { is_first_difference(house, chalk, windows, clash) }
    invariant every done in 0..bits {
      placement.read_alike(house, windows, chalk, Subset { bits: done })
        or (best is some(clash)
          and effort(house, clash.note.doors) <= effort(house, Subset { bits: done }))
    }

    doors = Subset { bits }
    if best is some(found) and effort(house, found.note.doors) <= effort(house, doors) { continue }
    if first_difference(house, chalk, windows, doors) is some(clash) { best = clash }
  }

  best else panic("the open windows can be told from any other choice of as many")
}

fn first_difference(house: Plan, chalk: Subset, windows: Subset, doors: Subset) -> Clash? {
  claim match result {
    none => placement.read_alike(house, windows, chalk, doors)
    some(clash) => clash.note.doors == doors and is_first_difference(house, chalk, windows, clash)
  }

  (imagined, real) = (ribbon.survey(house, chalk, doors), ribbon.survey(house, windows, doors))
  for hook, reading in real {
    if imagined[hook] != reading {
      return Clash { note: Note { doors, hook, reading }, imagined: imagined[hook] }
    }
  }

  none
}
