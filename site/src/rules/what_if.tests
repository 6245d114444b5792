import ./helpers { Step, after, wander, windows_of }
import ./houses { Night }
import ./round { Move, Storm }

fn imagine_now(game: Round) -> Imagined { imagine(game, game.doors) }

test "with nothing chalked, only the porches let air through" {
  expect imagine_now(Round(:monday, 1)).drafts.all(draft => draft.puffs == 0)
  expect imagine_now(Round(:tuesday, 1)).readings.all(reading => reading.level == :gale)
}

test "a note clashes by its direction alone" {
  // Air blows east past hook B, from Basil's window to Jun's. From Dev's to Hugo's, it would go
  // west.
  game = after(:thursday, 1, [:ribbon(1), :chalk(3), :chalk(7)])
  [clash] = imagine_now(game).clashes else panic("there should be one clash")
  expect clash.imagined.level == clash.note.reading.level
  expect clash.imagined.heading == :west and clash.note.reading.heading == :east
}

test "of notes made together, the older ribbon's clashes first" {
  (older, newer) = each((0, 2), (2, 0))
  moves: List<Move> = [:ribbon(older), :ribbon(newer), :swing(0), :swing(7), :chalk(0), :chalk(2)]
  found = imagine_now(after(:sunday, 77, moves)).clashes
  expect found.map(clash => clash.note.hook) == [older, newer, older, newer]
}

test "chalking another storm's windows imagines just what that storm's ribbons show" (
  night: Night,
  storm: Storm,
  other_storm: Storm,
  steps: List<Step>,
) {
  set_time_limit(120s)
  var game = wander(night, storm, steps)
  other = wander(night, other_storm, steps)
  for bedroom in windows_of(night, other_storm).members() { game.play(:chalk(bedroom)) }

  imagined = imagine_now(game)
  for hook in other.ribbons {
    expect other.noted(other.doors, hook) == imagined.readings[hook]
  }

  expect imagined.clashes.map(clash => clash.note)
    == game.notes.filter(note => not other.notes.has(note))
  for clash in imagined.clashes {
    expect other.noted(clash.note.doors, clash.note.hook) == clash.imagined
  }

  // Looking back changes the readings, and not what clashes.
  oldest = other.notes.first() else return
  recalled = imagine(game, oldest.doors)
  expect recalled.readings[oldest.hook] == oldest.reading and recalled.clashes == imagined.clashes
}
