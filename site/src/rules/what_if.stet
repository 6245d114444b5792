// What the house would be like if just the chalked bedrooms had their windows open.
import ./air { Draft }
import ./plan { Plan }
import ./ribbon { Note, Reading }
import ./round { Round }
import ./subset { Subset }

// What a ribbon really shows, and the other reading that the chalk would give it.
pub data Clash { note: Note, imagined: Reading }

pub spec fn is_clash(house: Plan, chalk: Subset, clash: Clash) -> Bool {
  ribbon.reading_at(house, chalk, clash.note.doors, clash.note.hook) == clash.imagined
    and clash.imagined != clash.note.reading
}

// The notes that this chalk doesn't explain, in the notebook's order.
pub fn clashes(house: Plan, chalk: Subset, notes: [Note]) -> List<Clash> {
  claim result.map(clash => clash.note)
    == notes.filter(note => not ribbon.explains(house, chalk, note))
  claim every clash in result { is_clash(house, chalk, clash) }

  var found = List<Clash>()
  for note in notes {
    imagined =
      ribbon.reading_at(house, chalk, note.doors, note.hook) else panic("there's no such hook")
    if imagined != note.reading { found.push(Clash { note, imagined }) }
  }

  found
}

// There's a draft for each link and a reading for each hook, under the doors that are shown.
pub data Imagined { drafts: List<Draft>, readings: List<Reading>, clashes: List<Clash> }

pub fn imagine(game: Round, doors: Subset) -> Imagined {
  claim result.drafts == air.flow(game.house, game.suspects, doors)
  claim result.readings.size == game.house.hooks.size
  claim every hook, link in game.house.hooks {
    ribbon.shows(game.house, result.readings[hook], result.drafts[link])
  }

  claim result.clashes == clashes(game.house, game.suspects, game.notes)

  // The player is never talked out of the right answer, by a clash or by a ribbon that disagrees.
  claim if game.suspects == game.answer() {
    result.clashes.is_empty() and every hook, reading in result.readings {
      game.noted(doors, hook) is none or game.noted(doors, hook) == reading
    }
  }

  Imagined {
    drafts: air.flow(game.house, game.suspects, doors),
    readings: ribbon.survey(game.house, game.suspects, doors),
    clashes: clashes(game.house, game.suspects, game.notes),
  }
}
