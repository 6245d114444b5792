// The school cat's advice. She's never told which windows are open, and reasons from the notebook.
import ./placement
import ./plan { Plan }
import ./ribbon { Note, Reading }
import ./subset { Subset, ways }

pub type Advice = watch(doors: Subset, hook: Int) | accuse(bedrooms: Subset)

// She first weighs only tests that are this few doors away, against about this many possibilities.
const near_doors = 3
const sample_size = 24

// This is a choice of `count` windows, and it would have given these notes.
pub spec fn fits(house: Plan, count: Int, notes: [Note], windows: Subset) -> Bool {
  windows.bits < ways(house.bedrooms.size)
    and windows.count() == count
    and every note in notes { ribbon.explains(house, windows, note) }
}

pub spec fn tells_apart(house: Plan, doors: Subset, hook: Int, one: Subset, other: Subset) -> Bool {
  ribbon.reading_at(house, one, doors, hook) != ribbon.reading_at(house, other, doors, hook)
}

spec fn divides(house: Plan, possible: [Subset], doors: Subset, hook: Int) -> Bool {
  any one in possible {
    any other in possible { tells_apart(house, doors, hook, one, other) }
  }
}

// Every choice of `count` windows that would have given these notes.
pub fn possibilities(house: Plan, count: Int, notes: [Note]) -> List<Subset> {
  claim every windows: Subset { result.has(windows) == fits(house, count, notes, windows) }

  placement.all_choices(house, count)
    .filter(windows => { notes.all(note => ribbon.explains(house, windows, note)) })
}

// The possibilities that these new notes leave. They share their doors, so one survey checks them
// all.
pub fn narrowed(house: Plan, possible: [Subset], doors: Subset, notes: [Note]) -> List<Subset> {
  proved require every note in notes { note.doors == doors }
  claim every windows: Subset {
    result.has(windows)
      == (possible.has(windows) and every note in notes { ribbon.explains(house, windows, note) })
  }

  possible.filter(windows => {
    readings = ribbon.survey(house, windows, doors)
    notes.all(note => readings.get(note.hook) == note.reading)
  })
}

// Whether these possibilities disagree about what a test would show.
pub fn is_in_doubt(house: Plan, possible: [Subset], doors: Subset, hook: Int) -> Bool {
  claim result == divides(house, possible, doors, hook)

  first = possible.first() else return false
  reading = ribbon.reading_at(house, first, doors, hook)
  possible.any(windows => ribbon.reading_at(house, windows, doors, hook) != reading)
}

// Returns none if no test could narrow the possibilities, which a fair puzzle never comes to.
pub fn advise(house: Plan, possible: [Subset], doors: Subset, ribbons: [Int]) -> Advice? {
  claim if result is some(:accuse(bedrooms)) { possible == [bedrooms] }
  claim if result is some(:watch(setting, hook)) { divides(house, possible, setting, hook) }

  if possible is [only] { return :accuse(only) }
  sample = possible.chunks(possible.size / sample_size + 1).map(chunk => chunk[0])
  if best_test(house, sample, doors, ribbons, near_doors) is some(advice) { return advice }
  best_test(house, possible, doors, ribbons, house.doors.size)
}

// The test that should tell the most for each minute that it takes.
fn best_test(
  house: Plan,
  possible: [Subset],
  doors: Subset,
  ribbons: [Int],
  most_swings: Int,
) -> Advice? {
  claim result is not some(:accuse(_))
  claim if result is some(:watch(setting, hook)) { divides(house, possible, setting, hook) }

  var best: Advice? = none, best_worth = 0.0
  for bits in 0..ways(house.doors.size) {
    invariant if best is some(:watch(chosen, at)) { divides(house, possible, chosen, at) }

    setting = Subset { bits }
    swings = setting.differences(doors).count()
    if swings > most_swings { continue }
    surveys = possible.map(windows => ribbon.survey(house, windows, setting))
    for hook in 0..house.hooks.size {
      readings = surveys.map(survey => survey[hook])
      if readings.all(reading => reading == readings[0]) { continue }
      minutes = max(swings + (if ribbons.has(hook) { 0 } else { 1 }), 1)
      worth = surprise(readings) / F64(minutes)
      if worth > best_worth { (best, best_worth) = (:watch(setting, hook), worth) }
    }
  }

  best
}

// How many bits are learned by seeing which of these readings is the real one.
fn surprise(readings: [Reading]) -> F64 {
  var bits = 0.0
  for reading in Set.of(readings) {
    share = F64(readings.count(other => other == reading)) / F64(readings.size)
    bits -= share * share.log2()
  }

  bits
}
