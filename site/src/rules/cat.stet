// The school cat's advice. She's never told which windows are open, and reasons from the notebook.
import ./placement
import ./plan { Plan }
import ./ribbon { Note, Reading }
import ./subset { Subset, ways }

pub type Advice = watch(doors: Subset, hook: Int) | accuse(bedrooms: Subset)

// She first weighs only tests that are this few doors away, against about this many possibilities.
const near_doors = 3
const sample_size = 24

// This is a choice of `count` windows, and it would have given these notes.
pub spec fn fits(house: Plan, count: Int, notes: [Note], windows: Subset) -> Bool {
  windows.bits < ways(house.bedrooms.size)
    and windows.count() == count
    and every note in notes { ribbon.explains(house, windows, note) }
}

pub spec fn tells_apart(house: Plan, doors: Subset, hook: Int, one: Subset, other: Subset) -> Bool {
  ribbon.reading_at(house, one, doors, hook) != ribbon.reading_at(house, other, doors, hook)
}

// Every choice of `count` windows that would have given these notes.
pub fn possibilities(house: Plan, count: Int, notes: [Note]) -> List<Subset> {
  placement.all_choices(house, count)
    .filter(windows => { notes.all(note => ribbon.explains(house, windows, note)) })
}

// Returns none if no test could narrow the possibilities, which a fair puzzle never comes to.
pub fn advise(house: Plan, possible: [Subset], doors: Subset, ribbons: [Int]) -> Advice? {
  claim if result is some(:accuse(bedrooms)) { possible == [bedrooms] }

  if possible is [only] { return :accuse(only) }
  sample = possible.chunks(possible.size / sample_size + 1).map(chunk => chunk[0])
  if best_test(house, sample, doors, ribbons, near_doors) is some(advice) { return advice }
  best_test(house, possible, doors, ribbons, house.doors.size)
}

// The test that should tell the most for each minute that it takes.
fn best_test(
  house: Plan,
  possible: [Subset],
  doors: Subset,
  ribbons: [Int],
  most_swings: Int,
) -> Advice? {
  claim result is not some(:accuse(_))

  var best: Advice? = none, best_worth = 0.0
  for bits in 0..ways(house.doors.size) {
    setting = Subset { bits }
    swings = setting.differences(doors).count()
    if swings > most_swings { continue }
    surveys = possible.map(windows => ribbon.survey(house, windows, setting))
    for hook in 0..house.hooks.size {
      minutes = max(swings + (if ribbons.has(hook) { 0 } else { 1 }), 1)
      worth = surprise(surveys.map(survey => survey[hook])) / F64(minutes)
      if worth > best_worth { (best, best_worth) = (:watch(setting, hook), worth) }
    }
  }

  best
}

// How many bits are learned by seeing which of these readings is the real one.
fn surprise(readings: [Reading]) -> F64 {
  var bits = 0.0
  for reading in Set.of(readings) {
    share = F64(readings.count(other => other == reading)) / F64(readings.size)
    bits -= share * share.log2()
  }

  bits
}
