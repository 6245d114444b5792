// Chooses which windows are open, so that the puzzle always has a single answer.
import random
import ./air { Draft, one_window }
import ./plan { Link, Plan }
import ./ribbon
import ./subset { Subset, ways }

// Some setting of the doors makes a ribbon on some hook read differently.
spec fn some_test_tells_apart(house: Plan, one: Subset, other: Subset) -> Bool {
  any bits in 0..ways(house.doors.size) { some_ribbon_differs(house, one, other, Subset { bits }) }
}

spec fn some_ribbon_differs(house: Plan, one: Subset, other: Subset, doors: Subset) -> Bool {
  any link in house.hooks {
    ribbon.read(house.links[link], air.flow(house, one, doors)[link])
      != ribbon.read(house.links[link], air.flow(house, other, doors)[link])
  }
}

// These windows can be told from every other choice of as many, and so from their neighbors.
pub spec fn can_be_deduced(house: Plan, windows: Subset) -> Bool {
  every bits in 0..ways(house.bedrooms.size) {
    other = Subset { bits }
    other == windows
      or other.count() != windows.count()
      or some_test_tells_apart(house, windows, other)
  }
}

// Every hook gives a reading, and it's the same one whichever of these windows are open.
pub spec fn read_alike(house: Plan, one: Subset, other: Subset, doors: Subset) -> Bool {
  every hook in 0..house.hooks.size {
    reading = ribbon.reading_at(house, one, doors, hook)
    reading is not none and reading == ribbon.reading_at(house, other, doors, hook)
  }
}

// This carries `can_be_deduced` over from the drafts to the readings that a notebook is made of.
pub proof fn only_one_fits(house: Plan, windows: Subset, guess: Subset) {
  require can_be_deduced(house, windows)
  require guess.bits < ways(house.bedrooms.size) and guess.count() == windows.count()
  require every bits in 0..ways(house.doors.size) {
    read_alike(house, windows, guess, Subset { bits })
  }

  claim guess == windows

  prove every bits in 0..ways(house.doors.size) {
    not some_ribbon_differs(house, windows, guess, Subset { bits })
  }
}

// Returns none if the house has no fair place for that many windows.
pub fn choose(house: Plan, count: Int, seed: Int) -> Subset? {
  claim if result is some(windows) { windows.count() == count and can_be_deduced(house, windows) }
  claim if result is some(windows) { windows.bits < ways(house.bedrooms.size) }

  var choices = all_choices(house, count), dice = random.new(seed)
  dice.shuffle(edit choices)
  for windows in choices {
    if windows.count() == count and is_fair(house, windows) { return windows }
  }

  none
}

pub fn all_choices(house: Plan, count: Int) -> List<Subset> {
  claim every windows: Subset {
    result.has(windows) == (windows.bits < ways(house.bedrooms.size) and windows.count() == count)
  }

  var choices = List<Subset>()
  for bits in 0..ways(house.bedrooms.size) {
    windows = Subset { bits }
    if windows.count() == count { choices.push(windows) }
  }

  choices
}

pub fn is_fair(house: Plan, windows: Subset) -> Bool {
  claim if result { can_be_deduced(house, windows) }

  for bits in 0..ways(house.bedrooms.size) {
    other = Subset { bits }
    if other == windows or other.count() != windows.count() { continue }
    if not can_plainly_tell_apart(house, windows, other) { return false }
  }

  true
}

fn can_plainly_tell_apart(house: Plan, one: Subset, other: Subset) -> Bool {
  claim if result { some_test_tells_apart(house, one, other) }

  // Open doors let the most air reach the hooks, so those settings are tried first.
  for bits in reverse 0..ways(house.doors.size) {
    if differ_at_a_hook(house, one, other, Subset { bits }) { return true }
  }

  false
}

fn differ_at_a_hook(house: Plan, one: Subset, other: Subset, doors: Subset) -> Bool {
  claim if result { some_ribbon_differs(house, one, other, doors) }

  (these, those) = (air.flow(house, one, doors), air.flow(house, other, doors))
  house.hooks.any(link => plainly_differ(house.links[link], these[link], those[link]))
}

// Two drafts that are nearly equal can fall on either side of a level's edge. No player could
// foresee that, so it doesn't count.
fn plainly_differ(link: Link, one: Draft, other: Draft) -> Bool {
  gap = if one.from == other.from {
    (one.puffs - other.puffs).abs()
  } else {
    one.puffs + other.puffs
  }

  gap >= one_window / 4 and ribbon.read(link, one) != ribbon.read(link, other)
}
