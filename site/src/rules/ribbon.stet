// What a ribbon shows of the draft that passes its hook.
import ./air { Draft, one_window }
import ./plan { Link, Plan }
import ./subset { Subset }

pub table Level | label: Str | meaning: Str {
  still         | "Still"    | "next to no air"
  faint         | "Faint"    | "a trickle, or a small share"
  steady        | "Steady"   | "about one window’s worth"
  strong        | "Strong"   | "about two windows"
  gale          | "Gale"     | "three or more, or porch to porch"
}

pub type Heading = north | east | south | west

// A ribbon that hangs still doesn't give away which way the air is creeping.
pub data Reading { level: Level, heading: Heading? }

// What a ribbon on this hook showed while these doors were open.
pub data Note { doors: Subset, hook: Int, reading: Reading }

pub fn level_of(puffs: Int) -> Level {
  if puffs < one_window / 50 { return :still }
  if puffs < one_window * 4 / 10 { return :faint }
  if puffs < one_window * 13 / 10 { return :steady }
  if puffs < one_window * 22 / 10 { return :strong }
  :gale
}

pub proof fn more_air_never_reads_lower(less: Int, more: Int) {
  claim if less <= more { Int(level_of(less)) <= Int(level_of(more)) }
}

pub fn read(link: Link, draft: Draft) -> Reading {
  claim (result.heading is none) == (result.level == :still)

  level = level_of(draft.puffs)
  if level == :still { return Reading { level, heading: none } }
  Reading { level, heading: heading_along(link.runs_east(), draft.from == link.from) }
}

table heading_along(runs_east: Bool, is_forward: Bool) -> Heading {
  true  | true  => :east
  true  | false => :west
  false | true  => :south
  false | false => :north
}

// What a ribbon would show on each of the house's hooks.
pub fn survey(house: Plan, windows: Subset, doors: Subset) -> List<Reading> {
  drafts = air.flow(house, windows, doors)
  house.hooks.map(link => read(house.links[link], drafts[link]))
}
