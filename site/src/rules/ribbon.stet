// What a ribbon shows of the draft that passes its hook.
import ./air { Draft, one_window }
import ./plan { Link, Plan }
import ./subset { Subset }

// A level's sign counts windows' worth of air.
pub table Level | label: Str | sign: Str | meaning: Str {
  still         | "Still"    | "0"       | "next to no air"
  faint         | "Faint"    | "¼"       | "a trickle, or a small share"
  steady        | "Steady"   | "1"       | "about one window’s worth"
  strong        | "Strong"   | "2"       | "about two windows"
  gale          | "Gale"     | "3+"      | "three or more, or porch to porch"
}

pub type Heading = north | east | south | west

// A ribbon that hangs still doesn't give away which way the air is creeping.
pub data Reading { level: Level, heading: Heading? }

// What a ribbon on this hook showed while these doors were open.
pub data Note { doors: Subset, hook: Int, reading: Reading }

pub fn level_of(puffs: Int) -> Level {
  // A window's worth is 100,000 puffs.
  claim match result {
    :still => puffs < 2_000
    :faint => 2_000 <= puffs < 40_000
    :steady => 40_000 <= puffs < 130_000
    :strong => 130_000 <= puffs < 220_000
    :gale => 220_000 <= puffs
  }

  if puffs < one_window / 50 { return :still }
  if puffs < one_window * 4 / 10 { return :faint }
  if puffs < one_window * 13 / 10 { return :steady }
  if puffs < one_window * 22 / 10 { return :strong }
  :gale
}

pub proof fn more_air_never_reads_lower(less: Int, more: Int) {
  claim if less <= more { Int(level_of(less)) <= Int(level_of(more)) }
}

pub fn read(link: Link, draft: Draft) -> Reading {
  claim result.level == level_of(draft.puffs)
  claim (result.heading is none) == (result.level == :still)

  level = level_of(draft.puffs)
  if level == :still { return Reading { level, heading: none } }
  Reading { level, heading: heading_along(link.runs_east(), draft.from == link.from) }
}

table heading_along(runs_east: Bool, is_forward: Bool) -> Heading {
  true  | true  => :east
  true  | false => :west
  false | true  => :south
  false | false => :north
}

// The reading has the draft's level. Unless that's still, it points across the floor plan from the
// space that the air leaves to the one that it enters.
pub spec fn shows(house: Plan, reading: Reading, draft: Draft) -> Bool {
  way = plan.offset(house.spaces, draft.from, draft.to)
  reading.level == level_of(draft.puffs) and match reading.heading {
    none => reading.level == :still
    some(heading) => reading.level != :still and way == some(step(heading))
  }
}

// Neighboring spaces are two characters apart in a drawing, where north is up.
spec fn step(heading: Heading) -> (Int, Int) {
  match heading {
    :north => (0, -2)
    :east => (2, 0)
    :south => (0, 2)
    :west => (-2, 0)
  }
}

// What a ribbon would show on each of the house's hooks.
pub fn survey(house: Plan, windows: Subset, doors: Subset) -> List<Reading> {
  claim result.size == house.hooks.size
  claim every hook, link in house.hooks {
    shows(house, result[hook], air.flow(house, windows, doors)[link])
  }

  drafts = air.flow(house, windows, doors)
  house.hooks.map(link => read(house.links[link], drafts[link]))
}

// What a ribbon would show on this hook, or none if the house has no such hook.
pub fn reading_at(house: Plan, windows: Subset, doors: Subset, hook: Int) -> Reading? {
  claim if result is some(reading) {
    link = house.hooks[hook]
    reading == read(house.links[link], air.flow(house, windows, doors)[link])
  }

  survey(house, windows, doors).get(hook)
}

// With these windows open, a ribbon would have shown just what the note says.
pub fn explains(house: Plan, windows: Subset, note: Note) -> Bool {
  reading_at(house, windows, note.doors, note.hook) == note.reading
}
