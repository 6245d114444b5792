// What the page calls things. Doors have numbers, hooks have letters and bedrooms have sleepers.
import ./rules/plan { Plan }
import ./rules/ribbon { Reading }
import ./rules/round { Round }
import ./rules/subset { Subset }
import ./rules/what_if { Clash }

const sleepers = [
  "Ada", "Basil", "Cleo", "Dev", "Edie", "Finn", "Greta", "Hugo", "Ivy", "Jun", "Kofi", "Lena",
]

pub fn sleeper(bedroom: Int) -> Text { sleepers[bedroom] }
pub fn door(index: Int) -> Text { "{index + 1}" }
pub fn hook(index: Int) -> Text { "ABCDEFGH"[index..index + 1] }

pub fn sleepers_in(bedrooms: [Int]) -> Text { listed(bedrooms.map(bedroom => sleeper(bedroom))) }

pub fn listed(items: [Text]) -> Text {
  if items.size < 2 { return items.join("") }
  "{items[..items.size - 1].join(", ")} and {items[items.size - 1]}"
}

// The time on a twelve-hour clock, this long after midnight.
pub fn clock(minutes: Int) -> Text {
  "{(minutes / 60 + 11) % 12 + 1}:{(minutes % 60).zero_pad(2)}"
}

pub fn reading(shown: Reading) -> Text {
  heading = shown.heading else return shown.level.label
  "{shown.level.label}, blowing {heading.name}"
}

fn doors(numbers: [Int]) -> Text {
  if numbers.is_empty() { return "no door" }
  noun = if numbers.size == 1 { "door" } else { "doors" }
  "{noun} {listed(numbers.map(index => door(index)))}"
}

pub fn setting(house: Plan, open: Subset) -> Text { "{doors(round.shut_doors(house, open))} shut" }

pub fn would_read(house: Plan, found: Clash) -> Text {
  shut = setting(house, found.note.doors)
  "With {shut}, hook {hook(found.note.hook)} would read {reading(found.imagined)}."
}

pub fn clash(house: Plan, found: Clash) -> Text {
  "{would_read(house, found)} You noted {reading(found.note.reading)}."
}

pub fn miscount(tonight: Round) -> Text {
  "You chalked {tonight.suspects.count()}, not {tonight.night.open_windows}."
}

expect doors([]) == "no door" and doors([0]) == "door 1" and doors([0, 1, 7]) == "doors 1, 2 and 8"
expect [0, 9, 60, 725].map(minutes => clock(minutes)) == ["12:00", "12:09", "1:00", "12:05"]
