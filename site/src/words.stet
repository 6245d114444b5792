// What the page calls things. Doors have numbers, hooks have letters and bedrooms have sleepers.
import ./rules/ribbon { Reading }

const sleepers = [
  "Ada", "Basil", "Cleo", "Dev", "Edie", "Finn", "Greta", "Hugo", "Ivy", "Jun", "Kofi", "Lena",
]

pub fn sleeper(bedroom: Int) -> Text { sleepers[bedroom] }
pub fn door(index: Int) -> Text { "{index + 1}" }
pub fn hook(index: Int) -> Text { "ABCDEFGH"[index..index + 1] }

pub fn sleepers_in(bedrooms: [Int]) -> Text { listed(bedrooms.map(bedroom => sleeper(bedroom))) }

pub fn listed(items: [Text]) -> Text {
  if items.size < 2 { return items.join("") }
  "{items[..items.size - 1].join(", ")} and {items[items.size - 1]}"
}

// The time on a twelve-hour clock, this long after midnight.
pub fn clock(minutes: Int) -> Text {
  "{(minutes / 60 + 11) % 12 + 1}:{(minutes % 60).zero_pad(2)}"
}

pub fn reading(shown: Reading) -> Text {
  heading = shown.heading else return shown.level.label
  "{shown.level.label}, blowing {heading.name}"
}

expect [0, 9, 60, 725].map(minutes => clock(minutes)) == ["12:00", "12:09", "1:00", "12:05"]
