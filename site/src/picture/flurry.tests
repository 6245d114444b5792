import ../rules/helpers { windows_of }
import ../rules/houses { Night }
import ../rules/round { Storm }
import ../rules/subset { Subset }

fn settled(house: Plan, windows: Subset, doors: Subset) -> Flurry {
  var snow = Flurry(house)
  drafts = air.flow(house, windows, doors)
  for _ in 0..40 { snow.advance(drafts, 0.25) }

  snow
}

fn snowy_bedrooms(snow: Flurry) -> List<Bool> {
  snow.house.bedrooms.map(room => {
    floor = layout.room_area(snow.house, room).grown(-layout.half_wall)
    snow.flakes.any(flake => floor.has(flake.position()))
  })
}

test "flakes swirl from one open window to the other, and melt when a door stops the draft" {
  (house, windows) = (Night.thursday.plan(), Subset.of([1, 9]))
  var snow = settled(house, windows, Subset.of([0, 1]))
  expect snowy_bedrooms(snow) == List.filled_by(12, bedroom => bedroom == 1 or bedroom == 9)
  for _ in 0..8 { snow.advance(air.flow(house, windows, Subset.of([1])), 0.25) }
  expect snow.flakes.is_empty()
}

test "no flake strays into a bedroom whose window is shut" (
  night: Night,
  windows: u16,
  shut_doors: u8,
) {
  snow = settled(night.plan(), Subset { bits: windows }, Subset { bits: u32(~shut_doors) })
  for bedroom, is_snowy in snowy_bedrooms(snow) {
    expect not is_snowy or Subset { bits: windows }.has(bedroom)
  }
}

// The faintest drafts take a quarter of a minute to cross the Crooked Wing.
test "after the knock, flakes come to every bedroom whose window is open" (
  night: Night,
  storm: Storm,
) {
  set_time_limit(120s)
  (house, windows) = (night.plan(), windows_of(night, storm))
  var snow = settled(house, windows, round.every_door(house))
  drafts = air.flow(house, windows, round.every_door(house))
  for _ in 0..60 { snow.advance(drafts, 0.25) }
  expect snowy_bedrooms(snow)
    == List.filled_by(house.bedrooms.size, bedroom => windows.has(bedroom))
}
