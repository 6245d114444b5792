// Works out the air pressure in every space, taking the flow through a gap to be its width times
// the difference in pressure across it.
import ./plan { Plan, first_indoor_space, windy_side }

// `widths` has an entry for each link, which is 0 if that's shut. The pressure is 1 on the windy
// side, and 0 on the sheltered side and in any space that's sealed off from both.
pub fn solve(house: Plan, widths: [F64]) -> List<F64> {
  count = house.spaces.size

  // Each space has a row, with the width of its way to each space that comes before it.
  var ways = List.filled_by(count, space => List.filled(space, 0.0))
  for index, link in house.links {
    ways[max(link.from, link.to)][min(link.from, link.to)] += widths[index]
  }

  for space in reverse first_indoor_space..count { bypass(edit ways, space) }

  var pressures = List.filled(count, 0.0)
  pressures[windy_side] = 1.0
  for space in first_indoor_space..count { pressures[space] = average(pressures, ways[space]) }

  pressures
}

// Joins a space's earlier neighbors to each other, by ways that carry just what passed through it.
// This is the star-mesh transform. It never subtracts, so it loses no precision.
fn bypass(edit ways: List<List<F64>>, space: Int) {
  total = ways[space].sum()
  for later in 0..space {
    if ways[space][later] == 0.0 { continue }
    share = ways[space][later] / total
    for earlier in 0..later { ways[later][earlier] += share * ways[space][earlier] }
  }
}

fn average(values: [F64], weights: [F64]) -> F64 {
  var sum = 0.0, total = 0.0
  for index, weight in weights {
    sum += weight * values[index]
    total += weight
  }

  if total == 0.0 { 0.0 } else { sum / total }
}
