// A quick way to see that a choice of windows fits some notes. Working out the air afresh for each
// of Sunday's choices takes seconds over a long notebook. But flows add up, so this solves the
// house once for a setting of the doors, and then each choice takes just an equation for each
// window.
import ./air { Draft, one_window }
import ./plan { Plan, first_indoor_space, windy_side }
import ./ribbon { Note }
import ./subset { Subset }

// Every space leaks this much, so that one that's sealed off has a pressure too.
const leak = 1e-6

// An estimate is trusted only if it's this many puffs clear of a level's edge. Rounding takes
// fewer than 10 from a real draft, and the leaks take fewer than 4 from an estimate.
const margin = 25

// Each space has a row. It has the pressure there with every window shut, and then, for each
// bedroom, how much that rises if a window's worth of air is let in there.
pub type Estimate { pressures: List<List<F64>> }

pub fn Estimate.new(house: Plan, doors: Subset) -> Estimate {
  count = house.spaces.size
  var rows = List.filled(count, List.filled(count + 1 + house.bedrooms.size, 0.0))
  for space in 0..count {
    rows[space][space] = if space < first_indoor_space { 1.0 } else { leak }
  }

  for index, width in air.widths_of(house, Subset {}, doors) {
    link = house.links[index]
    for (here, there) in [(link.from, link.to), (link.to, link.from)] {
      if here < first_indoor_space { continue }
      rows[here][here] += width
      rows[here][there] -= width
    }
  }

  rows[windy_side][count] = 1.0
  for bedroom, room in house.bedrooms { rows[room.space][count + 1 + bedroom] = 1.0 }
  solve(edit rows)
  Estimate { pressures: rows.map(row => row[count..].list()) }
}

// Whether these windows plainly give all these notes, which were made under this estimate's doors.
// If not, they may still give them.
pub fn Estimate.confirms(self, house: Plan, windows: Subset, notes: [Note]) -> Bool {
  open = windows.members()
  inflows = @inflows(house, open)
  notes.all(note => {
    link = house.links[house.hooks[note.hook]]
    (start, end) = (@pressures[link.from], @pressures[link.to])
    var drop = start[0] - end[0]
    for index, bedroom in open {
      drop += inflows[index] * (start[1 + bedroom] - end[1 + bedroom])
    }

    (from, to) = if drop >= 0.0 { (link.from, link.to) } else { (link.to, link.from) }
    quota = (drop.abs() * air.width(link.gap) * F64(one_window)).round().to_int()
      else panic("a draft isn't a number")
    ribbon.read(link, Draft { from, to, quota, puffs: quota - margin }) == note.reading
      and ribbon.read(link, Draft { from, to, quota, puffs: quota + margin }) == note.reading
  })
}

// How much air comes in at each of these open windows. It's negative where the air goes out.
fn Estimate.inflows(self, house: Plan, open: [Int]) -> List<F64> {
  var rows = List<List<F64>>()
  for index, bedroom in open {
    room = house.bedrooms[bedroom]
    inside = @pressures[room.space]
    var row = open.map(other => inside[1 + other])
    row[index] += 1.0 / air.width(:window(bedroom))
    row.push((if room.faces == house.wind { 1.0 } else { 0.0 }) - inside[0])
    rows.push(row)
  }

  solve(edit rows)
  rows.map(row => row[open.size])
}

// Gauss-Jordan elimination, which leaves the answers in the columns past the square. It starts from
// the last row, since the rooms come last and have the fewest neighbors.
fn solve(edit rows: List<List<F64>>) {
  for pivot in reverse 0..rows.size {
    scale = rows[pivot][pivot]
    for edit entry in rows[pivot] { entry /= scale }
    for row in 0..rows.size {
      factor = rows[row][pivot]
      if row == pivot or factor == 0.0 { continue }
      for column in 0..rows[row].size { rows[row][column] -= factor * rows[pivot][column] }
    }
  }
}
