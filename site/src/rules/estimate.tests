import ./houses { Night }
import ./placement
import ./subset { ways }

// This tries all 139,000 states that a night can be in. An estimate confirms at most one reading
// at a hook, so the wrong ones are only tried where it doesn't confirm the true one.
test "an estimate never confirms a wrong reading, and seldom fails to confirm the right one" {
  set_time_limit(240s)
  night = Night.all[each(0..7)]
  house = night.plan()
  choices = placement.all_choices(house, night.open_windows)
  var doubts = 0
  for bits in 0..ways(house.doors.size) {
    doors = Subset { bits }
    estimate = Estimate(house, doors)
    for windows in choices {
      readings = ribbon.survey(house, windows, doors)
      notes = List.filled_by(readings.size, hook => Note { doors, hook, reading: readings[hook] })
      if estimate.confirms(house, windows, notes) { continue }
      doubts += 1
      for note in notes {
        for reading in every_reading() {
          expect reading == note.reading
            or not estimate.confirms(house, windows, [Note { ..note, reading }])
        }
      }
    }
  }

  expect doubts * 100 <= choices.size * ways(house.doors.size)
}

fn every_reading() -> List<ribbon.Reading> {
  ribbon.Level.all.flat_map(level => {
    ribbon.Heading.all.map(heading => {
      ribbon.Reading { level, heading: if level == :still { none } else { heading } }
    })
  })
}

test "an estimate confirms no reading but the true one" (night: Night, which: u16, open: u8) {
  house = night.plan()
  choices = placement.all_choices(house, night.open_windows)
  (windows, doors) = (choices[Int(which) % choices.size], Subset { bits: open })
  estimate = Estimate(house, doors)
  for hook, real in ribbon.survey(house, windows, doors) {
    for reading in every_reading() {
      expect reading == real
        or not estimate.confirms(house, windows, [Note { doors, hook, reading }])
    }
  }
}
