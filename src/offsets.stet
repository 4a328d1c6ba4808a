// Fits the missions' offsets by least squares, where a reading is a month's height plus an offset.
//
// A height appears only in its own month's readings, so it can be eliminated, which leaves a
// weighted difference between each two of them. An offset is then eliminated in the same way.
// Keeping mean differences, and not sums of readings, stops a large offset from swamping the rest.
import ./record { Readings }

// What one mission reads of some unknown, and how much that counts.
data Reading { mission: Size, weight: F64, mm: F64 }

// For each mission, how far the ones that are listed before it have read above it, in list order.
pub type Overlaps { above: List<List<Reading>> }

// A chain goes by the place of its first mission in the list, and offsets count from that one's.
pub data Fitted { chain: Size, offset_mm: F64 }

pub fn Overlaps.new(missions: Size) -> Overlaps {
  Overlaps { above: List.filled(missions, List<Reading>()) }
}

pub fn Overlaps.add(edit self, month: Readings) {
  var readings = List<Reading>()
  for mission, slot in month {
    if slot is some(mm) { readings.push(Reading { mission, weight: 1.0, mm }) }
  }

  eliminate(readings, edit @above)
}

// Each mission's chain and offset, from the months so far.
pub fn Overlaps.fit(self) -> List<Fitted> {
  // Starting with the last launch only ever ties missions that were in flight together.
  var above = copy @above
  for mission in reverse 0..above.size { eliminate(above[mission], edit above[..mission]) }

  var fitted = List<Fitted>()
  for mission, earlier in above {
    if earlier.is_empty() {
      fitted.push(Fitted { chain: mission, offset_mm: 0.0 })
      continue
    }

    total_mm = earlier.sum(other => other.weight * (fitted[other.mission].offset_mm - other.mm))
    offset_mm = total_mm / earlier.sum(other => other.weight)
    fitted.push(Fitted { chain: fitted[earlier[0].mission].chain, offset_mm })
  }

  fitted
}

// Adds all that these readings of one unknown say about their missions. They're in list order.
fn eliminate(readings: [Reading], edit above: [List<Reading>]) {
  total_weight = readings.sum(reading => reading.weight)
  for at, later in readings {
    edit known = above[later.mission]
    var place = 0
    for earlier in readings[..at] {
      while place < known.size and known[place].mission < earlier.mission { place += 1 }
      if place == known.size or known[place].mission != earlier.mission {
        known.insert(place, Reading { mission: earlier.mission, weight: 0.0, mm: 0.0 })
      }

      known[place].average_in(earlier.mm - later.mm, earlier.weight * later.weight / total_weight)
    }
  }
}

fn Reading.average_in(edit self, mm: F64, weight: F64) {
  @weight += weight
  @mm += (mm - @mm) * (weight / @weight)
}
