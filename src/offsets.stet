// Fits the missions' offsets by least squares, where a reading is a month's height plus an offset.
//
// A height appears only in its own month's readings, so it can be eliminated, which leaves a
// weighted difference between each two of them. An offset is then eliminated in the same way.
// Keeping mean differences, and not sums of readings, stops a large offset from swamping the rest.
import ./record { Readings }

// How far the mission at this place in the list reads above some unknown, and how much that counts.
// It's one reading if the unknown is a month's height, and a mean difference if it's an offset.
data Estimate { place: Size, weight: F64, mm: F64 }

// For each mission, how far the ones that are listed before it have read above it, in list order.
pub type Overlaps { above: List<List<Estimate>> }

// A chain goes by the place of its first mission in the list, and offsets count from that one's.
pub data Fitted { chain: Size, offset_mm: F64 }

pub fn Overlaps.new(mission_count: Size) -> Overlaps {
  Overlaps { above: List.filled(mission_count, List<Estimate>()) }
}

pub fn Overlaps.add(edit self, month: Readings) {
  var estimates = List<Estimate>()
  for place, slot in month {
    if slot is some(mm) { estimates.push(Estimate { place, weight: 1.0, mm }) }
  }

  eliminate(estimates, edit @above)
}

// Each mission's chain and offset, from the months so far.
pub fn Overlaps.fit(self) -> List<Fitted> {
  // Starting with the last launch only ever ties missions that were in flight together.
  var above = copy @above
  for place in reverse 0..above.size { eliminate(above[place], edit above[..place]) }

  var fitted = List<Fitted>()
  for place, earlier in above {
    if earlier.is_empty() {
      fitted.push(Fitted { chain: place, offset_mm: 0.0 })
      continue
    }

    total_mm = earlier.sum(other => other.weight * (fitted[other.place].offset_mm - other.mm))
    offset_mm = total_mm / earlier.sum(other => other.weight)
    fitted.push(Fitted { chain: fitted[earlier[0].place].chain, offset_mm })
  }

  fitted
}

// Adds all that these estimates of one unknown say about their missions. They're in list order.
fn eliminate(estimates: [Estimate], edit above: [List<Estimate>]) {
  total_weight = estimates.sum(estimate => estimate.weight)
  for at, later in estimates {
    edit known = above[later.place]
    var next = 0
    for earlier in estimates[..at] {
      while next < known.size and known[next].place < earlier.place { next += 1 }
      if next == known.size or known[next].place != earlier.place {
        known.insert(next, Estimate { place: earlier.place, weight: 0.0, mm: 0.0 })
      }

      known[next].average_in(earlier.mm - later.mm, earlier.weight * later.weight / total_weight)
    }
  }
}

fn Estimate.average_in(edit self, mm: F64, weight: F64) {
  @weight += weight
  @mm += (mm - @mm) * (weight / @weight)
}
