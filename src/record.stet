// Joins the missions' readings into one record of sea level.
import time { YearMonth }
import ./missions { Instrument, Mission }
import ./trial { Trial }

// One month, in millimetres. There's a place in `readings` for each mission.
pub data Observation { readings: List<F64?>, height: F64? }

// `sea` has the true height in each of `months`.
pub fn observe(
  fleet: [Mission],
  months: [YearMonth],
  sea: [F64],
  trial: Trial,
) -> List<Observation> {
  require sea.size == months.size

  claim result.size == months.size
  claim every at in 0..months.size { follows_schedule(result[at], fleet, months[at]) }

  var instruments = missions.instruments(fleet, trial), ties = List.filled(fleet.size, Tie {})
  var observations = List<Observation>()
  for at, month in months {
    readings = read_all(fleet, edit instruments, month, sea[at])
    height = splice(edit ties, readings)
    observations.push(Observation { readings, height })
  }

  observations
}

// The month has a reading from each mission that's measuring and from no other, and it has a height
// exactly when some mission is measuring.
spec fn follows_schedule(observation: Observation, fleet: [Mission], month: YearMonth) -> Bool {
  observation.readings.size == fleet.size
    and (every at in 0..fleet.size {
      (observation.readings[at] is not none) == fleet[at].is_measuring(month)
    })
    and (observation.height is none) == every mission in fleet { not mission.is_measuring(month) }
}

fn read_all(
  fleet: [Mission],
  edit instruments: [Instrument],
  month: YearMonth,
  sea_mm: F64,
) -> List<F64?> {
  claim result.size == fleet.size
  claim every at in 0..fleet.size { (result[at] is not none) == fleet[at].is_measuring(month) }

  var readings = List<F64?>()
  for at, mission in fleet {
    readings.push(if mission.is_measuring(month) { instruments[at].measure(sea_mm) } else { none })
  }

  readings
}

// How far above the record a mission has read, in the months when an older one supplied the record.
type Tie { excess_mm: F64 = 0.0, months: Size = 0 }

// A mission that has shared no month with an older one keeps its whole offset.
fn Tie.correction(self) -> F64 {
  if @months == 0 { 0.0 } else { @excess_mm / F64(@months) }
}

// The oldest mission that's measuring supplies the month's height, and the newer ones are compared
// with it. So a height never depends on a later month, and cutting the record short changes none.
fn splice(edit ties: [Tie], readings: [F64?]) -> F64? {
  proved require ties.size == readings.size

  claim (result is none) == every slot in readings { slot is none }

  // However many are measuring, the height is the oldest one's reading, less its correction.
  claim if readings.find_where(slot => slot is not none) is some(oldest) {
    readings[oldest] is some(reading)
      and identical(result, some(reading - (old ties)[oldest].correction()))
  }

  // Each of the newer ones has the month added to its tie, and no other tie changes.
  claim every at in 0..readings.size {
    if readings[at] is some(reading) and any older in 0..at { readings[older] is not none } {
      result is some(height)
        and ties[at].months == (old ties)[at].months + 1
        and identical(ties[at].excess_mm, (old ties)[at].excess_mm + (reading - height))
    } else {
      identical(ties[at], (old ties)[at])
    }
  }

  var height: F64? = none
  for at, slot in readings {
    reading = slot else continue
    if height is some(known) {
      ties[at].excess_mm += reading - known
      ties[at].months += 1
    } else {
      height = reading - ties[at].correction()
    }
  }

  height
}
