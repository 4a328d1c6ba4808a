// Joins the missions' readings into one record of sea level.
import time { YearMonth }
import ./missions { Instrument, Mission }
import ./trial { Trial }

// One month's readings, in millimetres. There's a place for each mission.
pub type Readings = List<F64?>

pub data Observation { readings: Readings, height: F64? }

// `sea` has the true height in each of `months`.
pub fn observe(
  fleet: [Mission],
  months: [YearMonth],
  sea: [F64],
  trial: Trial,
) -> List<Observation> {
  require sea.size == months.size

  // Each month has its scheduled readings, and is empty exactly when no mission is measuring.
  claim result.size == months.size
  claim every at, month in months {
    is_scheduled(result[at].readings, fleet, month)
      and (result[at].height is none) == every mission in fleet { not mission.is_measuring(month) }
  }

  by_month = measure(fleet, months, sea, trial)
  heights = join(fleet, months, by_month)
  var observations = List<Observation>()
  for at, readings in take by_month {
    observations.push(Observation { readings, height: heights[at] })
  }

  observations
}

// The missions' readings in each of `months`, where `sea` has the true heights.
pub fn measure(fleet: [Mission], months: [YearMonth], sea: [F64], trial: Trial) -> List<Readings> {
  require sea.size == months.size

  claim are_scheduled(result, fleet, months)

  var instruments = missions.instruments(fleet, trial), by_month = List<Readings>()
  for at, month in months {
    by_month.push(read_all(fleet, edit instruments, month, sea[at]))
  }

  by_month
}

// What the missions would read with no offsets or noise.
pub fn measure_exactly(fleet: [Mission], months: [YearMonth], sea: [F64]) -> List<Readings> {
  require sea.size == months.size

  claim are_scheduled(result, fleet, months)

  List.filled_by(months.size, at => {
    fleet.map(mission => if mission.is_measuring(months[at]) { some(sea[at]) } else { none })
  })
}

// The record's height in each of `months`.
pub fn join(fleet: [Mission], months: [YearMonth], by_month: [Readings]) -> List<F64?> {
  proved require are_scheduled(by_month, fleet, months)

  // A month is empty exactly when no mission is measuring.
  claim result.size == months.size
  claim every at, month in months {
    (result[at] is none) == every mission in fleet { not mission.is_measuring(month) }
  }

  // Every month is joined by the missions' ages, and not by their places in the list.
  claim before splice(_, _, order) { missions.is_by_age(order, fleet) }

  by_age = missions.by_age(fleet)
  var ties = List.filled(fleet.size, Tie {}), heights = List<F64?>()
  for at in 0..months.size { heights.push(splice(edit ties, by_month[at], by_age)) }
  heights
}

pub spec fn are_scheduled(by_month: [Readings], fleet: [Mission], months: [YearMonth]) -> Bool {
  by_month.size == months.size
    and every at, readings in by_month { is_scheduled(readings, fleet, months[at]) }
}

// The month has a reading from each mission that's measuring, and from no other.
spec fn is_scheduled(readings: [F64?], fleet: [Mission], month: YearMonth) -> Bool {
  readings.size == fleet.size
    and every place, slot in readings { (slot is not none) == fleet[place].is_measuring(month) }
}

fn read_all(
  fleet: [Mission],
  edit instruments: [Instrument],
  month: YearMonth,
  sea_mm: F64,
) -> Readings {
  claim is_scheduled(result, fleet, month)

  var readings = List<F64?>()
  for at, mission in fleet {
    readings.push(if mission.is_measuring(month) { instruments[at].measure(sea_mm) } else { none })
  }

  readings
}

// How far above the record a mission has read, in the months when an older one supplied the record.
type Tie { excess_mm: F64 = 0.0, months: Size = 0 }

// A mission that has shared no month with an older one keeps its whole offset.
fn Tie.correction(self) -> F64 {
  if @months == 0 { 0.0 } else { @excess_mm / F64(@months) }
}

// The oldest mission that's measuring supplies the month's height, and the newer ones are compared
// with it. So a height never depends on a later month, and cutting the record short changes none.
fn splice(edit ties: [Tie], readings: [F64?], by_age: [Size]) -> F64? {
  proved require ties.size == readings.size
  proved require every rank, at in by_age { at < readings.size and not by_age[..rank].has(at) }
  proved require every at, slot in readings { slot is none or by_age.has(at) }

  claim (result is none) == every slot in readings { slot is none }

  // However many are measuring, the height is the oldest one's reading, less its correction.
  claim every rank, at in by_age {
    if readings[at] is some(reading) and not is_any_measuring(readings, by_age[..rank]) {
      identical(result, some(reading - (old ties)[at].correction()))
    }
  }

  // Each of the newer ones has the month added to its tie, and no other tie changes.
  claim every rank, at in by_age {
    if readings[at] is some(reading) and is_any_measuring(readings, by_age[..rank]) {
      result is some(height)
        and ties[at].months == (old ties)[at].months + 1
        and identical(ties[at].excess_mm, (old ties)[at].excess_mm + (reading - height))
    } else {
      identical(ties[at], (old ties)[at])
    }
  }

  claim every at in 0..readings.size { by_age.has(at) or identical(ties[at], (old ties)[at]) }

  var height: F64? = none
  for done, at in by_age {
    invariant (height is not none) == is_any_measuring(readings, by_age[..done])
    invariant every other in 0..readings.size {
      by_age[..done].has(other) or identical(ties[other], (old ties)[other])
    }

    reading = readings[at] else continue
    if height is some(known) {
      ties[at].excess_mm += reading - known
      ties[at].months += 1
    } else {
      height = reading - ties[at].correction()
    }
  }

  height
}

spec fn is_any_measuring(readings: [F64?], among: [Size]) -> Bool {
  any at in among { at < readings.size and readings[at] is not none }
}
