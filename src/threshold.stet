// Turns the accelerations that chance alone produced into a test for a real one.
import ./fit { Acceleration, Margin }

// Its units are millionths of the whole.
pub type Percent = Decimal(4) where 0 < it <= 100, "must be above 0, and at most 100"

const whole = 1_000_000

// Where the threshold stands among the trials, counting from the highest. A fresh trial with no
// acceleration is as likely to fall in any of the `trials + 1` spaces around them, so it passes the
// threshold with a chance of at most `rank / (trials + 1)`.
fn rank(trials: Size, false_alarms: Percent) -> i128 {
  i128(false_alarms.units) * (trials + 1) / whole
}

// With too few trials, even the highest of them would be passed too often.
pub fn can_be_set(trials: Size, false_alarms: Percent) -> Bool {
  // Nothing else is refused, except a rate of 100%.
  claim result == (false_alarms < 100 and false_alarms.units * (trials + 1) >= 1_000_000)

  1 <= rank(trials, false_alarms) <= trials
}

// To pass the threshold by no more than the margin is a tie.
pub fn is_detected(found: Acceleration, threshold: Acceleration, margin: Margin) -> Bool {
  found - margin > threshold
}

pub fn of(by_chance: [Acceleration], false_alarms: Percent) -> Acceleration {
  require can_be_set(by_chance.size, false_alarms)

  claim is_lowest_within(result, by_chance, false_alarms)

  // The test that trials are really given raises no more alarms than that.
  claim every margin: Margin {
    (by_chance.count(found => is_detected(found, result, margin)) + 1) * 1_000_000
      <= false_alarms.units * (by_chance.size + 1)
  }

  ordered = by_chance.sorted()
  ordered[ordered.size - Int(rank(ordered.size, false_alarms))]
}

// Even counting one fresh trial as an alarm, there are no more than were asked for. Any lower
// threshold would raise too many.
pub spec fn is_lowest_within(
  limit: Acceleration,
  by_chance: [Acceleration],
  false_alarms: Percent,
) -> Bool {
  allowed = false_alarms.units * (by_chance.size + 1)
  (by_chance.count(found => found > limit) + 1) * 1_000_000 <= allowed
    and (by_chance.count(found => found >= limit) + 1) * 1_000_000 > allowed
}
