// Random swings in the water that's stored on land, as in soil, lakes and snow.
import json { Json }
import math { tau }
import random { Rng }
import ./amounts { Mm }
import ./trial { Trial }

pub type Spread = F64 where 0.0 <= it <= 10_000.0, "must be from 0 to 10000"
pub type Memory = F64 where 0.0 <= it <= 120_000.0, "must be from 0 to 120000"
pub type Period = F64 where 2.0 <= it <= 120_000.0, "must be from 2 to 120000"

pub data Swing is Json {
  spread_mm: Spread,       // the standard deviation
  memory_months: Memory,   // how long it takes to fade by a factor of e
  period_months: Period?,  // for a swing that tends to come round again, as El Niño does
}

// The water on land in each month, measured from its long-run mean.
pub fn stored(swings: [Swing], months: Size, trial: Trial) -> List<Mm> {
  // Each swing has a generator of its own, from this trial's stream for the land.
  claim before Trial.generator(owner, source, position) {
    owner == trial and source is :land and position == Trial.generator.calls.size
  }

  claim if succeeds { Trial.generator.calls.size == swings.size }

  var totals = List.filled(months, 0.0)
  for position, swing in swings {
    var rng = trial.generator(:land, position)
    swing.add_to(edit totals, edit rng)
  }

  totals.map(total => amounts.mm(total))
}

// The swing is one coordinate of a point that turns, fades and is kicked at random. It starts at
// its full spread, so that no part of a record is calmer than another.
fn Swing.add_to(self, edit totals: [F64], edit rng: Rng) {
  kept = if @memory_months == 0.0 { 0.0 } else { (-1.0 / @memory_months).exp() }
  kick = (1.0 - kept * kept).sqrt()
  turn = if @period_months is some(period) { tau / period } else { 0.0 }
  along = kept * turn.cos()
  across = kept * turn.sin()

  var x = rng.normal(), y = rng.normal()
  for edit total in totals {
    total += @spread_mm * x
    next_x = along * x - across * y + kick * rng.normal()
    y = across * x + along * y + kick * rng.normal()
    x = next_x
  }
}
