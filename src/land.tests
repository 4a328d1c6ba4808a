fn draw(swings: [Swing], months: Size, number: trial.Number, seed: Int = 7) -> List<F64> {
  stored(swings, months, Trial { seed, purpose: :scenario, number }).map(mm => amounts.float_mm(mm))
}

fn mean_product(a: [F64], b: [F64]) -> F64 { math.dot(a, b) / F64(a.size) }

test "a swing has its spread, its memory and its period" {
  (memory_months, period_months, lag, correlation): (F64, F64?, Int, F64) = each(
    (0.0, none, 1, 0.0),
    (12.0, none, 12, 0.368),
    (24.0, 48.0, 12, 0.0),
    (24.0, 48.0, 24, -0.368),
  )
  months = 200_000
  xs = draw([Swing { spread_mm: 3.0, memory_months, period_months }], months, 1)
  expect (xs.sum() / F64(months)).is_near(0.0, 0.1)
  expect mean_product(xs, xs).is_near(9.0, 0.4)
  expect (mean_product(xs[lag..], xs[..months - lag]) / 9.0).is_near(correlation, 0.04)
}

test "swings are independent, and have their full spread from the first month" {
  swings =
    [3.0, 4.0].map(spread_mm => Swing { spread_mm, memory_months: 600.0, period_months: none })
  firsts = List.filled_by(10_000, at => draw(swings, 1, at + 1)[0])
  expect mean_product(firsts, firsts).is_near(25.0, 1.2)
}

test "a swing that comes round again is no calmer in its first cycle" {
  swings = [Swing { spread_mm: 3.0, memory_months: 600.0, period_months: 8.0 }]
  by_trial = List.filled_by(4000, at => draw(swings, 8, at + 1))
  for month in 0..8 {
    xs = by_trial.map(drawn => drawn[month])
    expect mean_product(xs, xs).is_near(9.0, 0.8)
  }
}

test "adding a swing leaves the others' draws as they were" (swings: List<Swing>) {
  idle = Swing { spread_mm: 0.0, memory_months: 6.0, period_months: none }
  expect draw(swings + [idle], 24, 1) == draw(swings, 24, 1)
}

test "the seed and the trial's number decide the swings" {
  swings = [Swing { spread_mm: 3.0, memory_months: 6.0, period_months: none }]
  expect draw(swings, 24, 1) == draw(swings, 24, 1)
  expect draw(swings, 24, 1) == draw(swings, 48, 1)[..24]
  expect draw(swings, 24, 1) != draw(swings, 24, 2)
  expect draw(swings, 24, 1) != draw(swings, 24, 1, seed: 8)
}

test "any swings stay within ten spreads" (swings: List<Swing>, seed: Int) {
  limit = 10.0 * swings.sum(swing => swing.spread_mm) + 1e-6
  expect draw(swings, 60, 1, seed).all(x => x.abs() <= limit)
}
