// The expected values come from solutions on paper, with the constants written out again.
import math { pi }
import ./ocean { Layer }

const month_s = 2_629_800.0
const joules_per_m_k = 4.1e6 * 0.71

fn planet_of(feedback: F64, mixing: F64, thicknesses: [F64]) -> Planet {
  layers = thicknesses.map(thickness_m => Layer {
    thickness_m,
    expansion_per_k: 2e-4,
    mixing_cm2_per_s: none,
  })

  Planet { feedback_w_per_m2_k: feedback, ocean: Ocean { mixing_cm2_per_s: mixing, layers } }
}

fn Planet.after(self, months: Int, forcing: F64) -> State {
  var state = @at_rest()
  for _ in 0..months { @advance(edit state, forcing) }
  state
}

test "one layer warms exponentially" {
  planet = planet_of(1.2, 0.0, [100.0])
  months = each(12, 120, 600)
  exact = 3.0 * (1.0 - (-1.2 * F64(months) * month_s / (100.0 * joules_per_m_k)).exp())
  expect planet.warmings(planet.after(months, 3.6))[0].is_near(exact, 0.01 * exact)
}

test "in the end every layer warms by forcing over feedback, and swells to match" {
  planet = planet_of(2.0, 50.0, [50.0, 150.0, 800.0])
  state = planet.after(12_000, 3.0)
  expect planet.warmings(state).all(warming => warming.is_near(1.5, 1e-5))
  expect amounts.float_mm(planet.ocean.expansion(state.heat)).is_near(300.0, 1e-3)
}

test "each layer swells by its own coefficient, and shrinks if that's negative" {
  var planet = planet_of(2.0, 50.0, [50.0, 150.0])
  planet.ocean.layers[1].expansion_per_k = -1e-4
  state = planet.after(12_000, 3.0)
  expect amounts.float_mm(planet.ocean.expansion(state.heat)).is_near(15.0 - 22.5, 1e-3)
}

test "heat spreads down a deep ocean as it does into a half-space" {
  planet = planet_of(0.0, 1.0, List.filled(300, 10.0))
  warmings = planet.warmings(planet.after(600, 1.0))
  at = each(0, 20, 60)
  spread = (1e-4 * 600.0 * month_s).sqrt()
  x = (F64(at) + 0.5) * 10.0 / (2.0 * spread)
  exact = 2.0 * spread / (joules_per_m_k * 1e-4) * ((-x * x).exp() / pi.sqrt() - x * x.erfc())
  expect warmings[at].is_near(exact, 0.002 * exact)
}

test "a layer's own mixing replaces the ocean's" {
  var planet = planet_of(1.0, 5.0, [50.0, 100.0, 100.0])
  planet.ocean.layers[1].mixing_cm2_per_s = 0.0
  state = planet.after(120, 2.0)
  expect state.heat.layers[1] > 0
  expect state.heat.layers[2] == 0
}

test "thin layers and strong mixing neither overshoot nor oscillate" {
  planet = planet_of(each(1.0, 100.0), each(0.0, 1.0, 10_000.0), [0.1, 0.1, 11_000.0, 0.1])
  var state = planet.at_rest(), previous = 0.0
  for _ in 0..240 {
    planet.advance(edit state, 100.0)
    warmings = planet.warmings(state)
    expect previous - 1e-4 <= warmings[0] <= 100.0 / planet.feedback_w_per_m2_k + 1e-4
    expect every at in 1..4 { -1e-4 <= warmings[at] <= warmings[at - 1] + 1e-4 }
    previous = warmings[0]
  }
}

test "each month's flows obey the equations, on any ocean" (
  feedback: Feedback,
  sea: Ocean,
  forcings: List<i8>,
) {
  planet = Planet { feedback_w_per_m2_k: feedback, ocean: sea }
  var state = planet.at_rest()
  for forcing in forcings {
    before = planet.warmings(state)
    planet.advance(edit state, F64(forcing))
    after = planet.warmings(state)

    // Rounding the flows to whole joules moves a temperature by up to this much.
    rounding = 2.0 / (0.1 * joules_per_m_k)
    var down = (F64(forcing) - feedback * after[0]) * month_s
    for at, layer in sea.layers {
      down -= (after[at] - before[at]) * layer.thickness_m * joules_per_m_k
      per_k = if sea.layers.get(at + 1) is some(next) {
        diffusivity = (layer.mixing_cm2_per_s else sea.mixing_cm2_per_s) * 1e-4
        2.0 * joules_per_m_k * diffusivity * month_s / (layer.thickness_m + next.thickness_m)
      } else {
        0.0
      }

      difference = after[at] - (after.get(at + 1) else 0.0)
      expect down.is_near(per_k * difference, 5.0 + (per_k + feedback * month_s) * rounding)
    }
  }
}

fn Planet.with_glaciers(self, ice_mm: F64, loss_per_k: F64, response_years: F64) -> Planet {
  Planet { ..self, glaciers: [Group { name: "ice", ice_mm, loss_per_k, response_years }] }
}

test "a committed loss melts exponentially, with heat from the ocean" {
  var planet = planet_of(0.0, 0.0, [100.0]).with_glaciers(400.0, 0.0, 50.0)
  planet.glaciers[0].committed_loss = 0.25
  state = planet.after(600, 0.0)
  exact = 100.0 * (1.0 - (-1.0).exp())
  expect amounts.float_mm(state.water.ocean).is_near(exact, 1e-4)
  expect F64(state.heat.layers[0]).is_near(-exact * 334_000.0 * 0.71, 30.0)
}

test "glaciers settle at the size that the warming sustains, and that's never below nothing" {
  (forcing, melted) = each((2.0, 200.0), (-1.0, -100.0), (0.0, 0.0), (30.0, 400.0))
  state = planet_of(1.0, 0.0, [20.0]).with_glaciers(400.0, 0.25, 5.0).after(2400, forcing)
  expect amounts.float_mm(state.water.melted[0]).is_near(melted, 1e-3)
}

test "a vast, quick glacier on a thin ocean melts steadily" {
  planet = planet_of(0.0, 0.0, [0.1]).with_glaciers(100_000.0, 100.0, 0.01)
  var state = planet.at_rest()
  for _ in 0..24 {
    before = state.water.ocean
    planet.advance(edit state, 2.0)
    expect amounts.float_mm(state.water.ocean - before).is_near(2.0 * month_s / 237_140.0, 1e-3)
  }
}

test "each group melts by the month's own warming, on any planet" (
  planet: Planet,
  forcings: List<i8>,
) {
  var state = planet.at_rest()
  for forcing in forcings {
    before = state.water
    planet.advance(edit state, F64(forcing))
    warming = planet.warmings(state)[0]
    for at, group in planet.glaciers {
      left = amounts.float_mm(before.ice_left(at))
      kept = (-1.0 / 12.0 / group.response_years).exp()
      share = max(1.0 - group.committed_loss - group.loss_per_k * warming, 0.0)
      expected = left * kept + group.ice_mm * share * (1.0 - kept)

      // The flows are rounded to whole joules, so the warming that's read back is this uncertain.
      rounding = (2.0 + F64(planet.glaciers.size)) / (0.1 * joules_per_m_k)
      slack = 1e-5 + rounding * group.ice_mm * group.loss_per_k * (1.0 - kept)
      expect amounts.float_mm(state.water.ice_left(at)).is_near(expected, slack)
    }

    melted_kg = amounts.float_mm(state.water.melted.sum()) * 0.71
    expect F64(state.heat.melting).is_near(melted_kg * 334_000.0, 1.0)
  }
}

test "a group that ignores warming shows its exact loss so far, to the nearest nanometre" (
  group: Group,
  forcing: i8,
) {
  planet = Planet { ..planet_of(1.2, 0.0, [50.0]), glaciers: [Group { ..group, loss_per_k: 0.0 }] }
  var state = planet.at_rest()
  for months in 1..=600 {
    planet.advance(edit state, F64(forcing))
    share = -(-F64(months) / 12.0 / group.response_years).expm1()
    expect amounts.float_mm(state.water.melted[0])
      .is_near(group.ice_mm * group.committed_loss * share, 0.501e-6)
  }
}

// With `scale` times the heating and the ice, and that much less loss for each kelvin, the exact
// steps give `scale` times the heights. So a large planet shows a small one's with little rounding.
test "however long a planet with glaciers runs, its heights are rounded only once" (
  drawn: Planet,
  first: Group,
  start: i8,
  end: i8,
) {
  scale = 1024.0
  groups =
    [Group { ..first, name: "first" }] + drawn.glaciers.filter(group => group.name != "first")
  small = Planet {
    ..drawn,
    glaciers: groups.map(group => Group { ..group, ice_mm: group.ice_mm / scale }),
  }

  large = Planet {
    ..drawn,
    glaciers: groups.map(group => Group { ..group, loss_per_k: group.loss_per_k / scale }),
  }

  var found = small.at_rest(), finer = large.at_rest()
  for months in 0..240 {
    forcing = (F64(start) + (F64(end) - F64(start)) * F64(months) / 240.0) / 7.0
    small.advance(edit found, forcing / scale)
    large.advance(edit finer, forcing)
    expected = large.heights(finer)
    for at, height in small.heights(found) { expect height.is_near(expected[at] / scale, 0.51e-6) }
  }
}

// The expansion, and then each group's loss.
fn Planet.heights(self, state: State) -> List<F64> {
  ([@ocean.expansion(state.heat)] + state.water.melted).map(height => amounts.float_mm(height))
}
