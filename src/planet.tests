// The expected values come from solutions on paper, with the constants written out again.
import math { pi }
import ./ocean { Layer }

const month_s = 2_629_800.0
const joules_per_m_k = 4.1e6 * 0.71

fn planet_of(feedback: F64, mixing: F64, thicknesses: [F64]) -> Planet {
  layers = thicknesses.map(thickness_m => Layer {
    thickness_m,
    expansion_per_k: 2e-4,
    mixing_cm2_per_s: none,
  })

  Planet { feedback_w_per_m2_k: feedback, ocean: Ocean { mixing_cm2_per_s: mixing, layers } }
}

fn Planet.after(self, months: Int, forcing: F64) -> State {
  var state = @at_rest()
  for _ in 0..months { @advance(edit state, forcing) }
  state
}

test "one layer warms exponentially" {
  planet = planet_of(1.2, 0.0, [100.0])
  months = each(12, 120, 600)
  exact = 3.0 * (1.0 - (-1.2 * F64(months) * month_s / (100.0 * joules_per_m_k)).exp())
  expect planet.warmings(planet.after(months, 3.6))[0].is_near(exact, 0.01 * exact)
}

test "in the end every layer warms by forcing over feedback, and swells to match" {
  planet = planet_of(2.0, 50.0, [50.0, 150.0, 800.0])
  state = planet.after(12_000, 3.0)
  expect planet.warmings(state).all(warming => warming.is_near(1.5, 1e-5))
  expect amounts.float_mm(planet.ocean.expansion(state.heat)).is_near(300.0, 1e-3)
}

test "heat spreads down a deep ocean as it does into a half-space" {
  planet = planet_of(0.0, 1.0, List.filled(300, 10.0))
  warmings = planet.warmings(planet.after(600, 1.0))
  at = each(0, 20, 60)
  spread = (1e-4 * 600.0 * month_s).sqrt()
  x = (F64(at) + 0.5) * 10.0 / (2.0 * spread)
  exact = 2.0 * spread / (joules_per_m_k * 1e-4) * ((-x * x).exp() / pi.sqrt() - x * x.erfc())
  expect warmings[at].is_near(exact, 0.002 * exact)
}

test "a layer's own mixing replaces the ocean's" {
  var planet = planet_of(1.0, 5.0, [50.0, 100.0, 100.0])
  planet.ocean.layers[1].mixing_cm2_per_s = 0.0
  state = planet.after(120, 2.0)
  expect state.heat.layers[1] > 0
  expect state.heat.layers[2] == 0
}

test "thin layers and strong mixing neither overshoot nor oscillate" {
  planet = planet_of(each(1.0, 100.0), each(0.0, 1.0, 10_000.0), [0.1, 0.1, 11_000.0, 0.1])
  var state = planet.at_rest(), previous = 0.0
  for _ in 0..240 {
    planet.advance(edit state, 100.0)
    warmings = planet.warmings(state)
    expect previous - 1e-4 <= warmings[0] <= 100.0 / planet.feedback_w_per_m2_k + 1e-4
    expect every at in 1..4 { -1e-4 <= warmings[at] <= warmings[at - 1] + 1e-4 }
    previous = warmings[0]
  }
}

test "each month's flows obey the equations, on any ocean" (
  feedback: Feedback,
  sea: Ocean,
  forcings: List<i8>,
) {
  planet = Planet { feedback_w_per_m2_k: feedback, ocean: sea }
  var state = planet.at_rest()
  for forcing in forcings {
    before = planet.warmings(state)
    planet.advance(edit state, F64(forcing))
    after = planet.warmings(state)

    // Rounding the flows to whole joules moves a temperature by up to this much.
    rounding = 2.0 / (0.1 * joules_per_m_k)
    var down = (F64(forcing) - feedback * after[0]) * month_s
    for at, layer in sea.layers {
      down -= (after[at] - before[at]) * layer.thickness_m * joules_per_m_k
      per_k = if sea.layers.get(at + 1) is some(next) {
        diffusivity = (layer.mixing_cm2_per_s else sea.mixing_cm2_per_s) * 1e-4
        2.0 * joules_per_m_k * diffusivity * month_s / (layer.thickness_m + next.thickness_m)
      } else {
        0.0
      }

      difference = after[at] - (after.get(at + 1) else 0.0)
      expect down.is_near(per_k * difference, 5.0 + (per_k + feedback * month_s) * rounding)
    }
  }
}
