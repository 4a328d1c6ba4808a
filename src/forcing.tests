import ./helpers { month, span }

fn ramp() -> Scenario {
  heating: List<Point> = [
    Point { month: month("2000-01"), w_per_m2: 1.0 },
    Point { month: month("2001-01"), w_per_m2: 4.0 },
    Point { month: month("2001-03"), w_per_m2: -2.0 },
  ]
  Scenario { name: "ramp", heating }
}

test "heating follows straight lines between its points" {
  expect ramp().heating_in(month("2000-01")) == 1.0
  expect ramp().heating_in(month("2000-04")) == 1.75
  expect ramp().heating_in(month("2001-01")) == 4.0
  expect ramp().heating_in(month("2001-02")) == 1.0
}

test "heating is level before the first point and after the last" {
  expect ramp().heating_in(month("1850-01")) == 1.0
  expect ramp().heating_in(month("2001-03")) == -2.0
  expect ramp().heating_in(month("9999-12")) == -2.0
}

test "an eruption cools from its own month on, and fades" {
  eruptions = [Eruption { month: month("1991-06"), cooling_w_per_m2: 3.0 }]
  first = cooling_in(eruptions, month("1991-06"))
  expect cooling_in(eruptions, month("1991-05")) == 0.0
  expect first.is_near(2.8784, 1e-4)
  expect cooling_in(eruptions, month("1992-06")).is_near(first / 1.0.exp(), 1e-12)
}

test "eruptions' cooling adds up to each peak times its decay time" {
  decay_months = each(0.01, 1.0, 18.0)
  eruptions = [
    Eruption { month: month("2000-03"), cooling_w_per_m2: 3.0, decay_months },
    Eruption { month: month("2000-09"), cooling_w_per_m2: 2.0, decay_months: 6.0 },
  ]
  total = span("2000-01", "2099-12").months().sum(now => cooling_in(eruptions, now))
  expect total.is_near(3.0 * decay_months + 12.0, 1e-9)
}
