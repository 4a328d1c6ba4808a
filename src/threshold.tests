fn one_to(last: Size) -> List<Acceleration> {
  List.filled_by(last, at => Acceleration.units((last - at) * 1_000_000_000))
}

test "the threshold leaves the asked share of the spaces above it" {
  expect of(one_to(19), 5) == 19
  expect of(one_to(99), 5) == 95
  expect of(one_to(100), 5) == 96
  expect of(one_to(3), 50) == 2
}

test "there have to be enough trials for the share" {
  expect can_be_set(19, 5)
  expect not can_be_set(18, 5)
  expect not can_be_set(0, 99)
  expect not can_be_set(1000, 100)
}

test "a tie with the threshold or a slowing rise isn't a detection" {
  limit = of(List.filled(40, Acceleration.units(0)), 5)
  expect not is_detected(0, limit, margin: 0)
  expect not is_detected(-3, limit, margin: 0)
  expect is_detected(0.000000001, limit, margin: 0)
}

test "passing the threshold by just the margin is a tie" {
  expect not is_detected(2.5, 2, margin: 0.5)
  expect is_detected(2.500000001, 2, margin: 0.5)
}
