test "generators that differ in any one way share no draws" {
  var draws = List<u64>()
  for seed in [-1, 0, 1, 2] {
    for purpose in Purpose.all {
      for number in [1, 2, 3, 1 << 56] {
        for source in Source.all {
          for position in 0..7 {
            var rng = Trial { seed, purpose, number }.generator(source, position)
            for _ in 0..4 { draws.push(rng.next()) }
          }
        }
      }
    }
  }

  expect Set.of(draws).size == draws.size
}
