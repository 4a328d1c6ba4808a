// A trial is one draw of all that's random: the land's swings, and the missions' errors.
import random { Rng }

pub type Number = Int where 1 <= it <= 1 << 56

pub type Purpose =
  | scenario     // a scenario's sea, in which acceleration is looked for
  | threshold    // a sea with no acceleration, which sets the thresholds
  | false_alarm  // another sea with no acceleration, which checks them

pub data Trial { seed: Int, purpose: Purpose, number: Number }

pub type Source = land | missions

// Trials for different purposes never share a stream of random numbers, and nor do two for the
// same purpose.
pub proof fn streams_are_separate(a: Trial, b: Trial, from_a: Source, from_b: Source) {
  claim if a.stream(from_a) == b.stream(from_b) {
    a.purpose == b.purpose and a.number == b.number and from_a == from_b
  }
}

fn Trial.stream(self, source: Source) -> Int {
  // The generator only promises different states for indexes that are less than 2^62 apart.
  claim 0 <= result < 1 << 62

  (@number * 3 + Int(@purpose)) * 2 + Int(source)
}

// Each swing and each mission has its own generator, so that adding one at the end of its list
// leaves the others' draws as they were.
pub fn Trial.generator(self, source: Source, position: Size) -> Rng {
  // It's derived from the study's seed, the stream that's proved separate above, and the position.
  claim before random.stream(seed, index) {
    if random.stream called {
      index == position
    } else {
      seed == @seed and index == @stream(source)
    }
  }

  claim random.stream.calls.size == 2

  var parent = random.stream(@seed, @stream(source))
  random.stream(parent.next(), position)
}
