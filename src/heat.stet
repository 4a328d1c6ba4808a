// The heat budget: where all the heat has gone since the study began.
import ./amounts { Joules }
import ./rounding { Rounding }

pub type Budget {
  pub readonly supplied: Joules = 0,  // by heating, less volcanic cooling
  pub readonly radiated: Joules = 0,  // to space, because the surface is warmer
  pub readonly melting: Joules = 0,   // spent on melting ice
  pub readonly layers: List<Joules>,  // gained by each layer of the ocean, from the top down
  pub readonly rounding: Rounding,
  pub readonly carried: Carried,

  // The heat that the unrounded loss of ice took, less `melting`, which goes by the rounded loss.
  // Both are totals, so this is worked out afresh each month, and is never carried.
  unbooked_melting: F64 = 0.0,
}
  // No heat appears or vanishes.
  claim @supplied - @radiated == @layers.sum() + @melting

// The fraction of a joule that each flow carries into its next booking.
pub data Carried {
  supplied: F64 = 0.0,
  radiated: F64 = 0.0,
  mixed: List<F64>,  // down from each layer
}

pub fn Budget.new(layer_count: Size, rounding: Rounding) -> Budget {
  Budget {
    layers: List.filled(layer_count, 0),
    rounding,
    carried: Carried { mixed: List.filled(layer_count, 0.0) },
  }
}

pub fn Budget.supply(edit self, amount: F64) {
  whole = @rounding.book(edit @carried.supplied, amount)
  @supplied += whole
  @layers[0] += whole
}

pub fn Budget.radiate(edit self, amount: F64) {
  whole = @rounding.book(edit @carried.radiated, amount)
  @radiated += whole
  @layers[0] -= whole
}

// Moves heat from a layer to the one below it.
pub fn Budget.mix_down(edit self, upper: Size, amount: F64) {
  whole = @rounding.book(edit @carried.mixed[upper], amount)
  @layers[upper] -= whole
  @layers[upper + 1] += whole
}

// Brings the heat that's spent on melting up to its total so far, of which `booked` is whole
// joules.
pub fn Budget.set_melting(edit self, booked: Joules, unrounded: F64) {
  @unbooked_melting = unrounded - F64(booked)
  @layers[0] -= booked - @melting
  @melting = booked
}

// The joules that a layer has gained, including the fractions that aren't booked.
pub fn Budget.gained(self, layer: Size) -> F64 {
  from_above = if layer == 0 {
    @carried.supplied - @carried.radiated - @unbooked_melting
  } else {
    @carried.mixed[layer - 1]
  }

  F64(@layers[layer]) + (from_above - @carried.mixed[layer])
}

// The heat that's unaccounted for.
pub fn Budget.residual(self) -> Joules {
  claim result == 0

  @supplied - @radiated - @layers.sum() - @melting
}
