// The heat budget: where all the heat has gone since the study began.
import ./amounts { Joules }

pub type Budget {
  pub readonly supplied: Joules = 0,  // by heating, less volcanic cooling
  pub readonly radiated: Joules = 0,  // to space, because the surface is warmer
  pub readonly melting: Joules = 0,   // spent on melting ice
  pub readonly layers: List<Joules>,  // gained by each layer of the ocean, from the top down
  pub readonly unbooked: Fractions,
}
  // No heat appears or vanishes.
  claim @supplied - @radiated == @layers.sum() + @melting

// The part of a joule that each flow has moved beyond what's booked. It goes into the flow's next
// booking, so that rounding can't pile up.
pub data Fractions {
  are_kept: Bool,  // if not, they're all 0, and each month's flows are simply rounded
  supplied: F64 = 0.0,
  radiated: F64 = 0.0,
  melting: F64 = 0.0,
  mixed: List<F64>,  // down from each layer
}

// The nearest whole joules, and the fraction to carry.
fn Fractions.split(self, owed: F64) -> (Joules, F64) {
  whole = amounts.joules(owed)
  (whole, if @are_kept { owed - F64(whole) } else { 0.0 })
}

pub fn Budget.new(layer_count: Size, keeps_fractions: Bool) -> Budget {
  Budget {
    layers: List.filled(layer_count, 0),
    unbooked: Fractions { are_kept: keeps_fractions, mixed: List.filled(layer_count, 0.0) },
  }
}

pub fn Budget.supply(edit self, amount: F64) {
  (whole, fraction) = @unbooked.split(@unbooked.supplied + amount)
  @unbooked.supplied = fraction
  @supplied += whole
  @layers[0] += whole
}

pub fn Budget.radiate(edit self, amount: F64) {
  (whole, fraction) = @unbooked.split(@unbooked.radiated + amount)
  @unbooked.radiated = fraction
  @radiated += whole
  @layers[0] -= whole
}

// Brings the heat that's spent on melting up to its total so far, of which `booked` is whole
// joules.
pub fn Budget.set_melting(edit self, booked: Joules, unrounded: F64) {
  @unbooked.melting = unrounded - F64(booked)
  @layers[0] -= booked - @melting
  @melting = booked
}

// Moves heat from a layer to the one below it.
pub fn Budget.mix_down(edit self, upper: Size, amount: F64) {
  (whole, fraction) = @unbooked.split(@unbooked.mixed[upper] + amount)
  @unbooked.mixed[upper] = fraction
  @layers[upper] -= whole
  @layers[upper + 1] += whole
}

// The joules that a layer has gained, including the fractions.
pub fn Budget.gained(self, layer: Size) -> F64 {
  from_above = if layer == 0 {
    @unbooked.supplied - @unbooked.radiated - @unbooked.melting
  } else {
    @unbooked.mixed[layer - 1]
  }

  F64(@layers[layer]) + (from_above - @unbooked.mixed[layer])
}

// The heat that's unaccounted for.
pub fn Budget.residual(self) -> Joules {
  claim result == 0

  @supplied - @radiated - @layers.sum() - @melting
}
