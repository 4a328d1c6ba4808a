// The heat budget: where all the heat has gone since the study began.
import ./amounts { Joules }

pub type Budget {
  pub readonly supplied: Joules = 0,  // by heating, less volcanic cooling
  pub readonly radiated: Joules = 0,  // to space, because the surface is warmer
  pub readonly melting: Joules = 0,   // spent on melting ice
  pub readonly layers: List<Joules>,  // gained by each layer of the ocean, from the top down
}
  // No heat appears or vanishes.
  claim @supplied - @radiated == @layers.sum() + @melting

pub fn Budget.new(layer_count: Size) -> Budget { Budget { layers: List.filled(layer_count, 0) } }

pub fn Budget.supply(edit self, amount: Joules) {
  @supplied += amount
  @layers[0] += amount
}

pub fn Budget.radiate(edit self, amount: Joules) {
  @radiated += amount
  @layers[0] -= amount
}

pub fn Budget.spend_on_melting(edit self, amount: Joules) {
  @melting += amount
  @layers[0] -= amount
}

// Moves heat from a layer to the one below it.
pub fn Budget.mix_down(edit self, upper: Size, amount: Joules) {
  @layers[upper] -= amount
  @layers[upper + 1] += amount
}

// The heat that's unaccounted for.
pub fn Budget.residual(self) -> Joules {
  claim result == 0

  @supplied - @radiated - @layers.sum() - @melting
}
