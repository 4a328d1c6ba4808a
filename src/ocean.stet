// A stack of well-mixed layers, which pass heat to their neighbours and swell as they warm.
import json { Json }
import ./amounts { Mm }
import ./heat

pub const share_of_earth = 0.71
pub const seconds_per_month = 365.25 * 86_400.0 / 12.0
const joules_per_m3_k = 4.1e6

pub type Thickness = F64 where 0.1 <= it <= 11_000.0, "must be from 0.1 to 11000"
pub type Expansion = F64 where -0.001 <= it <= 0.001, "must be from -0.001 to 0.001"
pub type Mixing = F64 where 0.0 <= it <= 10_000.0, "must be from 0 to 10000"

pub data Layer is Json {
  thickness_m: Thickness,
  expansion_per_k: Expansion,
  mixing_cm2_per_s: Mixing?,  // with the layer below, in place of the whole ocean's
}

pub type Layers = List<Layer> where it.size > 0, "needs at least one layer"

pub data Ocean is Json { mixing_cm2_per_s: Mixing, layers: Layers }

// The joules that warm this layer by 1 K, per square metre of the Earth's surface.
fn Layer.capacity(self) -> F64 { joules_per_m3_k * share_of_earth * @thickness_m }

pub fn Layer.warming(self, gained: F64) -> F64 { gained / @capacity() }

// The joules that go down in a month for each kelvin that a layer is warmer than the next.
fn Ocean.conductance(self, upper: Size) -> F64 {
  m2_per_s = (@layers[upper].mixing_cm2_per_s else @mixing_cm2_per_s) * 1e-4
  between_middles = (@layers[upper].thickness_m + @layers[upper + 1].thickness_m) / 2.0
  joules_per_m3_k * share_of_earth * m2_per_s * seconds_per_month / between_middles
}

pub fn Ocean.expansion(self, budget: heat.Budget) -> Mm {
  var metres = 0.0
  for at, layer in @layers {
    metres += layer.expansion_per_k * layer.thickness_m * layer.warming(budget.gained(at))
  }

  amounts.mm(metres * 1000.0)
}

// A layer together with as much of the water below as it can reach in a month. To end the month at
// a warming of T, it has to be given `capacity * T - heat` from above.
pub data Column { capacity: F64, heat: F64 }

// Mixing is driven by the temperatures at the month's end (backward Euler), so that it's stable
// however thin the layers are. This is the upward half of that tridiagonal solve, and it returns
// the column that each layer tops.
pub fn Ocean.columns(self, budget: heat.Budget) -> List<Column> {
  var columns = List.filled_by(@layers.size, at => {
    Column { capacity: @layers[at].capacity(), heat: budget.gained(at) }
  })

  for upper in reverse 0..@layers.size - 1 {
    below = columns[upper + 1]
    reach = @reach(upper, below)
    columns[upper].capacity += reach * below.capacity
    columns[upper].heat += reach * below.heat
  }

  columns
}

// The share of the way that the column below gets to this layer's temperature in a month.
fn Ocean.reach(self, upper: Size, below: Column) -> F64 {
  conductance = @conductance(upper)
  conductance / (conductance + below.capacity)
}

// The downward half of the solve, once the surface's warming at the month's end is known.
pub fn Ocean.mix(self, edit budget: heat.Budget, columns: [Column], surface_warming: F64) {
  var warming = surface_warming
  for upper in 0..@layers.size - 1 {
    below = columns[upper + 1]
    flow = @reach(upper, below) * (below.capacity * warming - below.heat)
    budget.mix_down(upper, flow)
    warming = (below.heat + flow) / below.capacity
  }
}
