// The planet's energy balance, which is advanced a month at a time from a state of rest.
import json { Json }
import ./amounts
import ./basics { are_distinct }
import ./glaciers { Group }
import ./heat
import ./ocean { Ocean, seconds_per_month }
import ./water

pub type Feedback = F64 where 0.0 <= it <= 100.0, "must be from 0 to 100"

pub type Groups = List<Group>
  where are_distinct(it.map(group => group.name)), "has two groups with one name"

pub data Planet is Json {
  feedback_w_per_m2_k: Feedback,  // how much more is radiated for each kelvin of warming
  ocean: Ocean,
  glaciers: Groups = [],
}

pub data State { heat: heat.Budget, water: water.Budget }

pub fn Planet.at_rest(self) -> State {
  State {
    heat: heat.Budget.new(@ocean.layers.size),
    water: water.Budget.new(@glaciers.map(group => amounts.mm(group.ice_mm))),
  }
}

pub fn Planet.advance(self, edit state: State, forcing_w_per_m2: F64) {
  // The month's forcing is all the heat that comes in.
  claim if succeeds {
    state.heat.supplied
      == old state.heat.supplied + amounts.joules(forcing_w_per_m2 * seconds_per_month)
  }

  // The two budgets agree: the heat that's booked to melting is what the lost ice takes to melt.
  claim if succeeds {
    state.heat.melting
      == amounts.joules(amounts.float_mm(state.water.melted.sum()) * glaciers.joules_per_mm)
  }

  // Warming neither moves the land's water, nor changes how much ice there was to begin with.
  claim state.water.land == old state.water.land
  claim state.water.starting_ice == old state.water.starting_ice

  state.heat.supply(amounts.joules(forcing_w_per_m2 * seconds_per_month))

  columns = @ocean.columns(state.heat)
  warming = @balanced_warming(columns[0], state.water)

  state.heat.radiate(amounts.joules(@radiated_per_k() * warming))
  @melt_glaciers(edit state, warming)
  @ocean.mix(edit state.heat, columns, warming)
}

fn Planet.radiated_per_k(self) -> F64 { @feedback_w_per_m2_k * seconds_per_month }

fn Planet.melt_of(self, group: Size, budget: water.Budget, warming: F64) -> F64 {
  @glaciers[group].melt(amounts.float_mm(budget.ice_left(group)), warming)
}

// The surface's warming at the month's end, at which the ocean, space and melting ice take just the
// heat that there is. Melting by last month's warming would make a large, quick glacier oscillate.
fn Planet.balanced_warming(self, column: ocean.Column, budget: water.Budget) -> F64 {
  // More warming melts more ice, which leaves less heat. So the answer lies between any guess and
  // the warming that the guess leaves.
  first = @warming_left(column, budget, 0.0)
  var low = min(first, 0.0), high = max(first, 0.0)
  loop {
    middle = (low + high) / 2.0
    if high - low < 1e-13 or not (low < middle < high) { return middle }
    if @warming_left(column, budget, middle) > middle { low = middle } else { high = middle }
  }
}

// The surface's warming at the month's end, if the ice melts as it would at the guessed warming.
fn Planet.warming_left(self, column: ocean.Column, budget: water.Budget, guess: F64) -> F64 {
  var melt_mm = 0.0
  for group in 0..@glaciers.size { melt_mm += @melt_of(group, budget, guess) }
  (column.heat - melt_mm * glaciers.joules_per_mm) / (column.capacity + @radiated_per_k())
}

fn Planet.melt_glaciers(self, edit state: State, warming: F64) {
  for group in 0..@glaciers.size {
    state.water.melt(group, amounts.mm(@melt_of(group, state.water, warming)))
  }

  // Working from the totals keeps each month's rounding from piling up.
  due = amounts.joules(amounts.float_mm(state.water.melted.sum()) * glaciers.joules_per_mm)
  state.heat.spend_on_melting(due - state.heat.melting)
}

// Each layer's warming in kelvins, from the top down.
pub fn Planet.warmings(self, state: State) -> List<F64> {
  List.filled_by(@ocean.layers.size, at => @ocean.layers[at].warming(state.heat.layers[at]))
}
