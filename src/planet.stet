// The planet's energy balance, which is advanced a month at a time from a state of rest.
import json { Json }
import ./amounts
import ./basics { are_distinct }
import ./glaciers { Group }
import ./heat
import ./ocean { Ocean, seconds_per_month }
import ./rounding
import ./water

pub type Feedback = F64 where 0.0 <= it <= 100.0, "must be from 0 to 100"

pub type Groups = List<Group>
  where are_distinct(it.map(group => group.name)), "has two groups with one name"

pub data Planet is Json {
  feedback_w_per_m2_k: Feedback,  // how much more is radiated for each kelvin of warming
  ocean: Ocean,
  glaciers: Groups = [],
}

pub data State {
  heat: heat.Budget,
  water: water.Budget,
  lost_mm: List<F64>,  // by each glacier group, unrounded, which is what its next month goes by
}

// The first so many groups have their unrounded loss in the water budget, to the nearest nanometre.
spec fn State.has_booked(self, groups: Size) -> Bool {
  groups <= @lost_mm.size and groups <= @water.melted.size and every at in 0..groups {
    amounts.mm(@lost_mm[at]) returns rounded and @water.melted[at] == rounded
  }
}

pub fn Planet.at_rest(self) -> State {
  State {
    heat: heat.Budget.new(@ocean.layers.size, rounding.for_planet(not @glaciers.is_empty())),
    water: water.Budget.new(@glaciers.map(group => amounts.mm(group.ice_mm))),
    lost_mm: List.filled(@glaciers.size, 0.0),
  }
}

pub fn Planet.advance(self, edit state: State, forcing_w_per_m2: F64) {
  // The month's forcing is all the heat that comes in, and just its own fraction is carried on.
  claim if succeeds {
    owed = old state.heat.carried.supplied + forcing_w_per_m2 * seconds_per_month
    is_carried = (old state.heat.rounding) is :as_totals
    fraction = if is_carried { owed - F64(amounts.joules(owed)) } else { 0.0 }
    state.heat.supplied == old state.heat.supplied + amounts.joules(owed)
      and identical(state.heat.carried.supplied, fraction)
  }

  // Each group's booked loss is its whole unrounded loss, rounded once.
  claim if succeeds { state.has_booked(@glaciers.size) }

  // The two budgets agree: the heat that's booked to melting is what the lost ice takes to melt.
  claim if succeeds {
    state.heat.melting
      == amounts.joules(amounts.float_mm(state.water.melted.sum()) * glaciers.joules_per_mm)
  }

  // Warming neither moves the land's water, nor changes how much ice there was to begin with.
  claim state.water.land == old state.water.land
  claim state.water.starting_ice == old state.water.starting_ice

  state.heat.supply(forcing_w_per_m2 * seconds_per_month)

  columns = @ocean.columns(state.heat)
  warming = @balanced_warming(columns[0], state.lost_mm)

  state.heat.radiate(@radiated_per_k() * warming)
  @melt_glaciers(edit state, warming)
  @ocean.mix(edit state.heat, columns, warming)
}

fn Planet.radiated_per_k(self) -> F64 { @feedback_w_per_m2_k * seconds_per_month }

// The surface's warming at the month's end, at which the ocean, space and melting ice take just the
// heat that there is. Melting by last month's warming would make a large, quick glacier oscillate.
fn Planet.balanced_warming(self, column: ocean.Column, lost_mm: [F64]) -> F64 {
  // More warming melts more ice, which leaves less heat. So the answer lies between any guess and
  // the warming that the guess leaves.
  first = @warming_left(column, lost_mm, 0.0)
  var low = min(first, 0.0), high = max(first, 0.0)
  loop {
    middle = (low + high) / 2.0
    if high - low < 1e-13 or not (low < middle < high) { return middle }
    if @warming_left(column, lost_mm, middle) > middle { low = middle } else { high = middle }
  }
}

// The surface's warming at the month's end, if the ice melts as it would at the guessed warming.
fn Planet.warming_left(self, column: ocean.Column, lost_mm: [F64], guess: F64) -> F64 {
  var melt_mm = 0.0
  for at, group in @glaciers { melt_mm += group.melt(lost_mm[at], guess) }
  (column.heat - melt_mm * glaciers.joules_per_mm) / (column.capacity + @radiated_per_k())
}

// Working from the totals keeps each month's rounding from piling up.
fn Planet.melt_glaciers(self, edit state: State, warming: F64) {
  claim if succeeds { state.has_booked(@glaciers.size) }

  for at, group in @glaciers {
    invariant state.has_booked(at)

    state.lost_mm[at] += group.melt(state.lost_mm[at], warming)
    state.water.melt(at, amounts.mm(state.lost_mm[at]) - state.water.melted[at])
  }

  due = amounts.joules(amounts.float_mm(state.water.melted.sum()) * glaciers.joules_per_mm)
  state.heat.set_melting(due, state.lost_mm.sum() * glaciers.joules_per_mm)
}

// Each layer's warming in kelvins, from the top down.
pub fn Planet.warmings(self, state: State) -> List<F64> {
  List.filled_by(@ocean.layers.size, at => @ocean.layers[at].warming(state.heat.gained(at)))
}
