// The planet's energy balance, which is advanced a month at a time from a state of rest.
import json { Json }
import ./amounts
import ./heat
import ./ocean { Ocean, seconds_per_month }

pub type Feedback = F64 where 0.0 <= it <= 100.0, "must be from 0 to 100"

pub data Planet is Json {
  feedback_w_per_m2_k: Feedback,  // how much more is radiated for each kelvin of warming
  ocean: Ocean,
}

pub data State { heat: heat.Budget }

pub fn Planet.at_rest(self) -> State { State { heat: heat.Budget.new(@ocean.layers.size) } }

pub fn Planet.advance(self, edit state: State, forcing_w_per_m2: F64) {
  state.heat.supply(amounts.joules(forcing_w_per_m2 * seconds_per_month))

  columns = @ocean.columns(state.heat)
  radiated_per_k = @feedback_w_per_m2_k * seconds_per_month
  warming = columns[0].heat / (columns[0].capacity + radiated_per_k)

  state.heat.radiate(amounts.joules(radiated_per_k * warming))
  @ocean.mix(edit state.heat, columns, warming)
}

// Each layer's warming in kelvins, from the top down.
pub fn Planet.warmings(self, state: State) -> List<F64> {
  List.filled_by(@ocean.layers.size, at => @ocean.layers[at].warming(state.heat.layers[at]))
}
