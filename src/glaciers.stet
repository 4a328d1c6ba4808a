// Each group of glaciers drifts toward the size that the present warming could sustain.
import json { Json }
import ./basics { Name }
import ./ocean

// The heat that melts a millimetre of sea level, which is a kilogram on each square metre of ocean.
pub const joules_per_mm = 334_000.0 * ocean.share_of_earth

pub type Ice = F64 where 0.0 <= it <= 100_000.0, "must be from 0 to 100000"
pub type IceShare = F64 where 0.0 <= it <= 1.0, "must be from 0 to 1"
pub type LossPerK = F64 where 0.0 <= it <= 100.0, "must be from 0 to 100"
pub type ResponseYears = F64 where 0.01 <= it <= 100_000.0, "must be from 0.01 to 100000"

pub data Group is Json {
  name: Name,
  ice_mm: Ice,
  loss_per_k: LossPerK,  // the share of the ice that each kelvin of warming melts in the end
  committed_loss: IceShare = 0.0,  // the share that would melt with no warming at all
  response_years: ResponseYears,
}

// The millimetres that melt in a month at this warming. It never falls as the warming rises, and
// it's negative if the group grows.
pub fn Group.melt(self, lost_mm: F64, warming: F64) -> F64 {
  lost_in_the_end = @ice_mm * min(1.0, @committed_loss + @loss_per_k * warming)
  (lost_in_the_end - lost_mm) * -(-1.0 / (12.0 * @response_years)).expm1()
}
