// The water budget: where all the water has gone since the study began.
import ./amounts { Mm }

pub type Budget {
  pub readonly starting_ice: List<Mm>,  // in each glacier group
  pub readonly melted: List<Mm>,        // lost by each glacier group, or negative if it has grown
  pub readonly land: Mm = 0,            // gained by the land
  pub readonly ocean: Mm = 0,           // gained by the ocean
}
  // No water appears or vanishes.
  claim @ocean + @land == @melted.sum()
  // No group loses more ice than it had.
  claim @melted.size == @starting_ice.size
  claim every group in 0..@melted.size { @melted[group] <= @starting_ice[group] }

pub fn Budget.new(take starting_ice: List<Mm>) -> Budget {
  require starting_ice.all(ice => ice >= 0)

  Budget { melted: List.filled(starting_ice.size, Mm.units(0)), starting_ice }
}

pub fn Budget.ice_left(self, group: Size) -> Mm { @starting_ice[group] - @melted[group] }

pub fn Budget.melt(edit self, group: Size, amount: Mm) {
  require amount <= @ice_left(group)

  @melted[group] += amount
  @ocean += amount
}

// Trades water with the ocean until the land holds this much more than it usually does.
pub fn Budget.set_land(edit self, stored: Mm) {
  @ocean -= stored - @land
  @land = stored
}

// The water that's unaccounted for.
pub fn Budget.residual(self) -> Mm {
  claim result == 0

  @melted.sum() - @land - @ocean
}
