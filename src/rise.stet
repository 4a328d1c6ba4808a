// One month's sea level, and what it's made of.
import ./amounts { Mm }
import ./water

pub type Rise {
  pub readonly expansion: Mm,
  pub readonly glaciers: List<Mm>,
  pub readonly land_water: Mm,
  pub readonly total: Mm,
}
  // The contributions add up to the total.
  claim @expansion + @glaciers.sum() + @land_water == @total

// The total is what the ocean gained, and the contributions are what the others lost.
pub fn Rise.new(expansion: Mm, budget: water.Budget) -> Rise {
  claim result.expansion == expansion and result.glaciers == budget.melted
  claim result.land_water == -budget.land

  Rise {
    expansion,
    glaciers: budget.melted,
    land_water: -budget.land,
    total: expansion + budget.ocean,
  }
}

// The contributions, in the order that they're listed.
pub fn Rise.contributions(self) -> List<Mm> {
  claim result.sum() == @total

  var listed: List<Mm> = [@expansion]
  listed.extend(@glaciers)
  listed.push(@land_water)
  listed
}
