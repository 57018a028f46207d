// How evenly a set of crosses carries the founders on.
import ../records { PlantId }
import ./ancestry { Ancestry, Pool, whole }

pub table Standing | label: Str {
  lost             | "Lost"     // No living plant or planned cross carries it.
  missing          | "Missing"  // A living plant carries it, but no planned cross does.
  fading           | "Fading"   // It has less than half of an even share.
  kept             | "Kept"
  dominant         | "Dominant"  // It has more than twice an even share.
}

pub type Balance {
  pub readonly living: Pool,
  pub readonly planned: Pool,
  // The founders that aren't lost.
  pub readonly surviving: List<PlantId>,
}

pub fn Balance.new(founders: [PlantId], take living: Pool, take planned: Pool) -> Balance {
  surviving = founders.filter(founder => living.part(founder) > 0 or planned.part(founder) > 0)
  Balance { living, planned, surviving }
}

pub fn Balance.even_percent(self) -> F64 {
  if @surviving.is_empty() { return 0.0 }
  (if @planned.known() > 0 { @planned.known_percent() } else { 100.0 }) / F64(@surviving.size)
}

pub fn Balance.standing(self, founder: PlantId) -> Standing {
  // A founder that the plan leaves out is never made to look as if it's in it.
  claim (result is :lost | :missing) == (@planned.part(founder) == 0)

  // Nobody is told to give up on a founder that could still be saved.
  claim if @living.part(founder) > 0 { result is not :lost }

  if @planned.part(founder) == 0 {
    return if @living.part(founder) > 0 { :missing } else { :lost }
  }

  (share, even) = (@share(founder), @even_share())
  if 2 * share < even { :fading } else if share > 2 * even { :dominant } else { :kept }
}

// A founder's share of the plan. It's multiplied by the number of surviving founders, where
// `even_share` would have been divided by it, so that the two compare exactly.
fn Balance.share(self, founder: PlantId) -> i128 { i128(@planned.part(founder)) * @surviving.size }

// If nothing of the plan is known, as in an empty one, the whole of it is shared out.
fn Balance.even_share(self) -> i128 {
  if @planned.known() > 0 { i128(@planned.known()) } else { i128(max(@planned.size, 1)) * whole }
}

// The number of founders that would give the same diversity if their shares were equal.
pub fn effective_founders(pool: Pool) -> F64 {
  if pool.known() == 0 { return 0.0 }
  shares = pool.parts.keys().map(founder => pool.percent(founder) / 100.0)
  known = pool.known_percent() / 100.0
  known * known / shares.sum(share => share * share)
}

// How many effective founders one more cross would add. It may be negative.
pub fn gain(planned: Pool, offspring: Ancestry) -> F64 {
  effective_founders(planned.plus(offspring)) - effective_founders(planned)
}

// How far a founder's share falls short of `even_share`.
pub fn Balance.lack(self, founder: PlantId) -> i128 {
  claim result >= 0 and (result > 0) == @is_neglected(founder)

  max(0, @even_share() - @share(founder))
}

// How much the plan needs a plant, for ranking. It's a whole number, so that needs compare exactly.
pub fn Balance.need(self, plant: Ancestry) -> i128 {
  claim result == @need_by_definition(plant)
  claim (result > 0) == any founder: PlantId { plant.part(founder) > 0 and @is_neglected(founder) }

  plant.parts.keys().sum(founder => i128(plant.part(founder)) * @lack(founder))
}

// The need as it's shown. It's 100 if the plant is wholly from founders that are missing.
pub fn Balance.need_percent(self, plant: Ancestry) -> F64 {
  100.0 * F64(@need(plant)) / F64(whole) / F64(@even_share())
}

// How much of the living collection has this plant's founders. Of two plants that are needed
// equally, the one with less is harder to replace.
pub fn Balance.commonness(self, plant: Ancestry) -> i128 {
  claim result == @commonness_by_definition(plant)

  plant.parts.keys().sum(founder => i128(plant.part(founder)) * @living.part(founder))
}

// ## What NOTES.md means by these
// Only claims use them. They share no helper with the code above, which is proved to equal them.

// The parts that the even shares are divided from.
spec fn Balance.to_divide(self) -> Int {
  known = @planned.parts.values().sum()
  if known > 0 { known } else { max(@planned.size, 1) * whole }
}

pub spec fn Balance.is_neglected(self, founder: PlantId) -> Bool {
  @planned.part(founder) * @surviving.size < @to_divide()
}

pub spec fn Balance.need_by_definition(self, plant: Ancestry) -> Int {
  plant.parts.keys().sum(founder => {
    shortfall = @to_divide() - @planned.part(founder) * @surviving.size
    plant.part(founder) * max(0, shortfall)
  })
}

pub spec fn Balance.commonness_by_definition(self, plant: Ancestry) -> Int {
  plant.parts.keys().sum(founder => plant.part(founder) * @living.part(founder))
}
