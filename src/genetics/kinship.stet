// How two plants are related.
import ../records { PlantId }
import ./pedigree { Pedigree }

pub table Relation | label: Str {
  parent           | "Parent and offspring"
  full_siblings    | "Full siblings"
  half_siblings    | "Half siblings"
  direct_line      | "Ancestor and descendant"
  shared_ancestor  | "Close relatives"
}

// A warning that two plants have these close ancestors in common.
pub data Flag { relation: Relation, ancestors: List<PlantId> }

// An ancestor is close if it's at most `generations` above both plants. A plant counts as its own
// ancestor, so that a cross with its own parent is flagged. The flag names only the nearest.
pub fn flag(pedigree: Pedigree, a: PlantId, b: PlantId, generations: Int) -> Flag? {
  above_b = ancestors_within(pedigree, b, generations)
  var shared = Map<PlantId, Int>()
  for ancestor, steps in ancestors_within(pedigree, a, generations) {
    if above_b.get(ancestor) is some(other_steps) { shared[ancestor] = steps + other_steps }
  }

  distance = try shared.values().min()
  ancestors = shared.keys().filter(ancestor => shared.get(ancestor) == distance).sorted()
  relation = relation_of(
    distance,
    is_direct: ancestors.has(a) or ancestors.has(b),
    has_same_parents: parents_of(pedigree, a) == parents_of(pedigree, b),
  )

  Flag { relation, ancestors }
}

// `distance` is the number of steps from one plant up to the ancestor and down to the other.
table relation_of(distance: Int, is_direct: Bool, has_same_parents: Bool) -> Relation {
  1 | _    | _    => :parent
  2 | _    | true => :full_siblings
  _ | true | _    => :direct_line
  2 | _    | _    => :half_siblings
  _ | _    | _    => :shared_ancestor
}

fn parents_of(pedigree: Pedigree, id: PlantId) -> List<PlantId> {
  parents = pedigree.parents(id) else return []
  parents.both().sorted()
}

// The plant and its ancestors, each with the fewest steps that lead up to it.
fn ancestors_within(pedigree: Pedigree, id: PlantId, generations: Int) -> Map<PlantId, Int> {
  var found = Map<PlantId, Int>(), level: List<PlantId> = [id]
  for steps in 0..=generations {
    level.retain(ancestor => not found.has(ancestor))
    for ancestor in level { found[ancestor] = steps }
    level = level.flat_map(ancestor => parents_of(pedigree, ancestor))
  }

  found
}

// Remembers the pairs that it has worked out, since lines of descent meet again and again.
pub type Kinships { known: Map<(PlantId, PlantId), F64> = Map() }

pub fn Kinships.new() -> Kinships { Kinships {} }

// The coefficient of kinship, from 0 to 1, which is also how inbred the pair's offspring would be.
// Founders are taken to be unrelated, and not inbred.
pub fn Kinships.between(edit self, pedigree: Pedigree, a: PlantId, b: PlantId) -> F64 {
  // Only the later plant may be replaced by its parents, since it can't be the other's ancestor.
  if pedigree.ancestry(a).generation < pedigree.ancestry(b).generation {
    // allow(may-not-terminate): a swap is followed by a step up the pedigree, which has no circles.
    return @between(pedigree, b, a)
  }

  parents = pedigree.parents(a) else return if a == b { 0.5 } else { 0.0 }
  if @known.get((a, b)) is some(known) { return known }
  kinship = if a == b {
    (1.0 + @between(pedigree, parents.seed, parents.pollen)) / 2.0
  } else {
    through_seed = @between(pedigree, parents.seed, b)
    (through_seed + @between(pedigree, parents.pollen, b)) / 2.0
  }

  @known[(a, b)] = kinship
  kinship
}
