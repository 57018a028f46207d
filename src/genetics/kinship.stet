// How two plants are related.
import ../records { Closeness, InbreedingLevel, Origin, PlantId }
import ./ancestry { Generation, max_generation }
import ./parentage { Parentage }
import ./pedigree { Pedigree }

pub table Relation | label: Str {
  same_clone       | "Same clone"
  parent           | "Parent and offspring"
  full_siblings    | "Full siblings"
  half_siblings    | "Half siblings"
  direct_line      | "Ancestor and descendant"
  shared_ancestor  | "Close relatives"
  high_inbreeding  | "High inbreeding"
}

// A warning that two plants have these close ancestors in common. One for high inbreeding has none.
pub data Flag { relation: Relation, ancestors: List<PlantId> }

// An ancestor is close if it's at most `generations` above both plants. A plant counts as its own
// ancestor, so that a cross with its own parent is flagged. The flag names only the nearest.
// Every cutting counts as its original, in the pair and among its ancestors.
pub fn flag(parentage: Parentage, first: PlantId, second: PlantId, generations: Size) -> Flag? {
  claim (result is not none) == are_close(parentage, first, second, generations)
  claim if result is some(warning) {
    not warning.ancestors.is_empty() and every ancestor in warning.ancestors {
      is_within_both(
        parentage,
        ancestor,
        parentage.original(first),
        parentage.original(second),
        generations,
      )
    }
  }

  claim (result?.relation == :same_clone)
    == (parentage.original(first) == parentage.original(second))

  // An unknown parent never makes full siblings.
  claim if result?.relation == :full_siblings {
    has_both_parents(parentage, parentage.original(first))
      and has_both_parents(parentage, parentage.original(second))
  }

  (a, b) = (parentage.original(first), parentage.original(second))
  if a != b { return nearest_in_common(parentage, a, b, generations) }
  prove is_within_both(parentage, a, a, b, generations)
  Flag { relation: :same_clone, ancestors: [a] }
}

// The flag of two different originals.
fn nearest_in_common(parentage: Parentage, a: PlantId, b: PlantId, generations: Size) -> Flag? {
  claim (result is not none)
    == any ancestor: PlantId { is_within_both(parentage, ancestor, a, b, generations) }

  claim if result is some(warning) {
    warning.relation is not :same_clone
      and not warning.ancestors.is_empty()
      and every ancestor in warning.ancestors {
        is_within_both(parentage, ancestor, a, b, generations)
      }
      and (warning.relation is not :full_siblings
        or (has_both_parents(parentage, a) and has_both_parents(parentage, b)))
  }

  above_a = ancestors_within(parentage, a, generations)
  above_b = ancestors_within(parentage, b, generations)
  var shared = Map<PlantId, Int>()
  for ancestor, steps in above_a {
    invariant every id: PlantId {
      shared.has(id) == (above_a.has(id) and above_b.has(id) and not _rest.has(id))
    }

    if above_b.get(ancestor) is some(other_steps) { shared[ancestor] = steps + other_steps }
  }

  distance = try shared.values().min()
  ancestors = shared.keys().filter(ancestor => shared.get(ancestor) == distance).sorted()
  parents = parents_of(parentage, a)
  relation = relation_of(
    distance,
    is_direct: ancestors.has(a) or ancestors.has(b),
    has_same_parents: parents.size == 2 and parents == parents_of(parentage, b),
  )

  Flag { relation, ancestors }
}

pub spec fn are_close(parentage: Parentage, a: PlantId, b: PlantId, generations: Int) -> Bool {
  any ancestor: PlantId {
    is_within_both(parentage, ancestor, parentage.original(a), parentage.original(b), generations)
  }
}

spec fn has_both_parents(parentage: Parentage, id: PlantId) -> Bool {
  parentage.origins.get(id) is some(:seedling(some(_), some(_)))
}

spec fn is_within_both(
  parentage: Parentage,
  ancestor: PlantId,
  a: PlantId,
  b: PlantId,
  generations: Int,
) -> Bool {
  is_within(parentage, ancestor, a, generations) and is_within(parentage, ancestor, b, generations)
}

// Whether `ancestor` is the plant itself, or is at most `steps` generations above it.
spec fn is_within(parentage: Parentage, ancestor: PlantId, id: PlantId, steps: Int) -> Bool {
  if steps < 0 { return false }
  ancestor == id or any child: PlantId {
    is_within(parentage, child, id, steps - 1) and is_parent(parentage, ancestor, child)
  }
}

// Whether `parent` is the original of one of the child's recorded parents.
spec fn is_parent(parentage: Parentage, parent: PlantId, child: PlantId) -> Bool {
  parentage.origins.get(child) is some(:seedling(seed, pollen))
    and (seed.map(id => parentage.original(id)) == parent
      or pollen.map(id => parentage.original(id)) == parent)
}

// Whatever depth the geneticist chooses, nobody crosses the closest kin without a warning.
pub proof fn closest_kin_are_always_flagged(
  parentage: Parentage,
  parent: PlantId,
  child: PlantId,
  other: PlantId,
  depth: Closeness,
) {
  require is_parent(parentage, parent, parentage.original(child))
  require parentage.original(other) == parent
    or is_parent(parentage, parent, parentage.original(other))
  claim flag(parentage, child, other, depth) is not none
  claim flag(parentage, other, child, depth) is not none

  prove is_within_both(
    parentage,
    parent,
    parentage.original(child),
    parentage.original(other),
    depth,
  )
}

// Nobody gets round a flag by crossing a cutting in place of the plant that it was taken from.
pub proof fn a_cutting_is_flagged_as_its_source(
  parentage: Parentage,
  cutting: PlantId,
  source: PlantId,
  other: PlantId,
  depth: Closeness,
) {
  require parentage.origins.get(cutting) == some(Origin.cutting(source))
  claim flag(parentage, cutting, other, depth) == flag(parentage, source, other, depth)
  claim flag(parentage, other, cutting, depth) == flag(parentage, other, source, depth)
  claim flag(parentage, cutting, source, depth)?.relation == :same_clone
}

// `distance` is the number of steps from one plant up to the ancestor and down to the other.
table relation_of(distance: Int, is_direct: Bool, has_same_parents: Bool) -> Relation {
  1 | _    | _    => :parent
  2 | _    | true => :full_siblings
  _ | true | _    => :direct_line
  2 | _    | _    => :half_siblings
  _ | _    | _    => :shared_ancestor
}

// An unknown parent is left out, since it's taken to be no other plant's.
fn parents_of(parentage: Parentage, id: PlantId) -> List<PlantId> {
  claim every parent: PlantId { result.has(parent) == is_parent(parentage, parent, id) }

  origin = parentage.origins.get(id) else return []
  origin.known_parents().map(parent => parentage.original(parent)).sorted()
}

// The plant and its ancestors, each with the fewest steps that lead up to it.
fn ancestors_within(parentage: Parentage, id: PlantId, generations: Int) -> Map<PlantId, Int> {
  claim every other: PlantId {
    result.has(other) == is_within(parentage, other, id, generations)
  }

  var found = Map<PlantId, Int>(), level: List<PlantId> = [id]
  for steps in 0..=generations {
    invariant every other: PlantId {
      found.has(other) == is_within(parentage, other, id, steps - 1)
    }

    invariant every other: PlantId {
      (found.has(other) or level.has(other)) == is_within(parentage, other, id, steps)
    }

    level.retain(ancestor => not found.has(ancestor))
    for done, ancestor in level {
      invariant every other: PlantId {
        found.has(other) == (is_within(parentage, other, id, steps - 1) or level[..done].has(other))
      }

      found[ancestor] = steps
    }

    parents = level.flat_map(ancestor => parents_of(parentage, ancestor))
    prove every other: PlantId {
      parents.has(other) == level.any(child => is_parent(parentage, other, child))
    }

    prove every other: PlantId { found.has(other) == is_within(parentage, other, id, steps) }
    level = parents
  }

  found
}

// The coefficient of kinship, which is also how inbred the pair's offspring would be. It's counted
// in whole parts, since a float would round a deep pedigree's.
pub data Kinship { parts: i128 }

// The number of parts in a kinship of 100%. Each generation above either plant halves them.
const all_parts: i128 = 1 << (2 * max_generation + 1)

pub fn Kinship.percent(self) -> F64 { 100.0 * F64(@parts) / F64(all_parts) }

// Whether it's at or above the level, which is given here in thousandths of a percent.
pub spec fn Kinship.reaches(self, level: InbreedingLevel) -> Bool {
  match level {
    :off => false
    :one_in_32 => 100_000 * @parts >= 3_125 * all_parts
    :one_in_16 => 100_000 * @parts >= 6_250 * all_parts
    :one_in_8 => 100_000 * @parts >= 12_500 * all_parts
    :one_in_4 => 100_000 * @parts >= 25_000 * all_parts
  }
}

table lowest_flagged(level: InbreedingLevel) -> i128? {
  :off       => none
  :one_in_32 => all_parts / 32
  :one_in_16 => all_parts / 16
  :one_in_8  => all_parts / 8
  :one_in_4  => all_parts / 4
}

// A pair's whole flag: the one that the depth gives it, or else one for reaching the level.
pub fn with_level(take by_depth: Flag?, inbreeding: Kinship, level: InbreedingLevel) -> Flag? {
  claim (result is not none) == (old by_depth is not none or inbreeding.reaches(level))
  claim if old by_depth is not none or level is :off { result == old by_depth }
  claim if old by_depth is none and result is some(warning) {
    warning.relation is :high_inbreeding and warning.ancestors.is_empty()
  }

  if by_depth is not none { return by_depth }
  if inbreeding.parts < try lowest_flagged(level) { return none }
  Flag { relation: :high_inbreeding, ancestors: [] }
}

// Once the level flags a pair, no pair that's more inbred can look safer. And whichever level is
// chosen, nobody crosses a pair that's as inbred as full siblings without a warning.
pub proof fn worse_pairs_are_flagged(
  by_depth: Flag?,
  milder: Kinship,
  worse: Kinship,
  level: InbreedingLevel,
) {
  claim if with_level(none, milder, level) is not none and worse.parts >= milder.parts {
    with_level(by_depth, worse, level) is not none
  }

  claim if level is not :off and 4 * worse.parts >= all_parts {
    with_level(by_depth, worse, level) is not none
  }
}

// Works out kinship by Meuwissen and Luo's method, which keeps a row for each plant. Keeping one
// for each pair wouldn't fit in memory. A plant's row comes after those of its parents, and a
// cutting shares its original's.
pub type Kinships { rows: List<Row> = [nobody], positions: Map<PlantId, Int> = Map() }

data Row {
  seed_at: Int,
  pollen_at: Int,
  generation: Generation,
  own_kinship: i128,  // The plant's kinship with itself, in parts.
  // How much of that doesn't follow from its parents' kinships. It's in the largest unit that's
  // exact for its generation, which is a half for a founder and a quarter of that for each later
  // one.
  novelty: i128,
}

// The first row stands for every parent that isn't known, and adds nothing to any kinship.
const nobody = Row { seed_at: 0, pollen_at: 0, generation: 0, own_kinship: 0, novelty: 0 }

pub fn Kinships.new(pedigree: Pedigree) -> Kinships {
  var kinships = Kinships {}
  ids = pedigree.parentage.origins.keys()
  for id in ids.sorted_by(it => (pedigree.ancestry(it).generation, pedigree.original(it) != it)) {
    if pedigree.origin(id) is :cutting(_) {
      kinships.positions[id] = kinships.position(pedigree.original(id))
      continue
    }

    row = kinships.row_for(pedigree.origin(id), pedigree.ancestry(id).generation)
    kinships.positions[id] = kinships.rows.size
    kinships.rows.push(row)
  }

  kinships
}

// Founders are taken to be unrelated, and not inbred. So are unknown parents, which need no row
// of their own: each has only one offspring, and what it passes on is part of that plant's novelty.
fn Kinships.row_for(self, origin: Origin, generation: Generation) -> Row {
  (seed_at, pollen_at) = match origin {
    :seedling(seed, pollen) => (@parent_position(seed), @parent_position(pollen))
    else => (0, 0)
  }

  novelty = all_parts / 2 - (@rows[seed_at].own_kinship + @rows[pollen_at].own_kinship) / 4
  Row {
    seed_at,
    pollen_at,
    generation,
    own_kinship: (all_parts + @of_parents(origin)) / 2,
    novelty: novelty >> (2 * (max_generation - generation)),
  }
}

// How inbred a seedling is, in parts.
fn Kinships.of_parents(self, origin: Origin) -> i128 {
  :seedling(some(seed), some(pollen)) = origin else return 0
  @between(seed, pollen).parts
}

fn Kinships.position(self, id: PlantId) -> Int {
  @positions.get(id) else panic("that plant isn't in the pedigree")
}

fn Kinships.parent_position(self, parent: PlantId?) -> Int {
  if parent is some(id) { @position(id) } else { 0 }
}

// Adds up each ancestor's novelty, weighted by how much of that ancestor is in both plants.
pub fn Kinships.between(self, a: PlantId, b: PlantId) -> Kinship {
  size = max(@position(a), @position(b)) + 1
  var in_a = List.filled(size, 0), in_b = List.filled(size, 0), parts: i128 = 0
  in_a[@position(a)] = 1 << max_generation
  in_b[@position(b)] = 1 << max_generation
  for at in reverse 1..size {
    (row, of_a, of_b) = (@rows[at], in_a[at], in_b[at])
    if of_a + of_b == 0 { continue }
    parts += row.weighted_novelty(of_a, of_b)
    in_a[row.seed_at] += of_a >> 1
    in_a[row.pollen_at] += of_a >> 1
    in_b[row.seed_at] += of_b >> 1
    in_b[row.pollen_at] += of_b >> 1
  }

  Kinship { parts }
}

// Each weight is out of `1 << max_generation`, and the answer is in parts. A weight has been halved
// at most once for each later generation, so these shifts drop only zeros.
fn Row.weighted_novelty(self, in_a: Int, in_b: Int) -> i128 {
  weight = i128(in_a >> @generation) * (in_b >> @generation)
  weight * @novelty
}
