// How inbred a pair's offspring would be.
import ../records { Origin, PlantId }
import ./ancestry { Generation, max_generation }
import ./pedigree { Pedigree }

// The coefficient of kinship, which is also how inbred the pair's offspring would be. It's counted
// in whole parts, since a float would round a deep pedigree's.
pub data Kinship { parts: i128 }

// The number of parts in a kinship of 100%. Each generation above either plant halves them.
pub const all_parts: i128 = 1 << (2 * max_generation + 1)

pub fn Kinship.percent(self) -> F64 { 100.0 * F64(@parts) / F64(all_parts) }

// Works out kinship by Meuwissen and Luo's method, which keeps a row for each plant. Keeping one
// for each pair wouldn't fit in memory. A plant's row comes after those of its parents, and a
// cutting shares its original's.
pub type Kinships { rows: List<Row> = [nobody], positions: Map<PlantId, Int> = Map() }

data Row {
  seed_at: Int,
  pollen_at: Int,
  generation: Generation,
  own_kinship: i128,  // The plant's kinship with itself, in parts.
  // How much of that doesn't follow from its parents' kinships. It's in the largest unit that's
  // exact for its generation, which is a half for a founder and a quarter of that for each later
  // one.
  novelty: i128,
}

// The first row stands for every parent that isn't known, and adds nothing to any kinship.
const nobody = Row { seed_at: 0, pollen_at: 0, generation: 0, own_kinship: 0, novelty: 0 }

pub fn Kinships.new(pedigree: Pedigree) -> Kinships {
  var kinships = Kinships {}
  ids = pedigree.parentage.origins.keys()
  for id in ids.sorted_by(it => (pedigree.ancestry(it).generation, pedigree.original(it) != it)) {
    if pedigree.origin(id) is :cutting(_) {
      kinships.positions[id] = kinships.position(pedigree.original(id))
      continue
    }

    row = kinships.row_for(pedigree.origin(id), pedigree.ancestry(id).generation)
    kinships.positions[id] = kinships.rows.size
    kinships.rows.push(row)
  }

  kinships
}

// Founders are taken to be unrelated, and not inbred. So are unknown parents, which need no row
// of their own: each has only one offspring, and what it passes on is part of that plant's novelty.
fn Kinships.row_for(self, origin: Origin, generation: Generation) -> Row {
  (seed_at, pollen_at) = match origin {
    :seedling(seed, pollen) => (@parent_position(seed), @parent_position(pollen))
    else => (0, 0)
  }

  novelty = all_parts / 2 - (@rows[seed_at].own_kinship + @rows[pollen_at].own_kinship) / 4
  Row {
    seed_at,
    pollen_at,
    generation,
    own_kinship: (all_parts + @of_parents(origin)) / 2,
    novelty: novelty >> (2 * (max_generation - generation)),
  }
}

// How inbred a seedling is, in parts.
fn Kinships.of_parents(self, origin: Origin) -> i128 {
  :seedling(some(seed), some(pollen)) = origin else return 0
  @between(seed, pollen).parts
}

fn Kinships.position(self, id: PlantId) -> Int {
  @positions.get(id) else panic("that plant isn't in the pedigree")
}

fn Kinships.parent_position(self, parent: PlantId?) -> Int {
  if parent is some(id) { @position(id) } else { 0 }
}

// Adds up each ancestor's novelty, weighted by how much of that ancestor is in both plants.
pub fn Kinships.between(self, a: PlantId, b: PlantId) -> Kinship {
  size = max(@position(a), @position(b)) + 1
  var in_a = List.filled(size, 0), in_b = List.filled(size, 0), parts: i128 = 0
  in_a[@position(a)] = 1 << max_generation
  in_b[@position(b)] = 1 << max_generation
  for at in reverse 1..size {
    (row, of_a, of_b) = (@rows[at], in_a[at], in_b[at])
    if of_a + of_b == 0 { continue }
    parts += row.weighted_novelty(of_a, of_b)
    in_a[row.seed_at] += of_a >> 1
    in_a[row.pollen_at] += of_a >> 1
    in_b[row.seed_at] += of_b >> 1
    in_b[row.pollen_at] += of_b >> 1
  }

  Kinship { parts }
}

// Each weight is out of `1 << max_generation`, and the answer is in parts. A weight has been halved
// at most once for each later generation, so these shifts drop only zeros.
fn Row.weighted_novelty(self, in_a: Int, in_b: Int) -> i128 {
  weight = i128(in_a >> @generation) * (in_b >> @generation)
  weight * @novelty
}
