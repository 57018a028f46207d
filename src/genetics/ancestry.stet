// How much of a plant comes from each founder, and how much is unknown. It's counted in whole
// parts, so nothing is rounded.
import ../records { PlantId }

// Each generation halves the parts, so this many can be counted exactly, with one to spare for the
// planned offspring.
pub const max_generation = 40
const finest = max_generation + 1

// The number of parts in one plant.
pub const whole = 1 << finest

pub type Generation = Int where 0 <= it <= finest

// `parts` is by founder. A founder's generation is 0, and a cross's is one more than its later
// parent's.
pub type Ancestry {
  pub readonly parts: Map<PlantId, Int>,
  pub readonly unknown: Int,
  pub readonly generation: Generation,
}
  claim @parts.values().sum() + @unknown == whole
  claim can_be_halved(@unknown, finest - @generation)
  claim every id: PlantId { can_be_halved(part_in(@parts, id), finest - @generation) }

spec fn can_be_halved(part: Int, times: Int) -> Bool {
  0 <= part <= whole and part % (1 << times) == 0
}

pub fn Ancestry.of_founder(founder: PlantId) -> Ancestry {
  claim every id: PlantId {
    result.part(id) == if id == founder { whole } else { 0 }
  }

  var parts = Map<PlantId, Int>()
  parts[founder] = whole
  Ancestry { parts, unknown: 0, generation: 0 }
}

pub fn Ancestry.of_unknown_parent() -> Ancestry {
  claim result.unknown == whole and result.generation == 0
  claim every id: PlantId { result.part(id) == 0 }

  Ancestry { parts: Map(), unknown: whole, generation: 0 }
}

pub fn Ancestry.of_cross(seed: Ancestry, pollen: Ancestry) -> Ancestry {
  require seed.generation <= max_generation and pollen.generation <= max_generation

  // A cross takes exactly half its ancestry from each parent.
  claim every id: PlantId { 2 * result.part(id) == seed.part(id) + pollen.part(id) }
  claim 2 * result.unknown == seed.unknown + pollen.unknown

  // No founder vanishes from a cross, however small its share, and none appears from nowhere.
  claim every id: PlantId {
    (result.part(id) > 0) == (seed.part(id) > 0 or pollen.part(id) > 0)
  }

  var parts = seed.half()
  add(edit parts, pollen.half())
  generation = max(seed.generation, pollen.generation) + 1
  prove every id: PlantId { can_be_halved(part_in(parts, id), finest - generation) } by {
    halves_add_up(
      seed.part(id),
      finest - seed.generation,
      pollen.part(id),
      finest - pollen.generation,
    )
  }

  proof halves_add_up(
    seed.unknown,
    finest - seed.generation,
    pollen.unknown,
    finest - pollen.generation,
  )
  Ancestry { parts, unknown: (seed.unknown + pollen.unknown) / 2, generation }
}

// What a parent passes on of its founders.
fn Ancestry.half(self) -> Map<PlantId, Int> {
  require @generation <= max_generation
  claim 2 * result.values().sum() == whole - @unknown
  claim every id: PlantId { result.get(id) == @parts.get(id).map(part => part / 2) }

  prove every id: PlantId { @part(id) % 2 == 0 } by {
    halves_fewer_times(@part(id), finest - @generation, 1)
  }

  var halves = Map<PlantId, Int>()
  for founder, part in @parts {
    invariant 2 * halves.values().sum() + _rest.entry_list().sum(entry => entry.value)
      == whole - @unknown
    invariant every id: PlantId {
      halves.get(id) == if _rest.has(id) { none } else { @parts.get(id).map(it => it / 2) }
    }

    halves[founder] = part / 2
  }

  halves
}

fn add(edit total: Map<PlantId, Int>, more: Map<PlantId, Int>) {
  claim total.values().sum() == (old total).values().sum() + more.values().sum()
  claim every id: PlantId {
    part_in(total, id) == part_in(old total, id) + part_in(more, id)
  }

  for founder, part in more {
    invariant total.values().sum() + _rest.entry_list().sum(entry => entry.value)
      == (old total).values().sum() + more.values().sum()
    invariant every id: PlantId {
      part_in(total, id)
        == part_in(old total, id) + if _rest.has(id) { 0 } else { part_in(more, id) }
    }

    total.get_or_insert(founder, 0) += part
  }
}

spec fn part_in(parts: Map<PlantId, Int>, founder: PlantId) -> Int { parts.get(founder) else 0 }

pub fn Ancestry.part(self, founder: PlantId) -> Int { @parts.get(founder) else 0 }

pub fn Ancestry.percent(self, founder: PlantId) -> F64 { 100.0 * F64(@part(founder)) / F64(whole) }
pub fn Ancestry.unknown_percent(self) -> F64 { 100.0 * F64(@unknown) / F64(whole) }

// The ancestry of several plants or crosses taken together.
pub type Pool {
  pub readonly parts: Map<PlantId, Int>,
  pub readonly unknown: Int,
  pub readonly size: Size,
}
  // The founders' shares and the unknown share add up to everything in the pool.
  claim @parts.values().sum() + @unknown == @size * whole

pub fn Pool.of(members: [Ancestry]) -> Pool {
  // Every member counts equally.
  claim result.size == members.size and result.unknown == members.sum(member => member.unknown)
  claim every id: PlantId { result.part(id) == members.sum(member => member.part(id)) }
  claim every id: PlantId {
    (result.part(id) > 0) == members.any(member => member.part(id) > 0)
  }

  var parts = Map<PlantId, Int>(), unknown = 0
  for done, member in members {
    invariant parts.values().sum() + unknown == done * whole
    invariant unknown == members[..done].sum(it => it.unknown)
    invariant every id: PlantId { part_in(parts, id) == members[..done].sum(it => it.part(id)) }

    add(edit parts, member.parts)
    unknown += member.unknown
  }

  Pool { parts, unknown, size: members.size }
}

pub fn Pool.plus(self, member: Ancestry) -> Pool {
  // The newcomer counts for as much as each earlier member.
  claim result.size == @size + 1 and result.unknown == @unknown + member.unknown
  claim every id: PlantId { result.part(id) == @part(id) + member.part(id) }

  var parts = @parts
  add(edit parts, member.parts)
  Pool { parts, unknown: @unknown + member.unknown, size: @size + 1 }
}

pub fn Pool.part(self, founder: PlantId) -> Int { @parts.get(founder) else 0 }

// The parts that come from all the founders together.
pub fn Pool.known(self) -> Int { @size * whole - @unknown }

pub fn Pool.percent(self, founder: PlantId) -> F64 { @as_percent(@part(founder)) }
pub fn Pool.unknown_percent(self) -> F64 { @as_percent(@unknown) }
pub fn Pool.known_percent(self) -> F64 { @as_percent(@known()) }

fn Pool.as_percent(self, parts: Int) -> F64 {
  if @size == 0 { return 0.0 }
  100.0 * F64(parts) / F64(whole) / F64(@size)
}

// ## Lemmas

proof fn halves_fewer_times(part: Int, times: Int, fewer: Int) {
  require 0 <= fewer <= times <= finest and can_be_halved(part, times)
  claim can_be_halved(part, fewer)

  prove (1 << times) == (1 << fewer) * (1 << (times - fewer)) by {
    pow2_of_sum(fewer, times - fewer)
    pow2_is_shift(times)
    pow2_is_shift(fewer)
    pow2_is_shift(times - fewer)
  }

  quotient_bound(part, 1 << fewer, part / (1 << times) * (1 << (times - fewer)))
}

proof fn halves_add_up(a: Int, a_times: Int, b: Int, b_times: Int) {
  require 1 <= a_times <= finest and can_be_halved(a, a_times)
  require 1 <= b_times <= finest and can_be_halved(b, b_times)
  claim a % 2 == 0 and b % 2 == 0 and can_be_halved(a / 2 + b / 2, min(a_times, b_times) - 1)

  times = min(a_times, b_times)
  halves_fewer_times(a, a_times, times)
  halves_fewer_times(b, b_times, times)
  halves_fewer_times(a, a_times, 1)
  halves_fewer_times(b, b_times, 1)
  prove (1 << times) == 2 * (1 << (times - 1))
  quotient_bound(a / 2 + b / 2, 1 << (times - 1), a / (1 << times) + b / (1 << times))
}
